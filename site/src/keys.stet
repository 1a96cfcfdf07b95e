// The keyboard's shortcuts. One list feeds the keys, the tooltips and the help.
import widgets/shortcuts { Command, Keys }
import ./family { Grandparent, Match }
import ./gesture { Tool }
import ./pointer
import ./work

pub type Shortcut = pick(Tool) | step(Int) | undo | redo | cancel

pub live commands = tool_commands() + [
  Command { id: Shortcut.step(-1), label: "Previous stretch", keys: "left" },
  Command { id: Shortcut.step(1), label: "Next stretch", keys: "right" },
  Command { id: Shortcut.undo, label: "Undo", keys: "mod+z" },
  Command { id: Shortcut.redo, label: "Redo", keys: "mod+shift+z" },
  Command { id: Shortcut.cancel, label: "Cancel a drag", keys: "escape" },
]

var listener = shortcuts.Listener()

pub fn key_for(tool: Tool) -> Keys {
  match tool {
    :color(grandparent) => "{Int(grandparent) + 1}"
    :level(:both) => "b"
    :level(:one) => "o"
    :level(:neither) => "n"
    :inspect => "i"
    :eraser => "e"
    :scissors => "s"
  }
}

pub fn purpose(tool: Tool) -> Text {
  match tool {
    :color(grandparent) => "Paint with {work.names.grandparent(grandparent)}"
    :level(level) => "Mark a match on {level.phrase}"
    :inspect => "Select without changing"
    :eraser => "Erase paint or a match"
    :scissors => "Split a stretch"
  }
}

fn tool_commands() -> List<Command<Shortcut>> {
  tools = Grandparent.all.map(grandparent => Tool.color(grandparent))
    + Match.all.map(level => Tool.level(level))
    + [Tool.inspect, Tool.eraser, Tool.scissors]
  tools.map(tool => Command { id: Shortcut.pick(tool), label: purpose(tool), keys: key_for(tool) })
}

pub fn press(event: KeyEvent) {
  shortcut = @listener.press(event, @commands) else return
  match shortcut {
    :pick(tool) => pointer.pick(tool)
    :step(offset) => work.select(work.selected + offset)
    :undo => work.undo_change()
    :redo => work.redo_change()
    :cancel => pointer.cancel()
  }
}
