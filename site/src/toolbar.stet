import icons { Icon }
import ./family { Match, Side }
import ./gesture { Tool }
import ./keys { key_for, purpose }
import ./pointer
import ./work

pub view Toolbar() {
  <div class="toolbar">
    for side in Side.all {
      <fieldset>
        <legend>"{side.parent}'s parents"</legend>
        for grandparent in side.grandparents() {
          <ToolButton tool={:color(grandparent)}>
            <span class="dot {grandparent.name}"></span>
            <span class="name">{work.names.grandparent(grandparent)}</span>
          </ToolButton>
        }
      </fieldset>
    }
    <fieldset>
      <legend>"Copies that match"</legend>
      for level in Match.all {
        <ToolButton tool={:level(level)}>
          <span class="dot match-{level.name}"></span>{level.label}
        </ToolButton>
      }
    </fieldset>
    <fieldset>
      <legend>"Tools"</legend>
      <ToolButton tool={:inspect}><Icon name={icons.mouse_pointer_2}/>"Inspect"</ToolButton>
      <ToolButton tool={:eraser}><Icon name={icons.eraser}/>"Erase"</ToolButton>
      <ToolButton tool={:scissors}><Icon name={icons.scissors}/>"Split"</ToolButton>
    </fieldset>
  </div>
}

view ToolButton(tool: Tool, children: view()) {
  <button
    class="tool small"
    data-tip={purpose(tool)}
    data-tip-keys={key_for(tool).upper_ascii()}
    aria-pressed={pointer.tool == tool}
    on.click={pointer.pick(tool)}
  >
    children()
  </button>
}
