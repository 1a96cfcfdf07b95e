// The fields that say who a cousin is, which both of her forms begin with.
import ./cousin { Line, all_lines, longest_name }
import ./wording { line_text }
import ./work

// A form for a new cousin opens with this relation.
pub const first_line = Line.side(:paternal)

pub view CousinFields(edit name: Text, edit line: Line) {
  fn choose(option: Str) {
    @line = Line.from_name(option) else panic("each option names a line")
  }

  <label>"Cousin's name" <input autofocus maxlength={longest_name} value={edit @name}/></label>
  <label>
    "Related"
    <select value={@line.name()} on.change={choose(value)}>
      for choice in all_lines key choice.name() {
        <option value={choice.name()}>{line_text(choice, work.names)}</option>
      }
    </select>
    <small>"A first cousin gives only a side. A second cousin gives a grandparent."</small>
  </label>
}
