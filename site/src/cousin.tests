test "every line is offered, and is found by its name" (line: Line) {
  expect Line.from_name(line.name()) == line
}
