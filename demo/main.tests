test "the statement is drawn with a label for each step" {
  picture = svg.render(railroad.layout(select_statement(), each(300, 480, 2000))).text()
  expect picture.count("<text") == 23 and picture.contains(">DISTINCT</text>")
}

test "an arc is swept the way that it turns, and a label is escaped" {
  picture = svg.render(railroad.layout(optional(keyword("<")), 100)).text()
  expect picture.contains("M0 22A8 8 0 0 0 8 14") and picture.contains("M8 8A8 8 0 0 1 16 0")
  expect picture.contains(">&lt;</text>")
}
