test "the statement is drawn with a label for each step" {
  picture = svg.render(railroad.layout(select_statement(), each(300, 480, 2000))).text()
  expect picture.count("<text") == 23 and picture.contains(">DISTINCT</text>")
}

test "an arc is swept the way that it turns, and a label is escaped" {
  picture = svg.render(railroad.layout(optional(keyword("<")), 100)).text()
  expect picture.contains("M0 22A8 8 0 0 0 8 14") and picture.contains("M8 8A8 8 0 0 1 16 0")
  expect picture.contains(">&lt;</text>")
}

test "a large arc gets no arrowhead" {
  diagram = railroad.layout(one_or_more(keyword("a")), 500, railroad.Style { radius: 40 })

  // The way back is two straights, from 156 to 98 and on to 40. An arc takes it from there to 0.
  expect svg.render(diagram).text().contains(`d="M123 92l9 -4v8z M65 92l9 -4v8z"`)
}
