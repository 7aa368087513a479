test "the statement is drawn with a label for each step, and two captioned frames" {
  picture = svg.render(railroad.layout(select_statement(), each(300, 480, 2000))).text()
  expect picture.count("<text") == 23 + 2 and picture.contains(">DISTINCT</text>")
  expect picture.count("stroke-dasharray") == 2 and picture.count("italic") == 2
  expect picture.contains(`italic">where clause</text>`)
  expect picture.contains(`italic">at most 3</text>`)
}

test "a frame and its caption are drawn where the diagram puts them, and the caption is escaped" {
  picture = svg.render(railroad.layout(captioned("<", keyword("a")), 100)).text()
  expect picture.contains(`<rect x="0" y="0" width="48" height="67" fill="none"`)
  expect picture.contains(`<text x="10" y="20"`) and picture.contains(`italic">&lt;</text>`)
}

test "a group without a caption has a frame and no text" {
  part = group(Label { text: "unseen", is_keyword: false }, keyword("a"))
  picture = svg.render(railroad.layout(part, 100)).text()
  expect picture.count("stroke-dasharray") == 1 and not picture.contains("unseen")
}

test "an empty remark gives its part a frame and no caption" {
  picture = svg.render(railroad.layout(captioned("", keyword("a")), 100)).text()
  expect picture.contains(`<rect x="0" y="0" width="48" height="44" fill="none"`)
  expect not picture.contains("italic")
}

test "any label and any remark can be drawn" (text: Str, is_keyword: Bool, remark: Str) {
  part = captioned(remark, labeled(text, is_keyword))
  picture = svg.render(railroad.layout(part, Int.max_value())).text()
  expect picture.count(`stroke-dasharray="4 3"/>`) == 1
  expect picture.count("<text") == if remark.is_empty() { 1 } else { 2 }
}

test "an arc is swept the way that it turns, and a label is escaped" {
  picture = svg.render(railroad.layout(optional(keyword("<")), 100)).text()
  expect picture.contains("M0 22A8 8 0 0 0 8 14") and picture.contains("M8 8A8 8 0 0 1 16 0")
  expect picture.contains(">&lt;</text>")
}

test "a large arc gets no arrowhead" {
  diagram = railroad.layout(one_or_more(keyword("a")), 500, railroad.Style { radius: 40 })

  // The way back is two straights, from 156 to 98 and on to 40. An arc takes it from there to 0.
  expect svg.render(diagram).text().contains(`d="M123 92l9 -4v8z M65 92l9 -4v8z"`)
}

// The tip of each arrowhead. Its base is 9 to the right.
fn arrow_tips(picture: Str) -> List<railroad.Point> {
  pieces = picture.split_text("l9 -4v8z").list()
  pieces[..pieces.size - 1].map(piece => {
    start = piece.cut_last('M').1 else panic("a path starts with a move")
    [x, y] = start.words().filter_map(word => word.to_int()) else panic("a move has two numbers")
    railroad.Point { x, y }
  })
}

test "every arrowhead lies on a track that goes its way, in any style" (
  style: railroad.Style,
  spare: u16,
) {
  // The way back under this loop is long enough for an arrowhead in every style.
  part = one_or_more(select_statement())
  diagram = railroad.layout(part, railroad.minimum_width(part, style) + spare, style)
  tips = arrow_tips(svg.render(diagram).text())
  expect not tips.is_empty()
  for tip in tips {
    expect diagram.tracks.any(track => {
      track.from.y == tip.y and track.to.y == tip.y and track.to.x <= tip.x <= track.from.x - 9
    })
  }
}
