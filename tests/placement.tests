// Checks where every box, frame and caption goes, against a model of the rules in README.md and
// NOTES.md. The claims leave that open: they count the row breaks without placing them, and allow
// any amount of spare height.

import railroad { Caption, Heading, Point, Rectangle, Style }
import random
import ./grammar { Grammar, gap_of, sequence_parts, to_part, unwrapped_width, without_empties }
import ./trials {
  Trial, at_every_width, avoiding, random_run, random_style, random_trials, small_trials,
}

// Where a box is entered, and in which direction.
data Stop { x: Int, y: Int, heading: Heading }

// A group's frame, and the size of its caption.
data Border { rectangle: Rectangle, caption: Caption? }

fn Border.moved(self, x: Int, y: Int) -> Border {
  Border { ..self, rectangle: Rectangle { ..@rectangle, x: @rectangle.x + x, y: @rectangle.y + y } }
}

// A caption is a clearance from its frame's top and left edges, whichever way the part runs.
fn Border.caption_place(self, style: Style) -> Rectangle? {
  Caption { width, height } = try @caption
  Rectangle { x: @rectangle.x + style.clearance, y: @rectangle.y + style.clearance, width, height }
}

// A part without its tracks, measured from its entry.
data Sketch {
  width: Int = 0,
  top: Int = 0,
  bottom: Int = 0,
  exit_y: Int = 0,
  stops: List<Stop> = [],
  borders: List<Border> = [],
}

// Adds a part that's entered at (x, y), and carries on from its exit.
fn Sketch.add(edit self, part: Sketch, x: Int, y: Int) {
  @stops.append(part.stops.map(stop => Stop { ..stop, x: x + stop.x, y: y + stop.y }))
  @borders.append(part.borders.map(border => border.moved(x, y)))
  @width = max(@width, x + part.width)
  @top = min(@top, y + part.top)
  @bottom = max(@bottom, y + part.bottom)
  @exit_y = y + part.exit_y
}

// Adds a part underneath, as high as the clearance and two arcs allow.
fn Sketch.add_below(edit self, part: Sketch, x: Int, style: Style) {
  var y = @exit_y + 2 * style.radius
  while y + part.top - @bottom < style.clearance { y += 1 }
  @add(part, x, y)
}

fn Sketch.mirrored(self) -> Sketch {
  stops = @stops.map(stop => Stop {
    x: @width - stop.x,
    y: stop.y,
    heading: if stop.heading == :right { :left } else { :right },
  })

  borders = @borders.map(
    border => border.moved(@width - 2 * border.rectangle.x - border.rectangle.width, 0)
  )
  Sketch { ..self, stops, borders }
}

fn sketch(grammar: Grammar, room: Int, style: Style) -> Sketch {
  inner = room - 2 * gap_of(style)
  match grammar {
    :word(width, height) => Sketch {
      width,
      top: -(height / 2),
      bottom: height - height / 2,
      stops: [Stop { x: 0, y: 0, heading: :right }],
    }
    :all_of(parts) => folded(rows_of(opened(parts, room, style), room, style), style)
    :one_of(parts) if parts.size == 1 => sketch(parts[0], room, style)
    :one_of(parts) => stacked(parts.map(part => sketch(part, inner, style)), style)
    :maybe(part) => {
      body = stacked([sketch(part, inner, style)], style)
      Sketch { ..body, top: min(body.top - style.clearance, -2 * style.radius) }
    }
    :many(part, between) =>
      stacked([sketch(part, inner, style), sketch(between, inner, style).mirrored()], style)
    :framed(part, caption) =>
      framed(sketch(part, room - 2 * style.clearance, style), caption, style)
  }
}

// From the top down: a clearance, any caption and another clearance, the part, and a clearance.
fn framed(part: Sketch, caption: Caption?, style: Style) -> Sketch {
  var width = part.width, above = style.clearance
  if caption is some(size) {
    width = max(width, size.width)
    above += size.height + style.clearance
  }

  rectangle = Rectangle {
    x: 0,
    y: part.top - above,
    width: width + 2 * style.clearance,
    height: above + (part.bottom - part.top) + style.clearance,
  }

  var all = Sketch {
    width: rectangle.width,
    top: rectangle.y,
    bottom: rectangle.y + rectangle.height,
    borders: [Border { rectangle, caption }],
  }

  all.add(part, (all.width - part.width) / 2, 0)
  all
}

// Centers the parts under the first, which is on the main line.
fn stacked(parts: [Sketch], style: Style) -> Sketch {
  var all = Sketch {}
  for part in parts { all.width = max(all.width, part.width + 2 * gap_of(style)) }
  for index, part in parts {
    x = (all.width - part.width) / 2
    if index == 0 { all.add(part, x, 0) } else { all.add_below(part, x, style) }
  }

  Sketch { ..all, exit_y: parts[0].exit_y }
}

// Puts a sequence's parts in its place, until each sequence that's left fits on a row of its own.
fn opened(parts: [Grammar], room: Int, style: Style) -> List<Grammar> {
  run = without_empties(parts)
  for index, part in run {
    inner = sequence_parts(part) else continue
    indent = if index > 0 { gap_of(style) } else { 0 }
    curve = if index < run.size - 1 { gap_of(style) } else { 0 }
    if indent + unwrapped_width(part, style) + curve > room {
      return opened(run[..index] + inner + run[index + 1..], room, style)
    }
  }

  run
}

// One of a sequence's parts, with the layout that it keeps on any row.
data Item { part: Grammar, sketch: Sketch }

// Each row has as many parts as fit, and those after the first include their indent.
fn rows_of(parts: [Grammar], room: Int, style: Style) -> List<Sketch> {
  var rows = List<List<Item>>(), row = List<Item>()
  for index, part in parts {
    before = if index == 0 { 0 } else { gap_of(style) }
    limit = if index == parts.size - 1 { room } else { room - gap_of(style) }
    next = Item { part, sketch: sketch(part, limit - before, style) }
    if joined(row + [next], rows.size, style).width > limit { rows.push(replace(edit row, [])) }
    row.push(next)
  }

  if style.avoids_lone_step and edit rows.last() is some(above) and is_just_one_step(row) {
    kept = copy above[..above.size - 1]
    with_company = above.last_items(1) + row
    if not (kept.is_empty() or is_just_one_step(kept))
        and joined(with_company, 1, style).width <= room {
      above = kept
      row = with_company
    }
  }

  rows.push(row)
  List.filled_by(rows.size, index => joined(rows[index], index, style))
}

fn joined(row: [Item], rows_above: Int, style: Style) -> Sketch {
  var all = Sketch {}
  for index, item in row {
    before = if rows_above == 0 and index == 0 { 0 } else { gap_of(style) }
    all.add(item.sketch, all.width + before, all.exit_y)
  }

  all
}

fn is_just_one_step(row: [Item]) -> Bool {
  row.flat_map(item => unbracketed(item.part)) is [:word(_, _)]
}

fn unbracketed(grammar: Grammar) -> List<Grammar> {
  match grammar {
    :all_of(parts) => parts.flat_map(part => unbracketed(part))
    :one_of(parts) if parts.size == 1 => unbracketed(parts[0])
    else => [grammar]
  }
}

// A return curve reaches one gap past its row, and runs back on a line of its own.
fn folded(rows: [Sketch], style: Style) -> Sketch {
  var all = rows[0]
  for index in 1..rows.size {
    all.add_below(Sketch { width: rows[index - 1].width + gap_of(style) }, 0, style)
    all.add_below(rows[index], 0, style)
  }

  all
}

fn expect_as_sketched(trial: Trial) {
  Trial { grammar, width, style } = trial
  diagram = railroad.layout(to_part(grammar), width, style)
  model = sketch(grammar, width, style)
  expect (diagram.width, diagram.height) == (model.width, model.bottom - model.top)
  expect (diagram.entry.y, diagram.exit.y) == (-model.top, model.exit_y - model.top)
  expect diagram.boxes.map(box => (box.entry(), box.heading))
    == model.stops.map(stop => (Point { x: stop.x, y: stop.y - model.top }, stop.heading))

  borders = model.borders.map(border => border.moved(0, -model.top))
  expect diagram.frames.map(frame => (frame.rectangle, frame.caption))
    == borders.map(border => (border.rectangle, border.caption_place(style)))
}

test "every box and frame is in its place, in any small tree at any width" {
  for trial in small_trials() { expect_as_sketched(trial) }
}

test "every box and frame is in its place, in random trees, styles and widths" (seed: u32) {
  var rng = random.new(seed)
  for trial in random_trials(edit rng) { expect_as_sketched(trial) }
}

test "every box and frame is in its place when lone steps are avoided, at any width" (seed: u32) {
  var rng = random.new(seed)
  style = avoiding(random_style(edit rng))
  for trial in at_every_width(random_run(edit rng, 2), style) { expect_as_sketched(trial) }
}
