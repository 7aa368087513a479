// Draws a diagram as SVG. The package leaves this to its user, who knows the fonts and colors.

import markup
import railroad { Diagram, Point, StepBox, Track }

// What the demo keeps in each step. A keyword is typed as it's shown, and a name stands for
// something else.
pub data Label { text: Text, is_keyword: Bool }

// The space around the diagram, which holds the marks at its entry and exit.
const border = 24

pub fn render(diagram: Diagram<Label>) -> Html {
  (width, height) = (diagram.width + 2 * border, diagram.height + 2 * border)
  (entry, exit) = (diagram.entry, diagram.exit)
  marks = "M{entry.x - 14} {entry.y - 7}v14m0 -7h14 M{exit.x} {exit.y}h14m0 -7v14"
  """
    <svg xmlns="http://www.w3.org/2000/svg" width="{width}" height="{height}">
    <rect width="{width}" height="{height}" fill="white"/>
    <g transform="translate({border} {border})">
    <path d="{marks} {diagram.tracks.map(path_of).join(" ")}" fill="none" stroke="#334155" stroke-width="2"/>
    <path d="{diagram.tracks.filter_map(arrow_of).join(" ")}" fill="#334155"/>
    {diagram.boxes.map(box_of)}
    </g>
    </svg>
    """
}

fn path_of(track: Track) -> Text {
  match track.shape {
    :straight => "M{pair(track.from)}L{pair(track.to)}"
    :arc(arc) => {
      sweep = if arc.turn == :clockwise { 1 } else { 0 }
      "M{pair(track.from)}A{arc.radius} {arc.radius} 0 0 {sweep} {pair(track.to)}"
    }
  }
}

// A reader expects to go right, so only the long straights that go left get an arrowhead.
fn arrow_of(track: Track) -> Text? {
  if track.shape != :straight { return none }
  if track.heading != :left or track.from.x - track.to.x < 40 { return none }
  "M{(track.from.x + track.to.x) / 2 - 4} {track.from.y}l9 -4v8z"
}

fn box_of(box: StepBox<Label>) -> Html {
  (corner, fill) = if box.value.is_keyword { (box.height / 2, "#dcfce7") } else { (2, "#dbeafe") }
  """
    <rect x="{box.x}" y="{box.y}" width="{box.width}" height="{box.height}" rx="{corner}" fill="{fill}" stroke="#334155" stroke-width="2"/>
    <text x="{box.x + box.width / 2}" y="{box.y + box.height / 2 + 4}" text-anchor="middle" font-family="monospace" font-size="13">{box.value.text}</text>
    """
}

fn pair(point: Point) -> Text { "{point.x} {point.y}" }
