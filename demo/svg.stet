// Draws a diagram as SVG. The package leaves this to its user, who knows the fonts and colors.

import markup
import railroad { Diagram, GroupFrame, Point, Rectangle, StepBox, Track }

// What the demo keeps in each step and group. A keyword is typed as it's shown, and a name stands
// for something else. A group's text is its caption.
pub data Label { text: Text, is_keyword: Bool }

// The space around the diagram, which holds the marks at its entry and exit.
const border = 24

pub fn render(diagram: Diagram<Label>) -> Html {
  (width, height) = (diagram.width + 2 * border, diagram.height + 2 * border)
  (entry, exit) = (diagram.entry, diagram.exit)
  marks = "M{entry.x - 14} {entry.y - 7}v14m0 -7h14 M{exit.x} {exit.y}h14m0 -7v14"
  """
    <svg xmlns="http://www.w3.org/2000/svg" width="{width}" height="{height}">
    <rect width="{width}" height="{height}" fill="white"/>
    <g transform="translate({border} {border})">
    {diagram.frames.map(frame_of)}
    <path d="{marks} {diagram.tracks.map(path_of).join(" ")}" fill="none" stroke="#334155" stroke-width="2"/>
    <path d="{diagram.tracks.filter_map(arrow_of).join(" ")}" fill="#334155"/>
    {diagram.boxes.map(box_of)}
    </g>
    </svg>
    """
}

fn path_of(track: Track) -> Text {
  match track.shape {
    :straight => "M{pair(track.from)}L{pair(track.to)}"
    :arc(arc) => {
      sweep = if arc.turn == :clockwise { 1 } else { 0 }
      "M{pair(track.from)}A{arc.radius} {arc.radius} 0 0 {sweep} {pair(track.to)}"
    }
  }
}

// A reader expects to go right, so only the long straights that go left get an arrowhead.
fn arrow_of(track: Track) -> Text? {
  if track.shape != :straight { return none }
  if track.heading != :left or track.from.x - track.to.x < 40 { return none }
  "M{(track.from.x + track.to.x) / 2 - 4} {track.from.y}l9 -4v8z"
}

fn box_of(box: StepBox<Label>) -> Html {
  (corner, fill) = if box.value.is_keyword { (box.height / 2, "#dcfce7") } else { (2, "#dbeafe") }
  """
    <rect x="{box.x}" y="{box.y}" width="{box.width}" height="{box.height}" rx="{corner}" fill="{fill}" stroke="#334155" stroke-width="2"/>
    <text x="{box.x + box.width / 2}" y="{box.y + box.height / 2 + 4}" text-anchor="middle" font-family="monospace" font-size="13">{box.value.text}</text>
    """
}

// Tracks and steps have solid, dark lines and upright text. So a frame is a thin, dashed line of
// another color, and its caption is in italics, with no box.
fn frame_of(frame: GroupFrame<Label>) -> Html {
  edge = frame.rectangle
  """
    <rect x="{edge.x}" y="{edge.y}" width="{edge.width}" height="{edge.height}" fill="none" stroke="#b45309" stroke-dasharray="4 3"/>
    {if frame.caption is some(place) { caption_of(frame.value.text, place) } else { "" }}
    """
}

fn caption_of(text: Str, place: Rectangle) -> Html {
  """
    <text x="{place.x}" y="{place.y + place.height - 3}" fill="#b45309" font-family="monospace" font-size="11" font-style="italic">{text}</text>
    """
}

fn pair(point: Point) -> Text { "{point.x} {point.y}" }
