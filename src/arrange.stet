// Decides how wide each part is.

import ./block { Block }
import ./routing
import ./tree { Part, Style }

pub fn arrange<T: Owned + Copy>(part: Part<T>, style: Style) -> Block<T> {
  match part {
    :step(step) => Block.of_step(step)
    :sequence(parts) => {
      var row = Block<T>.empty()
      for index, each in parts {
        row.append(if index > 0 { style.gap() } else { 0 }, arrange(each, style))
      }

      row
    }
    :choice(alternatives) => routing.branch(alternatives.map(each => arrange(each, style)), style)
    :optional(body) => routing.bypass(arrange(body, style), style)
    :repeat(body, separator) =>
      routing.loop_back(arrange(body, style), arrange(separator, style), style)
  }
}
