// The steps of a tree and of a diagram, in order. None of this is compiled.

import ../geometry { StepBox }
import ../tree { Part, Step }

// What a step and its box have in common.
pub spec data SizedStep<T: Owned> { value: T, width: Int, height: Int }

pub spec fn of_step<T: Owned>(step: Step<T>) -> SizedStep<T> {
  SizedStep { value: step.value, width: step.width, height: step.height }
}

pub spec fn of_boxes<T: Owned>(boxes: [StepBox<T>]) -> [SizedStep<T>] {
  boxes.map(box => SizedStep { value: box.value, width: box.width, height: box.height })
}

pub spec fn of_part<T: Owned>(part: Part<T>) -> [SizedStep<T>] {
  match part {
    :step(step) => [of_step(step)]
    :sequence(parts) => parts.flat_map(each => of_part(each))
    :choice(alternatives) => alternatives.flat_map(each => of_part(each))
    :optional(body) | :group(_, body) => of_part(body)
    :repeat(body, separator) => of_part(body) + of_part(separator)
  }
}

pub spec fn of_parts<T: Owned>(parts: [Part<T>]) -> [SizedStep<T>] {
  parts.flat_map(each => of_part(each))
}
