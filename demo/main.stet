// Prints the syntax of a SELECT statement as SVG, wrapped to the width on the command line.

import railroad { Caption, Part, choice, group, one_or_more, optional, sequence, step }
import ./svg { Label }

// The labels are ASCII in a monospace font, so measuring one is just counting its letters.
fn labeled(text: Str, is_keyword: Bool) -> Part<Label> {
  step(Label { text, is_keyword }, 8 * text.size + 20, 24)
}

fn keyword(text: Str) -> Part<Label> { labeled(text, true) }
fn name(text: Str) -> Part<Label> { labeled(text, false) }

// A caption can't be 0 wide, so an empty remark gets just a frame.
fn captioned(text: Str, take part: Part<Label>) -> Part<Label> {
  label = Label { text, is_keyword: false }
  if text.is_empty() { return group(label, part) }
  group(label, part, Caption { width: 7 * text.size, height: 13 })
}

fn select_statement() -> Part<Label> {
  column = choice([
    sequence([name("expression"), optional(sequence([keyword("AS"), name("alias")]))]),
    keyword("*"),
  ])

  join = sequence([optional(choice([keyword("LEFT"), keyword("CROSS")])), keyword("JOIN")])
  ordering = sequence([name("expression"), optional(choice([keyword("ASC"), keyword("DESC")]))])
  orderings = one_or_more(ordering, captioned("at most 3", keyword(",")))
  sequence([
    keyword("SELECT"),
    optional(keyword("DISTINCT")),
    one_or_more(column, keyword(",")),
    sequence([keyword("FROM"), one_or_more(name("table"), choice([keyword(","), join]))]),
    optional(captioned("where clause", sequence([keyword("WHERE"), name("condition")]))),
    optional(sequence([keyword("ORDER"), keyword("BY"), orderings])),
    optional(sequence([keyword("LIMIT"), name("count")])),
  ])
}

fn main() -> u8 {
  [argument] = Env.args() else return usage()
  width = argument.to_int() else return usage()
  diagram = railroad.layout(select_statement(), width) catch e {
    Log.line("{e}")
    return 1
  }

  Console.print(svg.render(diagram).text())
  0
}

fn usage() -> u8 {
  Log.line("usage: demo WIDTH")
  2
}
