// Runs deep.stet's check as a program, which may be native, JavaScript or Wasm. It takes a nesting
// and a number of levels, and otherwise lists the nestings.

import ./deep { Nesting }

fn main() {
  if Env.args() is [nesting_name, levels] {
    deep.check(nesting_name, levels.to_int() else panic("the levels aren't a number"))
  } else {
    for nesting in Nesting.all { Console.print(nesting.name) }
  }
}
