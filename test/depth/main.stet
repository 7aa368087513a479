// Runs deep.stet's checks as a program, which may be native, JavaScript or Wasm. It takes a nesting
// or the word "places", and a number of levels. With no arguments, it lists the nestings.

import ./deep { Nesting }

fn main() {
  if Env.args() is [name, count] {
    levels = count.to_int() else panic("the levels aren't a number")
    if name == "places" { deep.check_places(levels) } else { deep.check_nesting(name, levels) }
  } else {
    for nesting in Nesting.all { Console.print(nesting.name) }
  }
}
