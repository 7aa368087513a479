#!/bin/sh
# Runs the README's example from another project, which is the only way to see the package as its
# users do. Some imports work here and are refused there.
set -eu

RAILROAD=$PWD
scratch=$(mktemp -d)
trap 'rm -rf "$scratch"' EXIT

# Prints one of the README's fenced blocks, given its language and its number among those.
readme_block() {
  awk -v language="$1" -v wanted="$2" '
    /^```/ { is_inside = substr($0, 4) == language && ++count == wanted; next }
    is_inside
  ' "$RAILROAD/README.md"
}

mkdir "$scratch/user"
cd "$scratch/user"
eval "$(readme_block sh 1)"
readme_block stet 1 > src/main.stet
eval "$(readme_block sh 2)" > printed
readme_block text 1 > shown
head -n 9 printed | diff shown -
test "$(grep -c ' at (' printed)" = 5
test "$(grep -c ' from ' printed)" = 35

# The same example, with an empty remark, has a frame and no caption.
sed 's/"at most 3"/""/' src/main.stet > src/unremarked.stet
stet run src/unremarked.stet > printed
rm src/unremarked.stet
grep -v ' from ' printed > placed
diff - placed <<'END'
SELECT at (0, 10)
DISTINCT at (108, 10)
column at (40, 54)
, at (60, 98)
FROM at (148, 54)
frame in Rectangle { x: 50, y: 88, width: 48, height: 44 }
END

# People copy the example's helpers, and give them whatever text their grammar has.
cat > src/main.tests <<'END'
test "any word and any remark can be laid out" (text: Str, remark: Str) {
  diagram = layout(captioned(remark, word(text)), Int.max_value())
  expect diagram.boxes.map(box => box.value) == [text]
  expect diagram.frames.map(frame => frame.value) == [remark]
  expect (diagram.frames[0].caption is none) == remark.is_empty()
}

test "the example is less high without its remark" {
  (remark, height, frame) = each(
    ("", 132, railroad.Rectangle { x: 50, y: 88, width: 48, height: 44 }),
    ("at most 3", 154, railroad.Rectangle { x: 40, y: 88, width: 83, height: 66 }),
  )

  columns = one_or_more(word("column"), captioned(remark, word(",")))
  tree = sequence([word("SELECT"), optional(word("DISTINCT")), columns, word("FROM")])
  diagram = layout(tree, 240)
  expect (diagram.width, diagram.height, diagram.frames[0].rectangle) == (232, height, frame)
}
END
stet test

# It's the helper that leaves the caption out. One that's 0 wide is still refused.
sed '/if text.is_empty()/d; s/"at most 3"/""/' src/main.stet > src/careless.stet
if stet run src/careless.stet 2> stopped; then exit 1; fi
rm src/careless.stet
grep -q '^stopped: Where at src/careless.stet' stopped

# An importer proves some of the package's claims again, for its own type of step and without the
# proofs that are saved here. It can't make a release if one of those is too slow to find.
stet prove
