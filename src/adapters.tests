import ./condition { Build }
import ./helpers { catalog_of, tally_of, text_of }

fn needed(lines: Str, share: Str) -> Text? {
  parts = catalog_of(lines)
  view = View { catalog: parts, build: Build { serial: 1 } }
  text_of(tally.in_order(try needed_from(view, "P", tally_of(share).lines())))
}

test "an adapter's replacement will do, with its own adapters, but not the other way round" {
  lines = "part A x;replaced-by B;part B x;needs 3 CLIP;part CLIP x;part P x;"
  expect needed(lines + "needs 2 A", "1 A, 2 B, 6 CLIP") == "1 A, 1 B, 3 CLIP"
  expect needed(lines + "needs 2 A", "1 A, 1 B, 2 CLIP") is none
  expect needed(lines + "needs 1 B", "1 A, 3 CLIP") is none
}

test "a need that has another choice makes way for one that hasn't" {
  lines = "part P x;needs 2 A;needs 2 B;part A x;replaced-by X;replaced-by Y;"
    + "part B x;replaced-by X;part X x;part Y x"
  expect needed(lines, each("3 X, 1 Y", "3 X, 5 Y")) == "3 X, 1 Y"
  expect needed(lines, "1 X, 3 Y") is none
}

test "a share that's still just right is used whole" {
  lines = "part P x;needs 1 OLD;part OLD x;replaced-by A;replaced-by B;part A x;part B x;needs 1 A"
  expect needed(lines, "1 B, 1 A") == "1 A, 1 B"
}

test "the catalog may have dropped the piece or an adapter" {
  expect needed("part P x", "1 A") == ""
  expect needed("part A x", "1 A") is none
}
