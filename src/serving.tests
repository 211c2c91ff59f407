import ./helpers { at, catalog_of, stock_of }
import ./load { Depot }
import ./machine { Machine }
import ./packing
import ./walk { Walk }

fn Share.text(self) -> Text {
  match self {
    :supplied(piece, adapters) => piece + adapters.map(it => " + {it.count} {it.number}").join("")
    :short(wanted) => "no {wanted}"
  }
}

// Returns each unit's path and share.
fn served(lines: Str, places: Str, in_stock: Str) -> List<Text> {
  parts = catalog_of(lines)
  installed = Machine(parts, "M", 1)
  shelves = stock_of(in_stock)
  var walker = Walk(parts, installed)
  targets = places.words().map(word => at(word))
  view = installed.view(parts)
  list = packing.plan(Depot { view, shelves }, walker.count_parts(targets))
  serving = serve(view, list.load, walker.parts_at(targets))
  serving.units.map(unit => "{unit.path} {serving.share_of(unit).text()}")
}

test "units are served by position and then by number, in the order of the fit rows" {
  lines = "model M x;has b 10 OLD;has a-2 1 OLD;has a 1 OLD;part OLD x;replaced-by NEW;part NEW x"
  expect served(lines, "b:10 b:9 a-2 a b:9-10", "2 OLD, 1 NEW")
    == ["/a:1/ NEW", "/a-2:1/ OLD", "/b:9/ OLD", "/b:10/ no OLD"]
}

test "units inside another ordered part come last, even if that part is short" {
  lines = "model M x;has pump 2 P;part P x;has seal 1 S;part S x"
  expect served(lines, "pump/seal pump:1", "1 S")
    == ["/pump:1/ no P", "/pump:1/seal:1/ no S", "/pump:2/seal:1/ S"]
}

test "each unit gets its own adapters, and those that they need" {
  lines = "model M x;has pump 2 P;part P x;needs 2 A;"
    + "part A x;replaced-by B;part B x;needs 3 CLIP;part CLIP x"
  expect served(lines, "pump", "9 P, 3 A, 9 B, 9 CLIP")
    == ["/pump:1/ P + 2 A", "/pump:2/ P + 1 A + 1 B + 3 CLIP"]
}

test "the adapters of a kit's spare piece are no unit's" {
  lines = "model M x;has pump 1 P;part P x;needs 1 A;comes-in K;kit K x;contains 2 P;part A x"
  expect served(lines, "pump", "9 K, 9 A") == ["/pump:1/ P + 1 A"]
}
