import random
import ./helpers { tally_of, text_of }

fn Van.text(self) -> Text { text_of(@lines()) }

fn sample() -> Van {
  Van {
    loose: tally_of("2 RING"),
    kits: [
      Kit { number: "K1", count: 2, contents: tally_of("3 RING, 1 SPRING") },
      Kit { number: "K2", count: 2, contents: tally_of("1 RING, 2 VALVE") },
    ],
  }
}

test "loose pieces are used before a kit is opened" {
  expect sample().without(Tally()).text() == "2 K1, 2 K2, 2 RING"
  expect sample().without(tally_of("2 RING")).text() == "2 K1, 2 K2"
  expect sample().without(tally_of("3 RING")).text() == "1 K1, 2 K2, 2 RING, 1 SPRING"
}

test "kits are opened in order, but only for a piece that they hold" {
  expect sample().without(tally_of("1 VALVE")).text() == "2 K1, 1 K2, 3 RING, 1 VALVE"
  expect sample().without(tally_of("3 RING, 2 VALVE")).text() == "1 K1, 1 K2, 3 RING, 1 SPRING"
}

const parts: List<Number> = ["A", "B", "C"]

fn draw_tally(edit rng: random.Rng, most: Int) -> Tally {
  var counts = Tally()
  for part in parts { counts.add(part, rng.below(2) * rng.below(most + 1)) }

  counts
}

test "what's left is what opening the kits one at a time would leave" (seed: u64) {
  var rng = random.new(seed)
  var van = Van { loose: draw_tally(edit rng, 4), kits: [] }
  for number in ["K1", "K2", "K3"] {
    van.kits.push(Kit { number, count: rng.below(4), contents: draw_tally(edit rng, 3) })
  }

  used = draw_tally(edit rng, 12)
  var on_hand = copy van.loose, whole = Tally()
  for kit in van.kits {
    for _ in 0..kit.count {
      if parts.any(part => kit.contents.get(part) > 0 and on_hand.get(part) < used.get(part)) {
        for part in parts { on_hand.add(part, kit.contents.get(part)) }
      } else {
        whole.add(kit.number, 1)
      }
    }
  }

  expect van.without(used).lines() == tally.in_order(on_hand.beyond(used).lines() + whole.lines())
}
