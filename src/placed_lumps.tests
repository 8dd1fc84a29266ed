import random
import ./samples { at, lump }

test "lumps are combined if they have the same centre and radius" {
  middle = at(3.0, -7.0, 16.0)
  beside = each(at(2.0, -7.0, 16.0), at(3.0, -8.0, 16.0), at(3.0, -7.0, 15.0))
  (a, b) = (lump(middle, 10.0, 30), each(lump(middle, 9.0, 5), lump(beside, 10.0, 5)))
  expect combine([a, b, a]).sorted_by(one => one.share) == [b, lump(middle, 10.0, 60)]
  expect combine([a, b, lump(middle, 10.0, -30)]) == [b]
  expect combine([lump(middle, 10.0, 0)]) == []
}

fn drawn_place(edit rng: random.Rng, width: F64) -> Point {
  at(rng.float() - 0.5, rng.float() - 0.5, rng.float() / 4.0) * width
}

fn expect_same_as_asking_each(placed: PlacedLumps, from: Point, to: Point) {
  expect placed.meeting(from, to).sorted_by(one => one.share)
    == placed.list.filter(one => one.meets(from, to))
}

// Each lump's share is its number. Their radii run from a metre to 100 km.
test "a line or a place meets the lumps that asking each of them finds" (seed: u32, count: u8) {
  var rng = random.new(seed)
  width = [0.0, 0.01, 5.0, 300.0, 20_000.0][rng.below(5)]
  placed = PlacedLumps(List.filled_by(count, i => {
    lump(drawn_place(edit rng, width), 0.001 * 1e5.pow(rng.float()), Share.units(i))
  }))

  for one in placed.list.first_items(30) {
    from = one.centre + drawn_place(edit rng, 3.0 * one.radius)
    expect_same_as_asking_each(placed, from, from)
    expect_same_as_asking_each(placed, from, drawn_place(edit rng, 2.0 * width))
  }
}

// Rounding decides whether each of these lines meets the lump, and the ball mustn't overrule it.
test "so does a line that just touches the last of a row of lumps" {
  (start, step) = (each(0.0, 0.1, 19_990.3), each(0.001, 0.1, 0.7))
  placed = PlacedLumps(List.filled_by(each(1..12), i => {
    lump(at(start + step * F64(i), 0.0, 1.0), step, Share.units(i))
  }))

  for edge in [start - step, start + step * F64(placed.list.size)] {
    expect_same_as_asking_each(placed, at(edge, -5.0, 1.0), at(edge, 5.0, 1.0))
  }
}
