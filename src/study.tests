import ./samples { at, lump }

const lines = [
  "floor 4",
  "layer 0 5.5  # granite",
  "layer 20 7",
  "",
  "station ABC -1.5 2",
  "range 80",
  "grid east -10 10 3",
  "grid north 4",
  "grid depth 0 5 2",
]

test "a study is read, whatever its line endings" {
  study = parse(each("", "\u{feff}") + lines.join(each("\n", "\r\n")))
  expect study.models.p.floor == 4
  expect study.models.p.layers
    == [Layer { top: 0.0, velocity: 5.5 }, Layer { top: 20.0, velocity: 7 }]
  expect study.network.stations == [Station { name: "ABC", east: -1.5, north: 2.0 }]
  expect study.network.range == 80.0
  expect study.models.s is none and study.network.s_range is none
  expect study.grid == Grid { easts: [-10.0, 0.0, 10.0], norths: [4.0], depths: [0.0, 5.0] }
}

const s_lines = [
  "floor 4 2",
  "layer 0 5.5 3",
  "layer 20 7 2",
  "station ABC -1.5 2 p-only",
  "station p-only 0 0",
  "s-range 30",
  "grid east 0",
  "grid north 4",
  "grid depth 5",
  "",
]

test "a study with S is read" {
  study = parse(s_lines.join("\n"))
  (p, s) = (study.models.p, study.models.of(:s))
  expect p.floor == 4 and s.floor == 2
  expect p.layers == [Layer { top: 0.0, velocity: 5.5 }, Layer { top: 20.0, velocity: 7 }]
  expect s.layers == [Layer { top: 0.0, velocity: 3 }, Layer { top: 20.0, velocity: 2 }]
  expect study.network.stations.map(station => station.is_p_only) == [true, false]
  expect study.network.s_range == 30.0 and study.network.range is none
}

test "every lump line is read, out to its limits" {
  more =
    "\nlump 1 -2 3.5 4 -12.25 # a basin\nlump -20000 20000 0 0.001 -100\nlump 0 0 6371 40000 100"
  expect parse(lines.join("\n")).lumps == []
  expect parse(lines.join("\n") + more).lumps == [
    lump(at(1.0, -2.0, 3.5), 4.0, -12.25),
    lump(at(-20_000.0, 20_000.0, 0.0), 0.001, -100),
    lump(at(0.0, 0.0, 6371.0), 40_000.0, 100),
  ]
}

test "a lump at -0 cancels one at 0" {
  study = parse(lines.join("\n") + "\nlump -0 -0 -0 2 50\nlump 0 1 0 2 10\nlump 0 0.0 0 2 -50")
  expect placed_lumps.combine(study.lumps) == [lump(at(0.0, 1.0, 0.0), 2.0, 10)]
}

test "stations keep the file's order, which settles ties between picks" {
  study = parse(lines.join("\n") + "\nstation Z 0 0\nstation AA 1 1")
  expect study.network.stations.map(station => station.name) == ["ABC", "Z", "AA"]
}

test "a grid's events go by depth, then north, then east" {
  events = Grid { easts: [1.0, 2.0], norths: [3.0, 4.0], depths: [5.0, 6.0] }.events()
  expect events.size == 8 and events[0] == at(1.0, 3.0, 5.0) and events[1] == at(2.0, 3.0, 5.0)
  expect events[2] == at(1.0, 4.0, 5.0) and events[7] == at(2.0, 4.0, 6.0)
}

test "a grid that ends on a boundary ends in the layer below it" {
  study = parse("floor 4\nlayer 0 4\nlayer 3 6\ngrid east 0\ngrid north 0\ngrid depth 0.2 3 4")
  expect study.models.p.layer_at(study.grid.depths[3]) == 1
}

fn km(metres: Int) -> Text { (F64(metres) / 1000.0).to_fixed(3) }

// The lengths are drawn in whole metres, so it's plain where each edge is.
test "every place on a grid is the number that the user would have written" (from: u16, step: u16) {
  metres = List.filled_by(8, i => Int(from) + i * (Int(step) + 1))
  axis = "{km(metres[0])} {km(metres[7])} 8"
  grid = parse("floor 4\nlayer 0 4\ngrid east {axis}\ngrid north {axis}\ngrid depth {axis}").grid
  written = metres.map(length => F64(length) / 1000.0)
  expect grid == Grid { easts: written, norths: written, depths: written }
}

test "the range takes in its edge, and not a metre more" (east: i16, north: i16, size: u16) {
  // The event is at the far corner of a 3-4-5 triangle.
  (x, y, unit) = (601 * Int(east) / 2, Int(north), Int(size) + 1)
  shortfall = each(0, 1)
  study = parse("""
    floor 4
    layer 0 4
    station A {km(x)} {km(y)}
    range {km(5 * unit - shortfall)}
    grid east {km(x + 3 * unit)}
    grid north {km(y - 4 * unit)}
    grid depth 5
    """)
  expect study.network.records(study.network.stations[0], study.grid.events()[0])
    == (shortfall == 0)
}

// What's wrong with the study once one of its lines is replaced.
fn complaint(line_number: Int, line: Str, original: [Str] = lines) -> Text {
  var changed = copy original
  changed[line_number - 1] = line
  _ = parse(changed.join("\n")) catch e {
    return if e.line is some(number) { "{number}: {e.message}" } else { e.message }
  }

  "nothing"
}

expect complaint(4, "quake 1 2")
  == "4: expected layer, floor, station, lump, range, s-range or grid"

expect complaint(4, "station A 1")
  == "4: expected `station NAME EAST NORTH`, and then `p-only` or nothing"

expect complaint(4, "station ABC 0 0") == "5: there's already a station named ABC"
expect complaint(4, "floor 3") == "4: there's already a `floor` line"
expect complaint(4, "layer 10 3") == "each layer has to start below the one before it"
expect complaint(3, "layer 1e-320 5") == "each layer has to start below the one before it"
expect complaint(9, "grid depth {each("NaN", "1e308")}").starts_with("9: expected a depth")
expect complaint(4, "layer 30 3") == "a layer is slower than the floor"
expect complaint(4, "layer 30 8000").starts_with("4: expected a velocity from 0.001 to 100 km/s")
expect complaint(1, "floor 0").starts_with("1: expected a velocity")

expect complaint(4, "station A {each("NaN", "Infinity", "1e9", "x")} 0")
  .starts_with("4: expected a position")

expect complaint(6, "range 0") == "6: expected a range above 0 km, but got 0"
expect complaint(7, "grid east 1 2") == "7: expected one value, or else FROM TO COUNT"
expect complaint(7, "grid east 2 2 3") == "7: FROM has to be less than TO"
expect complaint(7, "grid east 1 2 1") == "7: expected a count of 2 or more, but got 1"
expect complaint(9, "grid depth -1") == "9: expected a depth from 0 to 6371 km, but got -1"
expect complaint(1, "") == "there's no `floor` line"
expect complaint(8, "") == "there's no `grid north` line"
expect complaint(9, "") == "there's no `grid depth` line"
expect complaint(6, "") == "nothing"

expect complaint(4, each("lump", "lump 0 0 5 5", "lump 0 0 5 5 50 50"))
  == "4: expected `lump EAST NORTH DEPTH RADIUS SHARE`"

expect complaint(4, "lump {each("20000.1 0", "0 -20000.1", "NaN 0")} 5 5 50")
  .starts_with("4: expected a position")

expect complaint(4, "lump 0 0 {each("-0.1", "6371.1")} 5 50").starts_with("4: expected a depth")

expect complaint(4, "lump 0 0 5 {each("0", "0.0009", "-5", "40000.1", "NaN", "Infinity")} 50")
  .starts_with("4: expected a radius from 0.001 to 40000 km")

expect complaint(4, "lump 0 0 5 5 {each("100.01", "-100.01", "0.001", "50%", "NaN", "1e30")}")
  .starts_with("4: expected a share from -100 to 100")

fn s_complaint(line_number: Int, line: Str) -> Text { complaint(line_number, line, s_lines) }

const all_or_none = "either the floor and every layer have an S velocity, or none has"

expect complaint(1, "floor 4 2") == all_or_none
expect complaint(2, "layer 0 5.5 3") == all_or_none
expect s_complaint(1, "floor 4") == all_or_none
expect s_complaint(3, "layer 20 7") == all_or_none

expect s_complaint(3, "layer 20 7 {each("7", "7.5")}")
  == "3: a layer's S has to be slower than its P"

expect s_complaint(3, "layer 20 7 6.999999") == "nothing"
expect s_complaint(3, "layer 20 7 1.999999") == "for S, a layer is slower than the floor"
expect s_complaint(3, "layer 20 7 3 1") == "3: expected `layer TOP P` or `layer TOP P S`"

expect s_complaint(3, "layer 20 7 {each("0", "2.0000001", "x")}")
  .starts_with("3: expected a velocity")

expect s_complaint(1, "floor 4 {each("0.0009", "101")}").starts_with("1: expected a velocity")
expect s_complaint(1, "floor 1 2") == "nothing"
expect s_complaint(6, "s-range 0") == "6: expected a range above 0 km, but got 0"
expect s_complaint(6, "s-range") == "6: expected `s-range DISTANCE`"
expect s_complaint(10, "s-range 30") == "10: there's already a `s-range` line"
expect s_complaint(4, "station A 0 0 s-only").starts_with("4: expected `station NAME EAST NORTH`")
expect complaint(4, "s-range 30") == "`s-range` needs a study with S velocities"
expect complaint(4, "station A 0 0 p-only") == "nothing"

test "a damaged study is read or refused, and never panics" (position: u16, new_byte: u8?) {
  var bytes = copy each(
    lines.join("\n"),
    s_lines.join("\n"),
    lines.join("\n") + "\nlump 1 -2 3.5 4 -12.25",
  ).bytes
  index = Int(position) % bytes.size
  if new_byte is some(byte) { bytes[index] = byte } else { bytes.truncate(index) }
  study = parse(bytes.utf8_lossy()) catch e {
    expect not e.message.is_empty()
    return
  }

  expect study.grid.events().all(event => event.depth >= 0.0)
}
