// Reads a study file, which gives the model, the stations, any lumps and the grid of true events.
import ./arrivals { Network, Station }
import ./geometry { Coordinate, Depth, Point, to_micrometre }
import ./model { Layer, Model, RockVelocity, Velocity }
import ./placed_lumps { LumpRadius, PlacedLump, Share }
import ./waves { ByWave }

pub data Grid { easts: List<F64>, norths: List<F64>, depths: List<F64> }
pub data Study { models: ByWave<Model>, network: Network, grid: Grid, lumps: List<PlacedLump> = [] }

// The shallowest come first, and at each depth they go row by row from the south-west corner.
pub fn Grid.events(self) -> List<Point> {
  // Every place on the grid is an event, in its turn, and there are no others.
  claim identical(
    result,
    @depths.flat_map(depth => @norths.flat_map(north => @easts.map(east => Point {
      east,
      north,
      depth,
    }))),
  )

  var events = List<Point>()
  for depth in @depths {
    for north in @norths {
      for east in @easts { events.push(Point { east, north, depth }) }
    }
  }

  events
}

// There's no line if the mistake is in the file as a whole.
pub data Mistake { line: Int? = none, message: Text }

fn mistake(message: Str) -> Mistake { Mistake { message } }

fn read_coordinate(word: Str) -> Coordinate {
  if word.to_float() is some(km) and Coordinate.of(km) is some(coordinate) { return coordinate }
  fail mistake("expected a position from -20000 to 20000 km, but got {word}")
}

// It's read to the micrometre, since a ray can't be aimed through a layer that's vanishingly thin.
fn read_depth(word: Str) -> Depth {
  if word.to_float() is some(km) and Depth.of(to_micrometre(km)) is some(depth) { return depth }
  fail mistake("expected a depth from 0 to 6371 km, but got {word}")
}

fn read_velocity(word: Str) -> RockVelocity {
  if Velocity.read(word) is some(number) and RockVelocity.of(number) is some(rock) { return rock }
  fail mistake("expected a velocity from 0.001 to 100 km/s, with up to 6 decimals, but got {word}")
}

fn read_s_layer(p_layer: Layer, word: Str) -> Layer {
  velocity = read_velocity(word)
  if velocity >= p_layer.velocity { fail mistake("a layer's S has to be slower than its P") }
  Layer { ..p_layer, velocity }
}

fn read_range(word: Str) -> F64 {
  if word.to_float() is some(km) and km > 0.0 and km.is_finite() { return km }
  fail mistake("expected a range above 0 km, but got {word}")
}

fn read_radius(word: Str) -> LumpRadius {
  if word.to_float() is some(km) and LumpRadius.of(km) is some(radius) { return radius }
  fail mistake("expected a radius from 0.001 to 40000 km, but got {word}")
}

fn read_share(word: Str) -> Share {
  if Share.read(word) is some(share) and -100 <= share <= 100 { return share }
  fail mistake("expected a share from -100 to 100, with up to 2 decimals, but got {word}")
}

fn read_axis(words: [Str], read: fn(Str) -> F64 fails Mistake) -> List<F64> {
  if words is [only] { return [read(only)] }
  [from_word, to_word, count_word] =
    words else fail mistake("expected one value, or else FROM TO COUNT")
  (from, to) = (read(from_word), read(to_word))
  if from >= to { fail mistake("FROM has to be less than TO") }
  if count_word.to_int() is some(count) and count >= 2 and Size.of(count) is some(size) {
    return List.filled_by(size, i => to_micrometre(from + (to - from) * F64(i) / F64(size - 1)))
  }

  fail mistake("expected a count of 2 or more, but got {count_word}")
}

// What the lines so far have said.
type Draft {
  layers: List<Layer> = [],
  s_layers: List<Layer> = [],
  stations: Map<Text, Station> = Map(),
  lumps: List<PlacedLump> = [],
  floor: RockVelocity? = none,
  s_floor: RockVelocity? = none,
  range: F64? = none,
  s_range: F64? = none,
  easts: List<F64>? = none,
  norths: List<F64>? = none,
  depths: List<F64>? = none,
}

fn set_once<T>(edit setting: T?, name: Str, take value: T) {
  if setting is not none { fail mistake("there's already a `{name}` line") }
  setting = value
}

fn Draft.add_line(edit self, words: [Str]) {
  match words {
    [] => {}
    ["layer", top, p] | ["layer", top, p, _] => {
      layer = Layer { top: read_depth(top), velocity: read_velocity(p) }
      @layers.push(layer)
      if words.get(3) is some(s) { @s_layers.push(read_s_layer(layer, s)) }
    }
    ["floor", p] | ["floor", p, _] => {
      set_once(edit @floor, "floor", read_velocity(p))
      if words.get(2) is some(s) { @s_floor = read_velocity(s) }
    }
    ["station", name, east, north] | ["station", name, east, north, "p-only"] => {
      if @stations.has(name) { fail mistake("there's already a station named {name}") }
      @stations[name] = Station {
        name,
        east: read_coordinate(east),
        north: read_coordinate(north),
        is_p_only: words.get(4) is not none,
      }
    }
    ["lump", east, north, depth, radius, share] => {
      centre = Point {
        east: read_coordinate(east),
        north: read_coordinate(north),
        depth: read_depth(depth),
      }

      // Adding 0 turns -0 into 0, so that lumps at the two are combined.
      @lumps.push(PlacedLump {
        centre: centre + 0.0,
        radius: read_radius(radius),
        share: read_share(share),
      })
    }
    ["range", km] => set_once(edit @range, "range", read_range(km))
    ["s-range", km] => set_once(edit @s_range, "s-range", read_range(km))
    ["grid", "east", ..] =>
      set_once(edit @easts, "grid east", read_axis(words[2..], word => read_coordinate(word)))
    ["grid", "north", ..] =>
      set_once(edit @norths, "grid north", read_axis(words[2..], word => read_coordinate(word)))
    ["grid", "depth", ..] =>
      set_once(edit @depths, "grid depth", read_axis(words[2..], word => read_depth(word)))
    [keyword, ..] => fail mistake("expected {usage_of(keyword)}")
  }
}

table usage_of(keyword: Str) -> Str {
  "layer"   => "`layer TOP P` or `layer TOP P S`"
  "floor"   => "`floor P` or `floor P S`"
  "station" => "`station NAME EAST NORTH`, and then `p-only` or nothing"
  "lump"    => "`lump EAST NORTH DEPTH RADIUS SHARE`"
  "range"   => "`range DISTANCE`"
  "s-range" => "`s-range DISTANCE`"
  "grid"    => "`grid east`, `grid north` or `grid depth`"
  else      => "layer, floor, station, lump, range, s-range or grid"
}

fn missing(name: Str) -> Mistake { mistake("there's no `{name}` line") }

fn Draft.s_model(self) -> Model? {
  if @s_floor is none and @s_layers.is_empty() {
    if @s_range is not none { fail mistake("`s-range` needs a study with S velocities") }
    return none
  }

  if @s_floor is some(floor) and @s_layers.size == @layers.size {
    return Model(@s_layers, floor) catch e { fail mistake("for S, {e.message}") }
  }

  fail mistake("either the floor and every layer have an S velocity, or none has")
}

fn Draft.finish(self) -> Study {
  floor = @floor else fail missing("floor")
  plain = Model(@layers, floor) catch e { fail mistake(e.message) }
  easts = @easts else fail missing("grid east")
  norths = @norths else fail missing("grid north")
  depths = @depths else fail missing("grid depth")
  Study {
    models: ByWave { p: plain, s: @s_model() },
    network: Network { stations: @stations.values(), range: @range, s_range: @s_range },
    grid: Grid { easts, norths, depths },
    lumps: @lumps,
  }
}

pub fn parse(text: Str) -> Study {
  var draft = Draft {}
  for index, line in text.trim_prefix("\u{feff}").lines() {
    (content, _comment) = line.cut('#')
    draft.add_line(content.words().list()) catch e { fail Mistake { ..e, line: index + 1 } }
  }

  draft.finish()
}
