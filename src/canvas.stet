// A picture in memory, drawn with smooth edges and saved as PPM. Pixel (0, 0) is at the top left,
// and its centre is at (0.5, 0.5). Whatever is drawn outside the picture is cut off.
import vectors { Vec2, vec2 }

pub type Spot = Vec2<F64>

// Each channel is from 0 to 255.
pub data Colour { red: F64, green: F64, blue: F64 }

pub Colour is vector

pub fn rgb(red: F64, green: F64, blue: F64) -> Colour { Colour { red, green, blue } }

pub fn Colour.mix(self, other: Colour, share: F64) -> Colour { self + (other - self) * share }

fn Colour.bytes(self) -> [u8; 3] { [channel(@red), channel(@green), channel(@blue)] }

fn channel(value: F64) -> u8 { u8(value.round().to_int_clamped(0, 255)) }

pub type Canvas { pub readonly width: Size, pub readonly height: Size, pixels: List<[u8; 3]> }

pub fn Canvas.new(width: Size, height: Size, background: Colour) -> Canvas {
  Canvas { width, height, pixels: List.filled(width * height, background.bytes()) }
}

pub fn Canvas.colour_at(self, x: Int, y: Int) -> Colour {
  require 0 <= x < @width, 0 <= y < @height

  pixel = @pixels[y * @width + x]
  rgb(F64(pixel[0]), F64(pixel[1]), F64(pixel[2]))
}

pub fn Canvas.set(edit self, x: Int, y: Int, colour: Colour) {
  require 0 <= x < @width, 0 <= y < @height

  @pixels[y * @width + x] = colour.bytes()
}

pub fn Canvas.paste(edit self, part: Canvas, left: Int, top: Int) {
  for y in 0..part.height {
    for x in 0..part.width { @set(left + x, top + y, part.colour_at(x, y)) }
  }
}

// Paints a shape that lies between two corners. `outside` is how far a spot is beyond its edge.
fn Canvas.paint(edit self, low: Spot, high: Spot, colour: Colour, outside: fn(Spot) -> F64) {
  for y in (low.y - 1.0).to_int_clamped(0, @height)..(high.y + 2.0).to_int_clamped(0, @height) {
    for x in (low.x - 1.0).to_int_clamped(0, @width)..(high.x + 2.0).to_int_clamped(0, @width) {
      cover = min(0.5 - outside(vec2(F64(x) + 0.5, F64(y) + 0.5)), 1.0)
      if cover > 0.0 { @set(x, y, @colour_at(x, y).mix(colour, cover)) }
    }
  }
}

fn distance_to_segment(spot: Spot, from: Spot, to: Spot) -> F64 {
  along = to - from
  length_squared = along.length_squared()
  share = if length_squared > 0.0 { (spot - from).dot(along) / length_squared } else { 0.0 }
  (spot - from.mix(to, share.clamp(0.0, 1.0))).length()
}

// The line has round ends, so one of no length is a dot.
pub fn Canvas.line(edit self, from: Spot, to: Spot, width: F64, colour: Colour) {
  radius = width / 2.0
  margin = vec2(radius, radius)
  @paint(
    from.min(to) - margin,
    from.max(to) + margin,
    colour,
    spot => distance_to_segment(spot, from, to) - radius,
  )
}

pub fn Canvas.dot(edit self, centre: Spot, width: F64, colour: Colour) {
  @line(centre, centre, width, colour)
}

pub fn Canvas.triangle(edit self, a: Spot, b: Spot, c: Spot, colour: Colour) {
  @paint(a.min(b).min(c), a.max(b).max(c), colour, spot => {
    edge = min(
      distance_to_segment(spot, a, b),
      min(distance_to_segment(spot, b, c), distance_to_segment(spot, c, a)),
    )
    sides = [(b - a).cross(spot - a), (c - b).cross(spot - b), (a - c).cross(spot - c)]
    if sides.all(side => side > 0.0) or sides.all(side => side < 0.0) { -edge } else { edge }
  })
}

const head_length = 9.0

// The point of the head is exactly at `tip`. A short arrow has a smaller head.
pub fn Canvas.arrow(edit self, tail: Spot, tip: Spot, colour: Colour) {
  direction = (tip - tail).normalize() else return
  head = min(head_length, 0.8 * (tip - tail).length())
  neck = tip - direction * head
  barb = direction.perpendicular() * (0.42 * head)
  @line(tail, neck, 2.0, colour)
  @triangle(tip, neck + barb, neck - barb, colour)
}

// Binary PPM (P6).
pub fn Canvas.ppm(self) -> List<u8> {
  var bytes = concat(["P6\n{@width} {@height}\n255\n"])
  for pixel in @pixels { bytes.extend(pixel) }
  bytes
}
