import ./samples { sketch }

const white = rgb(255.0, 255.0, 255.0)
const black = rgb(0.0, 0.0, 0.0)

test "a PPM has its header, and then each row from the top" {
  var picture = Canvas(3, 2, black)
  picture.paste(Canvas(1, 1, rgb(1.0, 2.0, 3.0)), 2, 0)
  expect picture.ppm()
    == concat(["P6\n3 2\n255\n"]) + [0, 0, 0, 0, 0, 0, 1, 2, 3] + List.filled(9, u8(0))
}

test "a pixel that's half covered is half painted" {
  var picture = Canvas(5, 5, white)
  picture.line(vec2(0.0, 2.5), vec2(5.0, 2.5), 2.0, black)
  expect List.filled_by(5, y => picture.colour_at(2, y).red) == [255.0, 128.0, 0.0, 128.0, 255.0]
}

test "an arrow's head is at its tip" {
  var picture = Canvas(20, 8, white)
  picture.arrow(vec2(2.0, 4.0), vec2(18.0, 4.0), black)
  expect sketch(picture) == [
    ".........#..........",
    ".........###........",
    ".........#####......",
    ".################...",
    ".################...",
    ".........#####......",
    ".........###........",
    ".........#..........",
  ]
}

test "a shape may lie anywhere" (a: (i32, i32), b: (i32, i32)) {
  var picture = Canvas(8, 6, white)
  picture.arrow(vec2(F64(a.0), F64(a.1)), vec2(F64(b.0), F64(b.1)), black)
  expect picture.ppm().size == 11 + 8 * 6 * 3
}
