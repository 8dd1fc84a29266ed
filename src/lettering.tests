import ./canvas { rgb }
import ./samples { sketch }

test "every stroke is two or more points on the grid" {
  for stroke in strokes(Char(u8(each(32..127)))).words() {
    expect stroke.size >= 4 and stroke.size % 2 == 0
    expect stroke.bytes.chunks(2).all(pair => pair[0] is '0'..='4' and pair[1] is '0'..='6')
  }
}

test "letters are upright, run left to right, and are boxes if they're unknown" {
  var picture = Canvas(17, 7, rgb(255.0, 255.0, 255.0))
  write(edit picture, "Ltø", vec2(0.5, 6.5), 6.0, rgb(0.0, 0.0, 0.0))
  expect sketch(picture) == [
    "#.....#####.#####",
    "#.......#...#...#",
    "#.......#...#...#",
    "#.......#...#...#",
    "#.......#...#...#",
    "#.......#...#...#",
    "#####...#...#####",
  ]
}
