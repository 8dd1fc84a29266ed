// Capital letters and digits for the map's labels, drawn in strokes as a pen plotter would.
import vectors { vec2 }
import ./canvas { Canvas, Colour, Spot }

// Each word is a stroke, and each pair of digits is a point on it: 0 to 4 across, and 0 to 6 up.
table strokes(letter: Char) -> Str {
  ' '  => ""
  'A'  => "002640 1232"
  'B'  => "00063645443303 3342413000"
  'C'  => "4536160501103041"
  'D'  => "00062644422000"
  'E'  => "46060040 0333"
  'F'  => "460600 0333"
  'G'  => "45361605011030414323"
  'H'  => "0006 4046 0343"
  'I'  => "1636 2620 1030"
  'J'  => "4641301001"
  'K'  => "0006 4602 2440"
  'L'  => "060040"
  'M'  => "0006234640"
  'N'  => "00064046"
  'O'  => "100105163645413010"
  'P'  => "00063645443303"
  'Q'  => "100105163645413010 2240"
  'R'  => "00063645443303 2340"
  'S'  => "453616050413334241301001"
  'T'  => "0646 2620"
  'U'  => "060110304146"
  'V'  => "062046"
  'W'  => "0610233046"
  'X'  => "0046 0640"
  'Y'  => "062346 2320"
  'Z'  => "06460040"
  '0'  => "100105163645413010"
  '1'  => "152620 1030"
  '2'  => "05163645440040"
  '3'  => "05163645443323 334241301001"
  '4'  => "30360242"
  '5'  => "460604344341301001"
  '6'  => "36160501103041433404"
  '7'  => "064610"
  '8'  => "13040516364544331302011030414233"
  '9'  => "10304145361605031242"
  '.'  => "2020"
  ','  => "222100"
  ':'  => "2121 2424"
  '-'  => "0343"
  '_'  => "0040"
  '+'  => "0343 2125"
  '/'  => "1036"
  '%'  => "0046 0515160605 3040413130"
  '('  => "36242230"
  ')'  => "16242210"
  else => "0006464000"  // A box stands for any other character.
}

// The distance from one letter to the next, as a share of their height.
const advance = 1.0

pub fn width_of(text: Str, height: F64) -> F64 { F64(text.char_count()) * advance * height }

// `start` is the left end of the baseline. Small letters are drawn as capitals.
pub fn write(edit picture: Canvas, text: Str, start: Spot, height: F64, colour: Colour) {
  for index, letter in text.upper_ascii().char_list() {
    corner = start + vec2(F64(index) * advance * height, 0.0)
    for stroke in strokes(letter).words() {
      points = stroke.bytes.chunks(2)
        .map(pair => corner + vec2(F64(pair[0] - '0'), -F64(pair[1] - '0')) * (height / 6.0))
      for i in 1..points.size { picture.line(points[i - 1], points[i], height / 7.0, colour) }
    }
  }
}
