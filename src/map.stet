// The whole map: a heading, a plot for each true depth, and a key.
import vectors { vec2 }
import ./canvas { Canvas, Colour, Spot, rgb }
import ./crust { Crust }
import ./experiment { Event }
import ./lettering
import ./plot { Exaggeration, Scales, ink }
import ./study { Study }
import ./tables
import ./waves { ByWave }

// These are in pixels. A plot's cell has room for its title above, and its axes left and below.
const heading_height = 104
const key_height = 132
const cell_left = 72
const cell_right = 24
const cell_top = 34
const cell_bottom = 54
const text_height = 10.0

const paper = rgb(255.0, 255.0, 255.0)

type Layout { columns: Int, rows: Int, side: Size }

// The plots go in a block that's about square, and shrink as there are more of them.
fn Layout.new(plots: Size) -> Layout {
  require plots > 0

  columns = if plots <= 3 { plots } else { (plots - 1).isqrt() + 1 }
  side: Size = if columns == 1 { 840 } else if columns == 2 { 640 } else { 480 }
  Layout { columns, rows: plots.ceil_div(columns), side }
}

fn Layout.cell_width(self) -> Int { cell_left + @side + cell_right }
fn Layout.cell_height(self) -> Int { cell_top + @side + cell_bottom }
fn Layout.key_top(self) -> Int { heading_height + @rows * @cell_height() }

// The top left pixel of a plot.
fn Layout.corner(self, index: Int) -> (Int, Int) {
  (
    index % @columns * @cell_width() + cell_left,
    heading_height + index / @columns * @cell_height() + cell_top,
  )
}

// With up to three decimals, and no trailing zeros.
fn number(value: F64) -> Text { (value.round_to(3) + 0.0).without_exponent() }

table Align | share_to_left: F64 {
  left      | 0.0
  centre    | 0.5
  right     | 1.0
}

// `anchor` is level with the middle of the letters.
fn label(
  edit picture: Canvas,
  text: Str,
  anchor: Spot,
  align: Align = :left,
  height: F64 = text_height,
) {
  shift = vec2(-align.share_to_left * lettering.width_of(text, height), height / 2.0)
  lettering.write(edit picture, text, anchor + shift, height, ink)
}

fn outline(edit picture: Canvas, corner: Spot, size: Spot) {
  (low, high) = (corner - 0.5, corner + size + 0.5)
  corners = [low, vec2(high.x, low.y), high, vec2(low.x, high.y)]
  for i in 0..4 { picture.line(corners[i], corners[(i + 1) % 4], 1.0, ink) }
}

// Up to eight round numbers from `start` to `start + span`.
fn ticks(start: F64, span: F64) -> List<F64> {
  step = plot.round_number(span / 7.9)
  first = (start / step).ceil()
  List.filled_by(8, i => (first + F64(i)) * step).filter(tick => tick <= start + span)
}

// An axis's labels shrink together if the longest would be wider than `room`.
fn label_height(values: [F64], room: Int) -> F64 {
  widest = values.map(value => lettering.width_of(number(value), text_height)).max()
    else panic("an axis has ticks")
  text_height * min(F64(room) / widest, 1.0)
}

fn draw_axes(edit picture: Canvas, scales: Scales, corner: Spot) {
  side = F64(scales.side)
  outline(edit picture, corner, vec2(side, side))
  (easts, norths) = (ticks(scales.west, scales.span), ticks(scales.south, scales.span))
  east_height = label_height(easts, 2 * cell_right)
  north_height = label_height(norths, cell_left - 9)
  for east in easts {
    foot = corner + scales.spot(east, scales.south)
    picture.line(foot, foot + vec2(0.0, 5.0), 1.0, ink)
    label(edit picture, number(east), foot + vec2(0.0, 16.0), :centre, east_height)
  }

  for north in norths {
    foot = corner + scales.spot(scales.west, north)
    picture.line(foot, foot - vec2(5.0, 0.0), 1.0, ink)
    label(edit picture, number(north), foot - vec2(7.0, 0.0), :right, north_height)
  }

  label(edit picture, "km east", corner + vec2(side / 2.0, side + 36.0), :centre)
  label(edit picture, "km north", corner + vec2(-54.0, -14.0))
}

fn strength_of(crust: Crust) -> Text { "{number(F64(crust.lumps.strength))}%" }

fn draw_heading(edit picture: Canvas, crusts: ByWave<Crust>, placed_count: Int, events: [Event]) {
  var settings = if crusts.s is some(s) {
    "P strength {strength_of(crusts.p)}, S strength {strength_of(s)}"
  } else {
    "strength {strength_of(crusts.p)}"
  }

  if crusts.p.lumps.random is some(random) {
    settings.add(", lump size {number(random.size)} km, seed {random.seed}")
  }

  if placed_count > 0 { settings.add(", {placed_count.with_noun("placed lump")}") }

  // The longest settings have to shrink to fit.
  fit = min(F64(picture.width - 36) / lettering.width_of(settings, text_height), 1.0)
  label(edit picture, "Mislocation by hidden lumps", vec2(18.0, 30.0), height: 18.0)
  label(edit picture, settings, vec2(18.0, 62.0), height: text_height * fit)
  label(edit picture, tables.summary(events), vec2(18.0, 82.0))
}

const bar_width = 380
const bar_height = 14

// `colour_of` takes a share from -1 to 1, and `marks` are the words under those two ends.
fn draw_bar(
  edit picture: Canvas,
  left: Int,
  top: Int,
  title: Str,
  marks: (Text, Text),
  colour_of: fn(F64) -> Colour,
) {
  for x in 0..bar_width {
    colour = colour_of(2.0 * F64(x) / F64(bar_width - 1) - 1.0)
    for y in 0..bar_height { picture.set(left + x, top + y, colour) }
  }

  (corner, size) = (vec2(F64(left), F64(top)), vec2(F64(bar_width), F64(bar_height)))
  outline(edit picture, corner, size)
  label(edit picture, title, corner + vec2(0.0, -14.0))
  label(edit picture, marks.0, corner + vec2(0.0, size.y + 14.0))
  label(edit picture, "0", corner + vec2(size.x / 2.0, size.y + 14.0), :centre)
  label(edit picture, marks.1, corner + size + vec2(3.0, 14.0), :right)
}

fn draw_key(edit picture: Canvas, scales: Scales, crusts: ByWave<Crust>, top: Int) {
  row = vec2(F64(cell_left), F64(top) + 16.0)
  plot.mark_station(edit picture, row + vec2(8.0, 1.0), is_hollow: false)
  label(edit picture, "station", row + vec2(24.0, 0.0))
  if crusts.has_s() {
    plot.mark_station(edit picture, row + vec2(8.0, 18.0), is_hollow: true)
    label(edit picture, "station that picks only P", row + vec2(24.0, 17.0))
  }

  plot.mark_failure(edit picture, row + vec2(140.0, 0.0))
  label(edit picture, "not relocated", row + vec2(154.0, 0.0))
  plot.mark_mislocation(
    edit picture,
    row + vec2(324.0, 0.0),
    row + vec2(354.0, 0.0),
    plot.depth_colour(0.0),
  )
  length = if scales.exaggeration == 1.0 {
    "to scale"
  } else {
    "{scales.exaggeration} times as long"
  }

  label(edit picture, "true to computed, {length}", row + vec2(366.0, 0.0))

  km = number(scales.full_colour)
  depth_marks = ("{km}+ km shallow", "{km}+ km deep")
  draw_bar(
    edit picture,
    cell_left,
    top + 66,
    "arrows: depth error",
    depth_marks,
    share => plot.depth_colour(share),
  )

  wave = plot.shaded_wave(crusts)
  percent = strength_of(crusts.of(wave))
  lump_marks = ("{percent} slow", "{percent} fast")
  shaded = if crusts.has_s() { "{wave.phase} lumps" } else { "lumps" }
  draw_bar(
    edit picture,
    cell_left + bar_width + 80,
    top + 66,
    "shading: {shaded} at the true depth",
    lump_marks,
    share => plot.lump_colour(share),
  )
}

pub fn draw(
  study: Study,
  crusts: ByWave<Crust>,
  events: [Event],
  exaggeration: Exaggeration,
) -> Canvas uses nothing {
  stations = study.network.stations
  layout = Layout(study.grid.depths.size)
  scales = Scales(stations, events, layout.side, exaggeration)
  var picture = Canvas(layout.columns * layout.cell_width(), layout.key_top() + key_height, paper)
  draw_heading(edit picture, crusts, study.lumps.size, events)
  for index, depth in study.grid.depths {
    (left, top) = layout.corner(index)
    corner = vec2(F64(left), F64(top))
    picture.paste(plot.draw(scales, crusts, stations, events, depth), left, top)
    draw_axes(edit picture, scales, corner)
    title = "true depth {number(depth)} km"
    label(edit picture, title, corner + vec2(F64(layout.side) / 2.0, -16.0), :centre, 12.0)
  }

  draw_key(edit picture, scales, crusts, layout.key_top())
  picture
}
