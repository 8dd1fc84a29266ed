import ./samples { at, half_space, layered, lump, lumpy, network_of, placed_only, relocated }
import ./study { Grid }
import ./waves { p_only }

expect [number(2.5), number(-0.0001), number(20_000.0), number(0.1 + 0.2)]
  == ["2.5", "0", "20000", "0.3"]

expect ticks(-67.0, 134.0) == [-60.0, -40.0, -20.0, 0.0, 20.0, 40.0, 60.0]

test "there's a cell for every plot, and room for the key" {
  plots = each(1..40)
  layout = Layout(plots)
  expect (layout.rows - 1) * layout.columns < plots <= layout.rows * layout.columns
  expect layout.columns * layout.cell_width() >= cell_left + 2 * bar_width + 80
}

test "each depth's events are in their own plot" {
  depths: List<F64> = [5.0, 10.0, 15.0, 20.0]
  study = Study {
    models: p_only(half_space()),
    network: network_of([(-10.0, -10.0), (10.0, 10.0)]),
    grid: Grid { easts: [0.0], norths: [0.0], depths },
  }

  errors = [-2.0, -1.0, 1.0, 2.0]
  events =
    List.filled_by(4, i => relocated(at(0.0, 0.0, depths[i]), at(4.0, 0.0, depths[i] + errors[i])))
  picture = draw(study, p_only(lumpy(half_space(), 0)), events, 1.0)
  for i, (x, y) in [(392, 458), (1128, 458), (392, 1186), (1128, 1186)] {
    expect picture.colour_at(x + 50, y).red.is_near(plot.depth_colour(errors[i] / 2.0).red, 0.5)
  }
}

// One plot, whose corner is at (72, 138) and whose side is 840. It shows from -6 to 106 km east and
// from -86 to 26 km north, at 7.5 pixels to the kilometre. Its one event is 1.5 km too deep.
fn lopsided_map(crusts: ByWave<Crust> = p_only(lumpy(half_space(), 0))) -> Canvas {
  study = Study {
    models: crusts.map(crust => crust.model),
    network: network_of([(0.0, -80.0), (100.0, 20.0)]),
    grid: Grid { easts: [40.0], norths: [-20.0], depths: [7.0] },
    lumps: crusts.p.lumps.placed.list,
  }

  draw(study, crusts, [relocated(at(40.0, -20.0, 7.0), at(60.0, -20.0, 8.5))], 1.0)
}

// Whether every pixel that this label would fill is dark in the picture.
fn has_label(picture: Canvas, text: Str, anchor: Spot, align: Align, height: F64 = 10.0) -> Bool {
  var alone = Canvas(picture.width, picture.height, paper)
  label(edit alone, text, anchor, align, height)
  var inked = 0
  for y in anchor.y.to_int_clamped() - 8..anchor.y.to_int_clamped() + 8 {
    for x in 0..picture.width {
      if alone.colour_at(x, y).red >= 128.0 { continue }
      if picture.colour_at(x, y).red >= 128.0 { return false }
      inked += 1
    }
  }

  inked > 0
}

test "an arrow's ends can be read off the axes, and its true depth off the title" {
  picture = lopsided_map()
  for x in [417, 555] { expect picture.colour_at(x, 483).red.is_near(198.0, 0.5) }
  expect has_label(picture, "40", vec2(417.0, 994.0), :centre)
  expect has_label(picture, "60", vec2(567.0, 994.0), :centre)
  expect has_label(picture, "-20", vec2(65.0, 483.0), :right)
  expect has_label(picture, "true depth 7 km", vec2(492.0, 122.0), :centre, 12.0)
}

test "the key gives blue as too shallow and red as too deep, at the arrows' scale" {
  picture = lopsided_map()
  expect picture.colour_at(73, 1105).blue > 250.0 and picture.colour_at(450, 1105).red > 235.0
  expect has_label(picture, "2+ km shallow", vec2(72.0, 1126.0), :left)
  expect has_label(picture, "2+ km deep", vec2(455.0, 1126.0), :right)
}

fn is_blank(picture: Canvas, x: Int, top: Int, bottom: Int) -> Bool {
  for y in top..bottom {
    if picture.colour_at(x, y) != paper { return false }
  }

  true
}

test "with S, the heading gives both strengths, and the key explains the triangles and the shading" {
  picture = lopsided_map(ByWave { p: lumpy(half_space(), 4), s: lumpy(layered([(0.0, 3)]), 7.5) })
  heading = "P strength 4%, S strength 7.5%, lump size 30 km, seed 1"
  expect has_label(picture, heading, vec2(18.0, 62.0), :left)
  expect has_label(picture, "station that picks only P", vec2(96.0, 1065.0), :left)
  expect picture.colour_at(80, 1066) == paper and picture.colour_at(80, 1070).red < 128.0
  expect has_label(picture, "shading: P lumps at the true depth", vec2(532.0, 1084.0), :left)
  expect has_label(picture, "4% slow", vec2(532.0, 1126.0), :left)
}

// The lump is as slow as can be, at pixel (267, 333). S's floor cuts it off at 10%, and P's
// doesn't.
test "the map shades the lumps if any wave meets them, and the key names the wave that it shades" {
  (p_percent, s_percent) = (each(0, 4, 40), each(0, 7, 20))
  placed = [lump(at(20.0, 0.0, 7.0), 30.0, -100)]
  p = placed_only(half_space(), crust.Percent(p_percent), placed)
  s = placed_only(layered([(0.0, 3)], floor: 2.7), crust.Percent(s_percent), placed)
  crusts = each(p_only(p), ByWave { p, s })
  (name, percent, share) = if not crusts.has_s() {
    ("lumps", p_percent, min(F64(p_percent), 1.0))
  } else if p_percent > 0 or s_percent == 0 {
    ("P lumps", p_percent, min(F64(p_percent), 1.0))
  } else {
    ("S lumps", s_percent, min(10.0 / F64(s_percent), 1.0))
  }

  picture = lopsided_map(crusts)
  expect picture.colour_at(267, 333).blue.is_near(plot.lump_colour(-share).blue, 0.51)
  expect has_label(picture, "shading: {name} at the true depth", vec2(532.0, 1084.0), :left)
  expect has_label(picture, "{percent}% slow", vec2(532.0, 1126.0), :left)
  expect has_label(picture, "{percent}% fast", vec2(915.0, 1126.0), :right)
}

test "with no S, the heading and the key say nothing of it" {
  picture = lopsided_map()
  expect has_label(picture, "strength 0%, lump size 30 km, seed 1", vec2(18.0, 62.0), :left)
  for x in 378..picture.width { expect is_blank(picture, x, 52, 72) }
  expect has_label(picture, "shading: lumps at the true depth", vec2(532.0, 1084.0), :left)
  for x in 0..picture.width { expect is_blank(picture, x, 1058, 1075) }
}

test "with no random lumps, the heading gives no seed or lump size" {
  lumps = crust.Lumps { strength: 8, random: none }
  picture = lopsided_map(p_only(Crust { model: half_space(), lumps }))
  expect has_label(picture, "strength 8%", vec2(18.0, 62.0), :left)
  for x in 128..picture.width { expect is_blank(picture, x, 52, 72) }
}

test "the heading counts the placed lumps" {
  one = lump(at(0.0, 0.0, 7.0), 10.0, 50)
  (crust, heading) = each(
    (placed_only(half_space(), 8, [one]), "strength 8%, 1 placed lump"),
    (
      samples.with_placed(lumpy(half_space(), 8), [one, one]),
      "strength 8%, lump size 30 km, seed 1, 2 placed lumps",
    ),
  )
  picture = lopsided_map(p_only(crust))
  expect has_label(picture, heading, vec2(18.0, 62.0), :left)
  for x in 18 + 10 * heading.size..picture.width { expect is_blank(picture, x, 52, 72) }
}

test "the longest heading fits the narrowest map" {
  lumps = samples.random_lumps(99.99, 39_999.999, u64.max_value())
  longest = Crust { model: half_space(), lumps }
  var picture = Canvas(Layout(1).cell_width(), heading_height, paper)
  draw_heading(edit picture, ByWave { p: longest, s: longest }, each(0, 1, 1_000_000), [])
  for x in picture.width - 18..picture.width { expect is_blank(picture, x, 0, picture.height) }
}

test "a small study far from the origin keeps the whole of its labels" {
  study = Study {
    models: p_only(half_space()),
    network: network_of([(0.0, -1200.5), (1.0, -1199.5)]),
    grid: Grid { easts: [0.5], norths: [-1200.0], depths: [1.0] },
  }

  truth = at(0.5, -1200.0, 1.0)
  picture = draw(study, p_only(lumpy(half_space(), 0)), [relocated(truth, truth)], 1.0)
  expect is_blank(picture, 0, 0, picture.height)
}

type Zoom = Int where 0 <= it <= 50

test "in any view, the axes' labels stay in their cell and apart from each other" (
  west: i16,
  south: i16,
  zoom: Zoom,
) {
  // These are the smallest plots, and the view is from 0.112 km to 8,000 km wide.
  layout = Layout(3)
  scales = Scales {
    west: 0.61 * F64(west),
    south: 0.61 * F64(south),
    span: 0.112 * 1.25.powi(zoom),
    side: layout.side,
    full_colour: 1.0,
    exaggeration: 1.0,
  }

  // The cell has 20 spare pixels on each side.
  var picture = Canvas(layout.cell_width() + 40, layout.cell_height(), paper)
  draw_axes(edit picture, scales, vec2(F64(20 + cell_left), F64(cell_top)))
  for x in 0..20 {
    expect is_blank(picture, x, 0, picture.height)
    expect is_blank(picture, picture.width - 1 - x, 0, picture.height)
  }

  feet = ticks(scales.west, scales.span).map(east => scales.spot(east, scales.south).x)
  row = cell_top + layout.side + 16
  for i in 1..feet.size {
    between = 20 + cell_left + ((feet[i - 1] + feet[i]) / 2.0).to_int_clamped()
    for x in between - 3..between + 3 { expect is_blank(picture, x, row - 6, row + 6) }
  }
}
