import ./samples { at, half_space, lumpy, network_of, relocated }
import ./study { Grid }

expect [number(2.5), number(-0.0001), number(20_000.0), number(0.1 + 0.2)]
  == ["2.5", "0", "20000", "0.3"]

expect ticks(-67.0, 134.0) == [-60.0, -40.0, -20.0, 0.0, 20.0, 40.0, 60.0]

test "there's a cell for every plot, and room for the key" {
  plots = each(1..40)
  layout = Layout(plots)
  expect (layout.rows - 1) * layout.columns < plots <= layout.rows * layout.columns
  expect layout.columns * layout.cell_width() >= cell_left + 2 * bar_width + 80
}

test "each depth's events are in their own plot" {
  depths: List<F64> = [5.0, 10.0, 15.0, 20.0]
  study = Study {
    model: half_space(),
    network: network_of([(-10.0, -10.0), (10.0, 10.0)]),
    grid: Grid { easts: [0.0], norths: [0.0], depths },
  }

  errors = [-2.0, -1.0, 1.0, 2.0]
  events =
    List.filled_by(4, i => relocated(at(0.0, 0.0, depths[i]), at(4.0, 0.0, depths[i] + errors[i])))
  picture = draw(study, lumpy(half_space(), 0), events, 1.0)
  for i, (x, y) in [(392, 458), (1128, 458), (392, 1186), (1128, 1186)] {
    expect picture.colour_at(x + 50, y).red.is_near(plot.depth_colour(errors[i] / 2.0).red, 0.5)
  }
}
