// The saved map, and the summary that it repeats.
import server/scenarios
import /src/main { Outputs, Pixel, outputs_of, with_tool }
import ./studies { small_network, small_study }

test "the same inputs and seed give the same map" with scenarios {
  with_tool(() => {
    first = outputs_of(small_study, "--strength 5 --seed 2").map
    expect first.starts_with("P6\n936 1164\n255\n") and first.size == 16 + 936 * 1164 * 3
    expect outputs_of(small_study, "--strength 5 --seed 3").map != first
    expect outputs_of(small_study, "--strength 5 --seed 2 --exaggerate 4").map != first
    expect outputs_of(small_study, "--strength 5 --seed 2").map == first
  })
}

// The stations fix the view, at 112 km across with the origin in its middle.
const square_study = """
  floor 4
  layer 0 5
  station A -50 -50
  station B 50 -50
  station C 50 50
  station D -50 50
  station E 0 5
  station F -10 -40
  grid east -25 25 2
  grid north -20 25 2
  grid depth 12 25 2
  """

// The pixel at a place, in one of that study's two plots.
fn pixel_in_square(outputs: Outputs, plot_index: Int, east: F64, north: F64) -> Pixel {
  x = 72 + 736 * plot_index + ((56.0 + east) / 112.0 * 640.0).to_int_clamped()
  y = 138 + ((56.0 - north) / 112.0 * 640.0).to_int_clamped()
  outputs.pixel(x, y)
}

test "each row of the table is an arrow on the saved map" with scenarios {
  with_tool(() => {
    outputs = outputs_of(square_study, "--strength 6 --seed {each(1, 2)} --exaggerate 8")
    expect outputs.map.starts_with("P6\n1472 964\n255\n") and outputs.rows().size == 8
    for index, row in outputs.rows() {
      [_, east, north, _, _, east_error, north_error, depth_error, ..] =
        row.split(',').filter_map(cell => cell.to_float()) else panic("every event is relocated")
      for share in [0.0, 0.4, 0.8, 1.3] {
        Pixel { red, blue, .. } = pixel_in_square(
          outputs,
          index / 4,
          east + share * 8.0 * east_error,
          north + share * 8.0 * north_error,
        )

        // An arrow always has little red or little blue, and the shading has plenty of both.
        expect (min(red, blue) < 120) == (share < 1.0)
        if share < 1.0 { expect (red > blue) == (depth_error > 0.0) }
      }
    }
  })
}

const mine_study = """
  floor 2 1
  layer 0 5.8 3.4
  station A 0 0
  station B 1 0.16
  station C 0.32 0.96
  station D -0.88 0.64
  station E 0.4 -0.96
  grid east 0.32
  grid north -0.1
  grid depth 0.6
  lump 0.5 0 0.3 0.7 -100
  """

test "a mine's errors are summed up in metres, and coloured to suit its size" with scenarios {
  with_tool(() => {
    outputs = outputs_of(mine_study, "--strength 8 --placed-only")
    expect outputs.listing()
      == "1,A,P,123 1,B,P,172 1,E,P,185 1,A,S,210 1,C,P,216 "
        + "1,D,P,267 1,B,S,293 1,E,S,315 1,C,S,368 1,D,S,455"
    expect outputs.rows() == ["1,0.320,-0.100,0.600,10,5,relocated,-0.023,-0.013,0.033,0.026,2,1"]
    expect outputs.summary == "1 of 1 event relocated, median error 26 m across and 33 m in depth\n"

    // The event is two thirds of the way from grey to red, on a scale of 50 m.
    expect 180 <= outputs.pixel(593, 597).red <= 185
  })
}

test "when only S is perturbed, the map shows its lumps" with scenarios {
  with_tool(() => {
    text = small_network
      .replace("floor 4\nlayer 0 6", "floor 4 2\nlayer 0 6 3.5")
      .replace("grid depth 5", "grid east 7\ngrid north -5\ngrid depth 12\nlump 8 -4 8 10 -100")
    outputs = outputs_of(text, "--strength 0 --s-strength 13 --placed-only")
    expect outputs.listing()
      == "1,F,P,2167 1,B,P,2291 1,A,P,2461 1,E,P,3091 "
        + "1,C,P,3145 1,D,P,3689 1,F,S,3992 1,B,S,4296 1,A,S,4494 1,E,S,5491 1,C,S,5663 1,D,S,6529"
    expect outputs.rows()
      == ["1,7.000,-5.000,12.000,12,6,relocated,0.377,-0.636,2.426,0.739,-353,32"]

    // This is 4 km under the lump's centre, where it has 0.84 squared of its share.
    expect outputs.pixel(783, 724) == Pixel { red: 241, green: 215, blue: 165 }
  })
}
