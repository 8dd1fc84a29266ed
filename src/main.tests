// These tests run the real main on a simulated machine.
import server/scenarios {
  CommandResult, read_file, read_file_bytes, run_command, start_command, write_file,
}
import ./samples { random_lumps }
import ./waves

// The first event is 12 km under A, and the second is out of range of all but B.
const small_study = """
  floor 4
  layer 0 5
  station E 0 -35
  station A 0 0
  station B 16 0
  station C -9 0
  station D 0 5
  range 40
  grid east 0 55 2
  grid north 0
  grid depth 12
  """

fn with_tool(scene: fn()) {
  scenarios.run(main, autostart: false, files: [("study", small_study)], scene)
}

fn run_mapping(arguments: Str) -> CommandResult { run_command("{arguments} --map map.ppm") }

// All that a run prints and saves.
data Outputs { table: Text, summary: Text, picks: Text, map: List<u8> }

// Runs a study, and expects that to succeed.
fn outputs_of(text: Str, options: Str) -> Outputs {
  write_file("s", text)
  result = run_mapping("s --picks picks.csv {options}")
  expect result.exit_code == 0
  Outputs {
    table: result.stdout,
    summary: result.stderr,
    picks: read_file("picks.csv") else panic("the picks were saved"),
    map: read_file_bytes("map.ppm") else panic("the map was saved"),
  }
}

// The table less its heading.
fn Outputs.rows(self) -> List<Text> { @table.lines()[1..].map(row => Text(row)) }

// The picks less their heading, on one line.
fn Outputs.listing(self) -> Text { @picks.lines()[1..].join(" ") }

data Pixel { red: u8, green: u8, blue: u8 }

fn Outputs.pixel(self, x: Int, y: Int) -> Pixel {
  [width, height] =
    [1, 2].filter_map(i => @map.words().get(i)?.to_int()) else panic("a PPM begins with its size")
  start = "P6\n{width} {height}\n255\n".size + 3 * (width * y + x)
  Pixel { red: @map[start], green: @map[start + 1], blue: @map[start + 2] }
}

fn refusal(exit_code: Int, message: Str) -> CommandResult {
  CommandResult { exit_code, stderr: "mislocate: {message}\n" }
}

test "with no lumps, the picks are the plain model's and there's no error" with scenarios {
  with_tool(() => {
    outputs = outputs_of(small_study, "--strength 0")
    expect outputs.rows() == [
      "1,0.000,0.000,12.000,5,relocated,0.000,0.000,0.000,0.000,0,0",
      "2,55.000,0.000,12.000,1,too few stations,,,,,,",
    ]
    expect outputs.summary == "1 of 2 events relocated, median error 0 m across and 0 m in depth\n"
    expect outputs.picks
      == "event,station,arrival_ms\n1,A,2400\n1,D,2600\n1,C,3000\n1,B,4000\n1,E,7400\n2,B,8161\n"
  })
}

type Km = Int where -30 <= it <= 30
type Range = Int where 20 <= it <= 80

// One wave's picks of an event in a half-space, as each one's time and station. Rays there are
// straight.
fn straight_picks(
  stations: [(Km, Km)],
  range: Int,
  event: (Int, Int, Int),
  ms_per_km: F64,
) -> List<(Int, Int)> {
  (east, north, depth) = event
  var picks = List<(Int, Int)>()
  for index, (x, y) in stations {
    across_squared = (x - east).pow(2) + (y - north).pow(2)
    if across_squared > range * range { continue }
    ms = ms_per_km * F64(across_squared + depth * depth).sqrt()
    picks.push((ms.round().to_int() else panic("it's finite"), index))
  }

  picks.sorted()
}

test "every event of a drawn study has its row, and is listed with its own picks" (
  stations: [(Km, Km); 6],
  range: Range,
) with scenarios {
  with_tool(() => {
    var text = "floor 4\nlayer 0 5\nrange {range}\n"
    text.add("grid east -20 20 3\ngrid north -5 15 2\ngrid depth 0 9 2\n")
    for index, (east, north) in stations { text.add("station S{index} {east} {north}\n") }
    outputs = outputs_of(text, "--strength 0")
    expect outputs.rows().size == 12

    var listing = "event,station,arrival_ms\n"
    for index, row in outputs.rows() {
      (east, north, depth) = ([-20, 0, 20][index % 3], [-5, 15][index / 3 % 2], [0, 9][index / 6])
      picks = straight_picks(stations, range, (east, north, depth), ms_per_km: 200.0)
      for (ms, station) in picks { listing.add("{index + 1},S{station},{ms}\n") }
      expect row.starts_with("{index + 1},{east}.000,{north}.000,{depth}.000,{picks.size},")
      expect row.contains("too few stations") == (picks.size < 4)
    }

    expect outputs.picks == listing
  })
}

test "the strength, the seed and the lumps' size each change the errors" with scenarios {
  with_tool(() => {
    first = run_mapping("study --strength 5 --seed 2")
    expect first.exit_code == 0 and run_mapping("study --strength 5 --seed 2") == first
    for options in [
      "--strength 2.5 --seed 2",
      "--strength 5 --seed 3",
      "--strength 5 --seed 2 --lump-size 9",
    ] {
      other = run_mapping("study {options}")
      expect other.exit_code == 0 and other.stdout != first.stdout
    }
  })
}

test "the same inputs and seed give the same map" with scenarios {
  with_tool(() => {
    first = outputs_of(small_study, "--strength 5 --seed 2").map
    expect first.starts_with("P6\n936 1164\n255\n") and first.size == 16 + 936 * 1164 * 3
    expect outputs_of(small_study, "--strength 5 --seed 3").map != first
    expect outputs_of(small_study, "--strength 5 --seed 2 --exaggerate 4").map != first
    expect outputs_of(small_study, "--strength 5 --seed 2").map == first
  })
}

test "the options are used as given, and have the defaults that README.md says" with scenarios {
  with_tool(() => {
    (options, lumps, exaggeration) = each(
      ("--strength 5", random_lumps(5, 40.0, 1), 1.0),
      (
        "--strength 7.25 --lump-size 13 --seed 9 --exaggerate 2.5",
        random_lumps(7.25, 13.0, 9),
        2.5,
      ),
    )
    given = study.parse(small_study)
    crusts = waves.p_only(Crust { model: given.models.p, lumps })
    events = experiment.run(crusts, given.network, given.grid.events())
    expect run_mapping("study {options}").stdout == tables.errors(events, has_s: false)
    expect read_file_bytes("map.ppm") == map.draw(given, crusts, events, exaggeration).ppm()
  })
}

// The stations fix the view, at 112 km across with the origin in its middle.
const square_study = """
  floor 4
  layer 0 5
  station A -50 -50
  station B 50 -50
  station C 50 50
  station D -50 50
  station E 0 5
  station F -10 -40
  grid east -25 25 2
  grid north -20 25 2
  grid depth 12 25 2
  """

// The pixel at a place, in one of that study's two plots.
fn pixel_in_square(outputs: Outputs, plot_index: Int, east: F64, north: F64) -> Pixel {
  x = 72 + 736 * plot_index + ((56.0 + east) / 112.0 * 640.0).to_int_clamped()
  y = 138 + ((56.0 - north) / 112.0 * 640.0).to_int_clamped()
  outputs.pixel(x, y)
}

test "each row of the table is an arrow on the saved map" with scenarios {
  with_tool(() => {
    outputs = outputs_of(square_study, "--strength 6 --seed {each(1, 2)} --exaggerate 8")
    expect outputs.map.starts_with("P6\n1472 964\n255\n") and outputs.rows().size == 8
    for index, row in outputs.rows() {
      [_, east, north, _, _, east_error, north_error, depth_error, ..] =
        row.split(',').filter_map(cell => cell.to_float()) else panic("every event is relocated")
      for share in [0.0, 0.4, 0.8, 1.3] {
        Pixel { red, blue, .. } = pixel_in_square(
          outputs,
          index / 4,
          east + share * 8.0 * east_error,
          north + share * 8.0 * north_error,
        )

        // An arrow always has little red or little blue, and the shading has plenty of both.
        expect (min(red, blue) < 120) == (share < 1.0)
        if share < 1.0 { expect (red > blue) == (depth_error > 0.0) }
      }
    }
  })
}

test "the picks never replace the map" with scenarios {
  with_tool(() => {
    // The map doesn't exist at the start of the first run, and does at the start of the second.
    for _ in 0..2 {
      expect run_mapping("study --strength 5 --picks ./map.ppm")
        == refusal(2, "./map.ppm would overwrite map.ppm")
      expect read_file_bytes("map.ppm") is some(bytes) and bytes.starts_with("P6")
    }
  })
}

test "a bad study is refused, with its line" with scenarios {
  with_tool(() => {
    write_file("typo", "floor 4\nlayer 0\n")
    write_file("empty", "")
    expect run_mapping("typo --strength 5")
      == refusal(2, "typo:2: expected `layer TOP P` or `layer TOP P S`")
    expect run_mapping("empty --strength 5") == refusal(2, "empty: there's no `floor` line")
    expect run_mapping("gone --strength 5") == refusal(2, "gone: no such file or folder")
  })
}

test "an option that's out of range is refused" with scenarios {
  with_tool(() => {
    for options in [
      "--strength -1",
      "--strength 5 --exaggerate 0",
      "--strength 100.01",
      "--strength 5 --lump-size 0",
      "--strength 5 --lump-size NaN",
    ] {
      result = run_mapping("study {options}")
      expect result.exit_code == 2 and result.stdout == ""
    }
  })
}

test "an output never replaces the study, and one that can't be saved is reported" with scenarios {
  with_tool(() => {
    expect run_mapping("study --strength 5 --picks ./study")
      == refusal(2, "./study would overwrite study")
    expect run_command("study --strength 5 --map study")
      == refusal(2, "study would overwrite study")
    expect read_file("study") == small_study
    expect run_mapping("study --strength 5 --picks no/picks")
      == refusal(3, "no/picks: no such file or folder")
  })
}

test "a reader that goes away ends the tool with 141" with scenarios {
  with_tool(() => {
    process = start_command("study --strength 5 --map map.ppm")
    process.close_output()
    expect process.wait_for_exit(1m) == 141
  })
}

const under_origin = "grid east 0\ngrid north 0\ngrid depth 12\n"

test "three stations that pick both waves locate an event" with scenarios {
  with_tool(() => {
    stations = "station A 5 0\nstation B 0 -16\nstation C -21 28\n"
    outputs = outputs_of("floor 4 2\nlayer 0 5 2.5\n{stations}{under_origin}", "--strength 0")
    expect outputs.table.lines() == [
      "event,east_km,north_km,depth_km,picks,s_picks,status,east_error_km,north_error_km,depth_error_km,epicentre_error_km,time_error_ms,rms_ms",
      "1,0.000,0.000,12.000,6,3,relocated,0.000,0.000,0.000,0.000,0,0",
    ]
    expect outputs.picks
      == "event,station,phase,arrival_ms\n1,A,P,2600\n1,B,P,4000\n1,A,S,5200\n1,C,P,7400\n1,B,S,8000\n1,C,S,14800\n"
  })
}

test "one S pick among three stations is enough" with scenarios {
  with_tool(() => {
    stations = "station A 5 0\nstation B 0 -16 p-only\nstation C -21 28 p-only\n"
    outputs = outputs_of("floor 4 2\nlayer 0 5 3.25\n{stations}{under_origin}", "--strength 0")
    expect outputs.rows() == ["1,0.000,0.000,12.000,4,1,relocated,0.000,0.000,0.000,0.000,0,0"]
    expect outputs.listing() == "1,A,P,2600 1,A,S,4000 1,B,P,4000 1,C,P,7400"
  })
}

const head_wave_study = """
  floor 3.5 1.5
  layer 0 4 1.8
  layer 6 5 3
  station A 30 0
  station B 0 45
  station C -36 -48
  station D -36 15
  station E 24 -45
  s-range 45
  grid east 0
  grid north 0
  grid depth 3
  """

test "S gives a depth that P's head waves can't" with scenarios {
  with_tool(() => {
    outputs = outputs_of(head_wave_study, "--strength 0")
    expect outputs.rows() == ["1,0.000,0.000,3.000,8,3,relocated,0.000,0.000,0.000,0.000,0,0"]
    expect outputs.listing()
      == "1,A,P,7350 1,D,P,9150 1,B,P,10350 1,E,P,11550 1,C,P,13350 1,A,S,14000 1,D,S,17000 1,B,S,19000"

    p_alone = outputs_of(head_wave_study, "--strength 0 --p-only --s-strength 20")
    expect p_alone.rows() == ["1,0.000,0.000,3.000,5,ambiguous location,,,,,,"]
    expect p_alone.listing() == "1,A,7350 1,D,9150 1,B,10350 1,E,11550 1,C,13350"
  })
}

test "two stations are too few, even with four picks" with scenarios {
  with_tool(() => {
    grid = "grid east 0 10 2\ngrid north 0\ngrid depth 0\n"
    outputs =
      outputs_of("floor 4 2\nlayer 0 5 2.5\nstation A 0 0\nstation B 30 0\n{grid}", "--strength 0")
    expect outputs.rows() == [
      "1,0.000,0.000,0.000,3,1,too few stations,,,,,,",
      "2,10.000,0.000,0.000,4,2,too few stations,,,,,,",
    ]
    expect outputs.listing()
      == "1,A,P,0 1,B,P,6000 1,B,S,12000 2,A,P,2000 2,A,S,4000 2,B,P,4000 2,B,S,8000"
  })
}

test "three stations in a line are ambiguous, even with six picks" with scenarios {
  with_tool(() => {
    stations = "station A -9 0\nstation B 5 0\nstation C 16 0\n"
    grid = "grid east 0\ngrid north 9.6\ngrid depth 7.2\n"
    outputs = outputs_of("floor 4 2\nlayer 0 5 2.5\n{stations}{grid}", "--strength 0")
    expect outputs.rows() == ["1,0.000,9.600,7.200,6,3,ambiguous location,,,,,,"]
    expect outputs.listing() == "1,B,P,2600 1,A,P,3000 1,C,P,4000 1,B,S,5200 1,A,S,6000 1,C,S,8000"
  })
}

test "every event of a drawn study with S is listed with its own picks of both waves" (
  stations: [(Km, Km); 4],
  p_only: [Bool; 4],
  range: Range,
  s_range: Range,
) with scenarios {
  with_tool(() => {
    var text = "floor 4 2\nlayer 0 5 2.5\nrange {range}\ns-range {s_range}\n"
    text.add("grid east -20 20 3\ngrid north 0\ngrid depth 0 9 2\n")
    for index, (east, north) in stations {
      text.add("station S{index} {east} {north} {if p_only[index] { "p-only" } else { "" }}\n")
    }

    outputs = outputs_of(text, "--strength 0")
    expect outputs.rows().size == 6

    var listing = List<Text>()
    for index, row in outputs.rows() {
      (east, depth) = ([-20, 0, 20][index % 3], [0, 9][index / 3])
      p = straight_picks(stations, range, (east, 0, depth), ms_per_km: 200.0)
      s = straight_picks(stations, min(range, s_range), (east, 0, depth), ms_per_km: 400.0)
        .filter(((ms, station)) => ms > 0 and not p_only[station])
      for (ms, station) in (p + s).sorted() {
        listing.push("{index + 1},S{station},{if p.has((ms, station)) { "P" } else { "S" }},{ms}")
      }

      expect row.starts_with("{index + 1},{east}.000,0.000,{depth}.000,{p.size + s.size},{s.size},")
      expect row.contains("too few stations") == (p.size < 3 or p.size + s.size < 4)
    }

    expect outputs.listing() == listing.join(" ")
  })
}

const small_s_study = small_study
  .replace("floor 4\nlayer 0 5", "floor 4 1\nlayer 0 5 2.5\ns-range 20")
  .replace("station C -9 0", "station C -9 0 p-only")

test "--p-only gives all that the study would with no S, as do p-only stations alone"
    with scenarios {
  with_tool(() => {
    plain = outputs_of(small_study, "--strength 5")
    expect outputs_of(small_s_study, "--strength 5 --p-only") == plain
    expect outputs_of(small_s_study, "--strength 5 --p-only --s-strength 30") == plain
    expect outputs_of(small_study, "--strength 5 --p-only") == plain
    expect outputs_of(small_study.replace("C -9 0", "C -9 0 p-only"), "--strength 5") == plain
  })
}

// The time of one wave at each station, for the first event.
fn times_of(picks: Str, phase: Str) -> Map<Text, Int> {
  var times = Map<Text, Int>()
  for row in picks.lines() {
    if row.split(',').list() is ["1", station, wave, ms] and wave == phase {
      times[station] = ms.to_int() else panic("a time is whole milliseconds")
    }
  }

  times
}

test "S meets P's lumps at its own strength, which never changes a P pick" with scenarios {
  with_tool(() => {
    lumps = "--seed 4 --lump-size 25"
    same = outputs_of(small_s_study, "--strength 8 {lumps}").picks
    weaker_p = outputs_of(small_s_study, "--strength 2 --s-strength 8 {lumps}").picks
    plain_s = outputs_of(small_s_study, "--strength 8 --s-strength 0 {lumps}").picks
    expect times_of(plain_s, "S") == Map.of_pairs([("A", 4800), ("D", 5200), ("B", 8000)])
    expect times_of(weaker_p, "S") == times_of(same, "S")
    expect times_of(plain_s, "P") == times_of(same, "P")

    // At the same strength, S is half as fast as P everywhere.
    for station, ms in times_of(same, "S") {
      expect ms != times_of(plain_s, "S").get(station)
      expect times_of(same, "P").get(station) is some(p_ms) and (ms - 2 * p_ms).abs() <= 1
    }
  })
}

test "bad input about S is refused, even with --p-only" with scenarios {
  with_tool(() => {
    options = each("--strength 0", "--strength 0 --p-only")
    write_file("s", head_wave_study)
    write_file("fast", head_wave_study.replace("layer 6 5 3", "layer 6 5 5"))
    expect run_mapping("fast {options}")
      == refusal(2, "fast:3: a layer's S has to be slower than its P")
    expect run_mapping("study {options} --s-strength 5")
      == refusal(2, "--s-strength needs a study with S velocities")
    for strength in ["-1", "100.01", "0.001"] {
      result = run_mapping("s {options} --s-strength {strength}")
      expect result.exit_code == 2 and result.stdout == ""
    }

    expect read_file_bytes("map.ppm") is none
  })
}

const three_stations = """
  floor 2
  layer 0 5
  station MID 0 0
  station EAST 35 0
  station NORTH 0 35
  {under_origin}
  """

const five_stations = three_stations + "station WEST -35 0\nstation SOUTH 0 -35\n"

test "a placed lump adds to the random ones, where a ray meets it" with scenarios {
  with_tool(() => {
    missed = outputs_of(three_stations + "lump -200 -200 10 50 40", "--strength 5 --seed 3")
    expect missed.listing() == "1,MID,2364 1,NORTH,7307 1,EAST,7463"
    expect missed.rows() == ["1,0.000,0.000,12.000,3,too few stations,,,,,,"]

    met = outputs_of(three_stations + "lump 18 0 6 12 40", "--strength 5 --seed 3")
    expect met.listing() == "1,MID,2364 1,NORTH,7307 1,EAST,7410"
  })
}

test "a bad lump is refused" with scenarios {
  with_tool(() => {
    write_file("s", "lump 0 0 5 5 -100.01\n{five_stations}")
    expect run_mapping("s --strength 5") == refusal(
      2,
      "s:1: expected a share from -100 to 100, with up to 2 decimals, but got -100.01",
    )
  })
}

test "lumps in any order give the same outputs, and split or cancelled ones the same picks"
    with scenarios {
  with_tool(() => {
    (basin, ridge, options) = ("lump 3 0 2 9 -85\n", "lump 8 1 6 7 60\n", "--strength 30")
    first = outputs_of(basin + ridge + small_s_study, options)
    expect first.picks != outputs_of(small_s_study, options).picks
    expect outputs_of(ridge + small_s_study + "\n" + basin, options) == first

    parts = "lump 8 1 6 7 30\nlump 0 0 6 30 50\n{basin}lump 8 1 6 7 30\nlump 0 0 6 30 -50\n"
    split = outputs_of(parts + small_s_study, options)
    expect split.table == first.table and split.summary == first.summary
    expect split.picks == first.picks
  })
}

test "a slow lump under a station delays it, and makes the event too deep" with scenarios {
  with_tool(() => {
    outputs = outputs_of(five_stations + "lump 0 0 5 5 -100", "--strength 7 --placed-only")
    expect outputs.listing() == "1,MID,2479 1,EAST,7400 1,NORTH,7400 1,WEST,7400 1,SOUTH,7400"
    expect outputs.rows() == ["1,0.000,0.000,12.000,5,relocated,0.000,0.000,0.591,0.000,-39,0"]
  })
}

test "a fast lump to one side pulls the event toward it" with scenarios {
  with_tool(() => {
    outputs = outputs_of(five_stations + "lump 18 0 6 12 100", "--strength 7 --placed-only")
    expect outputs.listing() == "1,MID,2400 1,EAST,7230 1,NORTH,7400 1,WEST,7400 1,SOUTH,7400"
    expect outputs.rows() == ["1,0.000,0.000,12.000,5,relocated,0.453,0.000,0.306,0.453,-63,38"]
  })
}

test "placed lumps overlap, cancel, and may be on the surface" with scenarios {
  with_tool(() => {
    lumps = """
      lump 18 0 6 12 30
      lump 0 18 6 10 50
      lump 22 3 2 9 42.5
      lump 0 18 6 10 -50
      lump 0 0 0 4 -60
      """
    outputs = outputs_of(three_stations + lumps, "--strength 8.3 --placed-only")
    expect outputs.listing() == "1,MID,2422 1,EAST,7298 1,NORTH,7400"
    expect outputs.rows() == ["1,0.000,0.000,12.000,3,too few stations,,,,,,"]
  })
}

test "both waves' head waves meet a placed lump, each at its own strength" with scenarios {
  with_tool(() => {
    text = """
      floor 2 1
      layer 0 4 1.8
      layer 6 5 3
      station A 60 0
      station B 0 45
      grid east 0
      grid north 0
      grid depth 3
      lump 30 2 9 10 -80
      """
    outputs = outputs_of(text, "--strength 5.5 --s-strength 16.0 --placed-only")
    expect outputs.listing() == "1,B,P,10350 1,A,P,13418 1,B,S,19000 1,A,S,24347"
    expect outputs.rows() == ["1,0.000,0.000,3.000,4,2,too few stations,,,,,,"]
  })
}

test "a small lump on a long ray isn't missed" with scenarios {
  with_tool(() => {
    text = """
      floor 2
      layer 0 5
      station A 100 0
      station B 0 100
      grid east 0
      grid north 0
      grid depth 0
      lump 41.3 0 0 0.3 -100
      """
    outputs = outputs_of(text, "--strength 20 --placed-only")
    expect outputs.listing() == "1,B,20000 1,A,20015"
    expect outputs.rows() == ["1,0.000,0.000,0.000,2,too few stations,,,,,,"]
  })
}

test "--placed-only ignores the seed and the lump size" with scenarios {
  with_tool(() => {
    text = five_stations + "lump 18 0 6 12 100"
    expect outputs_of(text, "--strength 7 --placed-only --seed 9 --lump-size 0.001")
      == outputs_of(text, "--strength 7 --placed-only")
  })
}

test "--placed-only needs a lump line, though it may come to nothing" with scenarios {
  with_tool(() => {
    write_file("s", five_stations)
    expect run_mapping("s --strength 5 --placed-only")
      == refusal(2, "--placed-only needs a study with a `lump` line")
    expect read_file_bytes("map.ppm") is none
    placed = outputs_of(five_stations + "lump 0 0 5 5 0", "--strength 5 --placed-only")
    plain = outputs_of(five_stations, "--strength 0")
    expect placed.picks == plain.picks and placed.table == plain.table
  })
}

const small_network = """
  floor 4
  layer 0 6
  station A 0 0
  station B 10 1
  station C 3 9
  station D -8 6
  station E -7 -7
  station F 4 -9
  grid depth 5

  """

// A place 15 km beyond the best fit is as good, but for rounding.
test "an event that lumps pull far from a small network is ambiguous" with scenarios {
  with_tool(() => {
    outputs = outputs_of(small_network + "grid east 70\ngrid north -20", "--strength 5 --seed 5")
    expect outputs.rows() == ["1,70.000,-20.000,5.000,6,ambiguous location,,,,,,"]
  })
}

test "with no lumps, an event outside a network is ambiguous once it's far enough" with scenarios {
  with_tool(() => {
    outputs = outputs_of(small_network + "grid east -20 80 2\ngrid north -40", "--strength 0")
    expect outputs.listing()
      == "1,E,5970 1,F,6587 1,A,7500 1,D,7967 1,B,8508 1,C,9060 "
        + "2,B,13546 2,F,13705 2,A,14930 2,C,15234 2,E,15530 2,D,16571"
    expect outputs.rows() == [
      "1,-20.000,-40.000,5.000,6,relocated,-0.004,-0.014,0.024,0.015,-3,0",
      "2,80.000,-40.000,5.000,6,ambiguous location,,,,,,",
    ]
  })
}

test "with no lumps, an event beside a short line of stations is ambiguous" with scenarios {
  with_tool(() => {
    var text = "floor 1\nlayer 0 4.5\nlayer 0.3 5.2\nlayer 3 5.9\n"
    for index, east in [0.99, 0.78, 0.09, 0.05, 0.07, 0.82, -0.87, 0.29] {
      text.add("station S{index} {east} 0\n")
    }

    outputs = outputs_of(text + "grid east -0.5\ngrid north 0.4\ngrid depth 0.2", "--strength 0")
    expect outputs.rows() == ["1,-0.500,0.400,0.200,8,ambiguous location,,,,,,"]
  })
}

// The best fit and its mirror image are 814 m apart.
test "an event that lumps pull near to a long line of stations is ambiguous" with scenarios {
  with_tool(() => {
    text = """
      floor 2
      layer 0 4.5
      layer 3 5.9
      layer 16 6.6
      layer 32 8
      station S0 38.559 51.412
      station S1 1.0266 1.3688
      station S2 26.4738 35.2984
      station S3 11.3814 15.1752
      station S4 46.0524 61.4032
      station S5 56.6472 75.5296
      grid east 50
      grid north 50
      grid depth 10
      lump 50 25 0 50 -100
      """
    outputs = outputs_of(text, "--strength 10 --lump-size 100")
    expect outputs.rows() == ["1,50.000,50.000,10.000,6,ambiguous location,,,,,,"]
  })
}

const mine_study = """
  floor 2 1
  layer 0 5.8 3.4
  station A 0 0
  station B 1 0.16
  station C 0.32 0.96
  station D -0.88 0.64
  station E 0.4 -0.96
  grid east 0.32
  grid north -0.1
  grid depth 0.6
  lump 0.5 0 0.3 0.7 -100
  """

test "a mine's errors are summed up in metres, and coloured to suit its size" with scenarios {
  with_tool(() => {
    outputs = outputs_of(mine_study, "--strength 8 --placed-only")
    expect outputs.listing()
      == "1,A,P,123 1,B,P,172 1,E,P,185 1,A,S,210 1,C,P,216 "
        + "1,D,P,267 1,B,S,293 1,E,S,315 1,C,S,368 1,D,S,455"
    expect outputs.rows() == ["1,0.320,-0.100,0.600,10,5,relocated,-0.023,-0.013,0.033,0.026,2,1"]
    expect outputs.summary == "1 of 1 event relocated, median error 26 m across and 33 m in depth\n"

    // The event is two thirds of the way from grey to red, on a scale of 50 m.
    expect 180 <= outputs.pixel(593, 597).red <= 185
  })
}

test "when only S is perturbed, the map shows its lumps" with scenarios {
  with_tool(() => {
    text = small_network
      .replace("floor 4\nlayer 0 6", "floor 4 2\nlayer 0 6 3.5")
      .replace("grid depth 5", "grid east 7\ngrid north -5\ngrid depth 12\nlump 8 -4 8 10 -100")
    outputs = outputs_of(text, "--strength 0 --s-strength 13 --placed-only")
    expect outputs.listing()
      == "1,F,P,2167 1,B,P,2291 1,A,P,2461 1,E,P,3091 "
        + "1,C,P,3145 1,D,P,3689 1,F,S,3992 1,B,S,4296 1,A,S,4494 1,E,S,5491 1,C,S,5663 1,D,S,6529"
    expect outputs.rows()
      == ["1,7.000,-5.000,12.000,12,6,relocated,0.377,-0.636,2.426,0.739,-353,32"]

    // This is 4 km under the lump's centre, where it has 0.84 squared of its share.
    expect outputs.pixel(783, 724) == Pixel { red: 241, green: 215, blue: 165 }
  })
}
