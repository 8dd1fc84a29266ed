// Runs the real main on a simulated machine. This file has the helpers for that, and the tests of
// the options. The command's other tests are in end_to_end/, by subject.
import server/scenarios {
  CommandResult, read_file, read_file_bytes, run_command, start_command, write_file,
}
import ./end_to_end/studies { five_stations, small_s_study, small_study }
import ./samples { random_lumps }
import ./waves

// The machine starts with `small_study` in a file named study.
pub fn with_tool(scene: fn()) {
  scenarios.run(main, autostart: false, files: [("study", small_study)], scene)
}

pub fn run_mapping(arguments: Str) -> CommandResult { run_command("{arguments} --map map.ppm") }

// All that a run prints and saves.
pub data Outputs { table: Text, summary: Text, picks: Text, map: List<u8> }

// Runs a study, and expects that to succeed.
pub fn outputs_of(text: Str, options: Str) -> Outputs {
  write_file("s", text)
  result = run_mapping("s --picks picks.csv {options}")
  expect result.exit_code == 0
  Outputs {
    table: result.stdout,
    summary: result.stderr,
    picks: read_file("picks.csv") else panic("the picks were saved"),
    map: read_file_bytes("map.ppm") else panic("the map was saved"),
  }
}

// The table less its heading.
pub fn Outputs.rows(self) -> List<Text> { @table.lines()[1..].map(row => Text(row)) }

// The picks less their heading, on one line.
pub fn Outputs.listing(self) -> Text { @picks.lines()[1..].join(" ") }

pub data Pixel { red: u8, green: u8, blue: u8 }

pub fn Outputs.pixel(self, x: Int, y: Int) -> Pixel {
  [width, height] =
    [1, 2].filter_map(i => @map.words().get(i)?.to_int()) else panic("a PPM begins with its size")
  start = "P6\n{width} {height}\n255\n".size + 3 * (width * y + x)
  Pixel { red: @map[start], green: @map[start + 1], blue: @map[start + 2] }
}

test "the options are used as given, and have the defaults that README.md says" with scenarios {
  with_tool(() => {
    (options, lumps, exaggeration) = each(
      ("--strength 5", random_lumps(5, 40.0, 1), 1.0),
      (
        "--strength 7.25 --lump-size 13 --seed 9 --exaggerate 2.5",
        random_lumps(7.25, 13.0, 9),
        2.5,
      ),
    )
    given = study.parse(small_study)
    crusts = waves.p_only(Crust { model: given.models.p, lumps })
    events = experiment.run(crusts, given.network, given.grid.events())
    expect run_mapping("study {options}").stdout == tables.errors(events, has_s: false)
    expect read_file_bytes("map.ppm") == map.draw(given, crusts, events, exaggeration).ppm()
  })
}

test "the strength, the seed and the lumps' size each change the errors" with scenarios {
  with_tool(() => {
    first = run_mapping("study --strength 5 --seed 2")
    expect first.exit_code == 0 and run_mapping("study --strength 5 --seed 2") == first
    for options in [
      "--strength 2.5 --seed 2",
      "--strength 5 --seed 3",
      "--strength 5 --seed 2 --lump-size 9",
    ] {
      other = run_mapping("study {options}")
      expect other.exit_code == 0 and other.stdout != first.stdout
    }
  })
}

test "--p-only gives all that the study would with no S, as do p-only stations alone"
    with scenarios {
  with_tool(() => {
    plain = outputs_of(small_study, "--strength 5")
    expect outputs_of(small_s_study, "--strength 5 --p-only") == plain
    expect outputs_of(small_s_study, "--strength 5 --p-only --s-strength 30") == plain
    expect outputs_of(small_study, "--strength 5 --p-only") == plain
    expect outputs_of(small_study.replace("C -9 0", "C -9 0 p-only"), "--strength 5") == plain
  })
}

test "--placed-only ignores the seed and the lump size" with scenarios {
  with_tool(() => {
    text = five_stations + "lump 18 0 6 12 100"
    expect outputs_of(text, "--strength 7 --placed-only --seed 9 --lump-size 0.001")
      == outputs_of(text, "--strength 7 --placed-only")
  })
}

test "a reader that goes away ends the tool with 141" with scenarios {
  with_tool(() => {
    process = start_command("study --strength 5 --map map.ppm")
    process.close_output()
    expect process.wait_for_exit(1m) == 141
  })
}
