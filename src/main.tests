// These tests run the real main on a simulated machine.
import server/scenarios {
  CommandResult, read_file, read_file_bytes, run_command, start_command, write_file,
}

// The first event is 12 km under A, and the second is out of range of all but B.
const small_study = """
  floor 4
  layer 0 5
  station E 0 -35
  station A 0 0
  station B 16 0
  station C -9 0
  station D 0 5
  range 40
  grid east 0 55 2
  grid north 0
  grid depth 12
  """

fn with_tool(scene: fn()) {
  scenarios.run(main, autostart: false, files: [("study", small_study)], scene)
}

fn run_mapping(arguments: Str) -> CommandResult { run_command("{arguments} --map map.ppm") }

fn refusal(exit_code: Int, message: Str) -> CommandResult {
  CommandResult { exit_code, stderr: "mislocate: {message}\n" }
}

test "with no lumps, the picks are the plain model's and there's no error" with scenarios {
  with_tool(() => {
    result = run_mapping("study --strength 0 --picks picks.csv")
    expect result.exit_code == 0
    expect result.stdout.lines()[1..] == [
      "1,0.000,0.000,12.000,5,relocated,0.000,0.000,0.000,0.000,0,0",
      "2,55.000,0.000,12.000,1,too few stations,,,,,,",
    ]
    expect result.stderr
      == "1 of 2 events relocated, median error 0.00 km across and 0.00 km in depth\n"
    expect read_file("picks.csv")
      == "event,station,arrival_ms\n1,A,2400\n1,D,2600\n1,C,3000\n1,B,4000\n1,E,7400\n2,B,8161\n"
  })
}

test "the strength, the seed and the lumps' size each change the errors" with scenarios {
  with_tool(() => {
    first = run_mapping("study --strength 5 --seed 2")
    expect first.exit_code == 0 and run_mapping("study --strength 5 --seed 2") == first
    for options in [
      "--strength 2.5 --seed 2",
      "--strength 5 --seed 3",
      "--strength 5 --seed 2 --lump-size 9",
    ] {
      other = run_mapping("study {options}")
      expect other.exit_code == 0 and other.stdout != first.stdout
    }
  })
}

fn map_of(options: Str) -> List<u8> {
  expect run_mapping("study {options}").exit_code == 0
  read_file_bytes("map.ppm") else panic("the map was saved")
}

test "the same inputs and seed give the same map" with scenarios {
  with_tool(() => {
    first = map_of("--strength 5 --seed 2")
    expect first.starts_with("P6\n936 1164\n255\n") and first.size == 16 + 936 * 1164 * 3
    expect map_of("--strength 5 --seed 3") != first
    expect map_of("--strength 5 --seed 2 --exaggerate 4") != first
    expect map_of("--strength 5 --seed 2") == first
  })
}

test "the picks never replace the map" with scenarios {
  with_tool(() => {
    // The map doesn't exist at the start of the first run, and does at the start of the second.
    for _ in 0..2 {
      expect run_mapping("study --strength 5 --picks ./map.ppm")
        == refusal(2, "./map.ppm would overwrite map.ppm")
      expect read_file_bytes("map.ppm") is some(bytes) and bytes.starts_with("P6")
    }
  })
}

test "a bad study is refused, with its line" with scenarios {
  with_tool(() => {
    write_file("typo", "floor 4\nlayer 0\n")
    write_file("empty", "")
    expect run_mapping("typo --strength 5") == refusal(2, "typo:2: expected `layer TOP VELOCITY`")
    expect run_mapping("empty --strength 5") == refusal(2, "empty: there's no `floor` line")
    expect run_mapping("gone --strength 5") == refusal(2, "gone: no such file or folder")
  })
}

test "an option that's out of range is refused" with scenarios {
  with_tool(() => {
    for options in [
      "--strength -1",
      "--strength 5 --exaggerate 0",
      "--strength 100.01",
      "--strength 5 --lump-size 0",
      "--strength 5 --lump-size NaN",
    ] {
      result = run_mapping("study {options}")
      expect result.exit_code == 2 and result.stdout == ""
    }
  })
}

test "an output never replaces the study, and one that can't be saved is reported" with scenarios {
  with_tool(() => {
    expect run_mapping("study --strength 5 --picks ./study")
      == refusal(2, "./study would overwrite study")
    expect run_command("study --strength 5 --map study")
      == refusal(2, "study would overwrite study")
    expect read_file("study") == small_study
    expect run_mapping("study --strength 5 --picks no/picks")
      == refusal(3, "no/picks: no such file or folder")
  })
}

test "a reader that goes away ends the tool with 141" with scenarios {
  with_tool(() => {
    process = start_command("study --strength 5 --map map.ppm")
    process.close_output()
    expect process.wait_for_exit(1m) == 141
  })
}
