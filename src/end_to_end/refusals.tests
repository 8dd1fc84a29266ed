// Bad input, and outputs that can't be saved.
import server/scenarios { CommandResult, read_file, read_file_bytes, run_command, write_file }
import /src/main { outputs_of, run_mapping, with_tool }
import ./studies { five_stations, head_wave_study, small_study }

fn refusal(exit_code: Int, message: Str) -> CommandResult {
  CommandResult { exit_code, stderr: "mislocate: {message}\n" }
}

test "a bad study is refused, with its line" with scenarios {
  with_tool(() => {
    write_file("typo", "floor 4\nlayer 0\n")
    write_file("empty", "")
    expect run_mapping("typo --strength 5")
      == refusal(2, "typo:2: expected `layer TOP P` or `layer TOP P S`")
    expect run_mapping("empty --strength 5") == refusal(2, "empty: there's no `floor` line")
    expect run_mapping("gone --strength 5") == refusal(2, "gone: no such file or folder")
  })
}

test "a layer below the floor is refused" with scenarios {
  with_tool(() => {
    write_file("s", five_stations.replace("floor 2", "floor 5.1"))
    expect run_mapping("s --strength 5") == refusal(2, "s: a layer is slower than the floor")
  })
}

test "a bad lump is refused" with scenarios {
  with_tool(() => {
    write_file("s", "lump 0 0 5 5 -100.01\n{five_stations}")
    expect run_mapping("s --strength 5") == refusal(
      2,
      "s:1: expected a share from -100 to 100, with up to 2 decimals, but got -100.01",
    )
  })
}

test "an option that's out of range is refused" with scenarios {
  with_tool(() => {
    for options in [
      "--strength -1",
      "--strength 5 --exaggerate 0",
      "--strength 100.01",
      "--strength 5 --lump-size 0",
      "--strength 5 --lump-size NaN",
    ] {
      result = run_mapping("study {options}")
      expect result.exit_code == 2 and result.stdout == ""
    }
  })
}

test "bad input about S is refused, even with --p-only" with scenarios {
  with_tool(() => {
    options = each("--strength 0", "--strength 0 --p-only")
    write_file("s", head_wave_study)
    write_file("fast", head_wave_study.replace("layer 6 5 3", "layer 6 5 5"))
    expect run_mapping("fast {options}")
      == refusal(2, "fast:3: a layer's S has to be slower than its P")
    expect run_mapping("study {options} --s-strength 5")
      == refusal(2, "--s-strength needs a study with S velocities")
    for strength in ["-1", "100.01", "0.001"] {
      result = run_mapping("s {options} --s-strength {strength}")
      expect result.exit_code == 2 and result.stdout == ""
    }

    expect read_file_bytes("map.ppm") is none
  })
}

test "--placed-only needs a lump line, though it may come to nothing" with scenarios {
  with_tool(() => {
    write_file("s", five_stations)
    expect run_mapping("s --strength 5 --placed-only")
      == refusal(2, "--placed-only needs a study with a `lump` line")
    expect read_file_bytes("map.ppm") is none
    placed = outputs_of(five_stations + "lump 0 0 5 5 0", "--strength 5 --placed-only")
    plain = outputs_of(five_stations, "--strength 0")
    expect placed.picks == plain.picks and placed.table == plain.table
  })
}

test "an output never replaces the study, and one that can't be saved is reported" with scenarios {
  with_tool(() => {
    expect run_mapping("study --strength 5 --picks ./study")
      == refusal(2, "./study would overwrite study")
    expect run_command("study --strength 5 --map study")
      == refusal(2, "study would overwrite study")
    expect run_command("study --strength 5 --map ./study")
      == refusal(2, "./study would overwrite study")
    expect read_file("study") == small_study
    expect run_mapping("study --strength 5 --picks no/picks")
      == refusal(3, "no/picks: no such file or folder")
    expect run_command("study --strength 5 --map missing/map.ppm")
      == refusal(3, "missing/map.ppm: no such file or folder")
  })
}

test "the picks never replace the map" with scenarios {
  with_tool(() => {
    // The map doesn't exist at the start of the first run, and does at the start of the second.
    for _ in 0..2 {
      expect run_mapping("study --strength 5 --picks ./map.ppm")
        == refusal(2, "./map.ppm would overwrite map.ppm")
      expect read_file_bytes("map.ppm") is some(bytes) and bytes.starts_with("P6")
    }
  })
}
