// Which stations pick each event, and when.
import server/scenarios
import /src/main { outputs_of, with_tool }
import ./studies { small_s_study, small_study }

test "with no lumps, the picks are the plain model's and there's no error" with scenarios {
  with_tool(() => {
    outputs = outputs_of(small_study, "--strength 0")
    expect outputs.rows() == [
      "1,0.000,0.000,12.000,5,relocated,0.000,0.000,0.000,0.000,0,0",
      "2,55.000,0.000,12.000,1,too few stations,,,,,,",
    ]
    expect outputs.summary == "1 of 2 events relocated, median error 0 m across and 0 m in depth\n"
    expect outputs.picks
      == "event,station,arrival_ms\n1,A,2400\n1,D,2600\n1,C,3000\n1,B,4000\n1,E,7400\n2,B,8161\n"
  })
}

test "events are in the grid's order, and the range includes its edge" with scenarios {
  with_tool(() => {
    text = small_study
      .replace("range 40\ngrid east 0 55 2", "range 35\ngrid east 0 35 2")
      .replace("grid north 0\ngrid depth 12", "grid north 0 32 2\ngrid depth 6 12 2")
    outputs = outputs_of(text, "--strength 0")
    expect outputs.listing()
      == "1,A,1200 1,D,1562 1,C,2163 1,B,3418 1,E,7102 2,B,3985 2,A,7102 "
        + "3,D,5532 3,A,6512 3,C,6756 5,A,2400 5,D,2600 5,C,3000 5,B,4000 5,E,7400 "
        + "6,B,4494 6,A,7400 7,D,5909 7,A,6835 7,C,7068"
    expect outputs.rows() == [
      "1,0.000,0.000,6.000,5,relocated,-0.002,0.000,0.000,0.002,0,0",
      "2,35.000,0.000,6.000,2,too few stations,,,,,,",
      "3,0.000,32.000,6.000,3,too few stations,,,,,,",
      "4,35.000,32.000,6.000,0,too few stations,,,,,,",
      "5,0.000,0.000,12.000,5,relocated,0.000,0.000,0.000,0.000,0,0",
      "6,35.000,0.000,12.000,2,too few stations,,,,,,",
      "7,0.000,32.000,12.000,3,too few stations,,,,,,",
      "8,35.000,32.000,12.000,0,too few stations,,,,,,",
    ]
    expect outputs.summary.starts_with("2 of 8 events relocated")
  })
}

test "a study may have CR LF, comments, a slow layer and a comma in a name" with scenarios {
  with_tool(() => {
    text = """
      # A slow layer

      floor 4  # km/s
      layer 0 5
      layer 4 6.2
      layer 10 5.5
      layer 20 7.5
      station A 0 0
      station B 22 3
      station C -6 25
      station D -30 -12
      station FAR,1 15 -160
      grid east 6.0
      grid north 2
      grid depth 10

      """
    outputs = outputs_of(text.replace("\n", "\r\n"), "--strength 0")
    expect outputs.listing() == `1,A,2087 1,B,3300 1,C,4794 1,D,6790 1,"FAR,1",25246`
    expect outputs.rows() == ["1,6.000,2.000,10.000,5,relocated,-0.001,0.002,0.003,0.002,0,0"]
  })
}

type Km = Int where -30 <= it <= 30
type Range = Int where 20 <= it <= 80

// One wave's picks of an event in a half-space, as each one's time and station. Rays there are
// straight.
fn straight_picks(
  stations: [(Km, Km)],
  range: Int,
  event: (Int, Int, Int),
  ms_per_km: F64,
) -> List<(Int, Int)> {
  (east, north, depth) = event
  var picks = List<(Int, Int)>()
  for index, (x, y) in stations {
    across_squared = (x - east).pow(2) + (y - north).pow(2)
    if across_squared > range * range { continue }
    ms = ms_per_km * F64(across_squared + depth * depth).sqrt()
    picks.push((ms.round().to_int() else panic("it's finite"), index))
  }

  picks.sorted()
}

test "every event of a drawn study has its row, and is listed with its own picks" (
  stations: [(Km, Km); 6],
  range: Range,
) with scenarios {
  with_tool(() => {
    var text = "floor 4\nlayer 0 5\nrange {range}\n"
    text.add("grid east -20 20 3\ngrid north -5 15 2\ngrid depth 0 9 2\n")
    for index, (east, north) in stations { text.add("station S{index} {east} {north}\n") }
    outputs = outputs_of(text, "--strength 0")
    expect outputs.rows().size == 12

    var listing = "event,station,arrival_ms\n"
    for index, row in outputs.rows() {
      (east, north, depth) = ([-20, 0, 20][index % 3], [-5, 15][index / 3 % 2], [0, 9][index / 6])
      picks = straight_picks(stations, range, (east, north, depth), ms_per_km: 200.0)
      for (ms, station) in picks { listing.add("{index + 1},S{station},{ms}\n") }
      expect row.starts_with("{index + 1},{east}.000,{north}.000,{depth}.000,{picks.size},")
      expect row.contains("too few stations") == (picks.size < 4)
    }

    expect outputs.picks == listing
  })
}

test "every event of a drawn study with S is listed with its own picks of both waves" (
  stations: [(Km, Km); 4],
  p_only: [Bool; 4],
  range: Range,
  s_range: Range,
) with scenarios {
  with_tool(() => {
    var text = "floor 4 2\nlayer 0 5 2.5\nrange {range}\ns-range {s_range}\n"
    text.add("grid east -20 20 3\ngrid north 0\ngrid depth 0 9 2\n")
    for index, (east, north) in stations {
      text.add("station S{index} {east} {north} {if p_only[index] { "p-only" } else { "" }}\n")
    }

    outputs = outputs_of(text, "--strength 0")
    expect outputs.rows().size == 6

    var listing = List<Text>()
    for index, row in outputs.rows() {
      (east, depth) = ([-20, 0, 20][index % 3], [0, 9][index / 3])
      p = straight_picks(stations, range, (east, 0, depth), ms_per_km: 200.0)
      s = straight_picks(stations, min(range, s_range), (east, 0, depth), ms_per_km: 400.0)
        .filter(((ms, station)) => ms > 0 and not p_only[station])
      for (ms, station) in (p + s).sorted() {
        listing.push("{index + 1},S{station},{if p.has((ms, station)) { "P" } else { "S" }},{ms}")
      }

      expect row.starts_with("{index + 1},{east}.000,0.000,{depth}.000,{p.size + s.size},{s.size},")
      expect row.contains("too few stations") == (p.size < 3 or p.size + s.size < 4)
    }

    expect outputs.listing() == listing.join(" ")
  })
}

// The time of one wave at each station, for the first event.
fn times_of(picks: Str, phase: Str) -> Map<Text, Int> {
  var times = Map<Text, Int>()
  for row in picks.lines() {
    if row.split(',').list() is ["1", station, wave, ms] and wave == phase {
      times[station] = ms.to_int() else panic("a time is whole milliseconds")
    }
  }

  times
}

test "S meets P's lumps at its own strength, which never changes a P pick" with scenarios {
  with_tool(() => {
    lumps = "--seed 4 --lump-size 25"
    same = outputs_of(small_s_study, "--strength 8 {lumps}").picks
    weaker_p = outputs_of(small_s_study, "--strength 2 --s-strength 8 {lumps}").picks
    plain_s = outputs_of(small_s_study, "--strength 8 --s-strength 0 {lumps}").picks
    expect times_of(plain_s, "S") == Map.of_pairs([("A", 4800), ("D", 5200), ("B", 8000)])
    expect times_of(weaker_p, "S") == times_of(same, "S")
    expect times_of(plain_s, "P") == times_of(same, "P")

    // At the same strength, S is half as fast as P everywhere.
    for station, ms in times_of(same, "S") {
      expect ms != times_of(plain_s, "S").get(station)
      expect times_of(same, "P").get(station) is some(p_ms) and (ms - 2 * p_ms).abs() <= 1
    }
  })
}
