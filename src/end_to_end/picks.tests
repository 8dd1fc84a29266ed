// Which stations pick each event, and when.
import server/scenarios
import /src/main { outputs_of, with_tool }
import ./studies { small_s_study, small_study }

test "with no lumps, the picks are the plain model's and there's no error" with scenarios {
  with_tool(() => {
    outputs = outputs_of(small_study, "--strength 0")
    expect outputs.rows() == [
      "1,0.000,0.000,12.000,5,relocated,0.000,0.000,0.000,0.000,0,0",
      "2,55.000,0.000,12.000,1,too few stations,,,,,,",
    ]
    expect outputs.summary == "1 of 2 events relocated, median error 0 m across and 0 m in depth\n"
    expect outputs.picks
      == "event,station,arrival_ms\n1,A,2400\n1,D,2600\n1,C,3000\n1,B,4000\n1,E,7400\n2,B,8161\n"
  })
}

type Km = Int where -30 <= it <= 30
type Range = Int where 20 <= it <= 80

// One wave's picks of an event in a half-space, as each one's time and station. Rays there are
// straight.
fn straight_picks(
  stations: [(Km, Km)],
  range: Int,
  event: (Int, Int, Int),
  ms_per_km: F64,
) -> List<(Int, Int)> {
  (east, north, depth) = event
  var picks = List<(Int, Int)>()
  for index, (x, y) in stations {
    across_squared = (x - east).pow(2) + (y - north).pow(2)
    if across_squared > range * range { continue }
    ms = ms_per_km * F64(across_squared + depth * depth).sqrt()
    picks.push((ms.round().to_int() else panic("it's finite"), index))
  }

  picks.sorted()
}

test "every event of a drawn study has its row, and is listed with its own picks" (
  stations: [(Km, Km); 6],
  range: Range,
) with scenarios {
  with_tool(() => {
    var text = "floor 4\nlayer 0 5\nrange {range}\n"
    text.add("grid east -20 20 3\ngrid north -5 15 2\ngrid depth 0 9 2\n")
    for index, (east, north) in stations { text.add("station S{index} {east} {north}\n") }
    outputs = outputs_of(text, "--strength 0")
    expect outputs.rows().size == 12

    var listing = "event,station,arrival_ms\n"
    for index, row in outputs.rows() {
      (east, north, depth) = ([-20, 0, 20][index % 3], [-5, 15][index / 3 % 2], [0, 9][index / 6])
      picks = straight_picks(stations, range, (east, north, depth), ms_per_km: 200.0)
      for (ms, station) in picks { listing.add("{index + 1},S{station},{ms}\n") }
      expect row.starts_with("{index + 1},{east}.000,{north}.000,{depth}.000,{picks.size},")
      expect row.contains("too few stations") == (picks.size < 4)
    }

    expect outputs.picks == listing
  })
}

test "every event of a drawn study with S is listed with its own picks of both waves" (
  stations: [(Km, Km); 4],
  p_only: [Bool; 4],
  range: Range,
  s_range: Range,
) with scenarios {
  with_tool(() => {
    var text = "floor 4 2\nlayer 0 5 2.5\nrange {range}\ns-range {s_range}\n"
    text.add("grid east -20 20 3\ngrid north 0\ngrid depth 0 9 2\n")
    for index, (east, north) in stations {
      text.add("station S{index} {east} {north} {if p_only[index] { "p-only" } else { "" }}\n")
    }

    outputs = outputs_of(text, "--strength 0")
    expect outputs.rows().size == 6

    var listing = List<Text>()
    for index, row in outputs.rows() {
      (east, depth) = ([-20, 0, 20][index % 3], [0, 9][index / 3])
      p = straight_picks(stations, range, (east, 0, depth), ms_per_km: 200.0)
      s = straight_picks(stations, min(range, s_range), (east, 0, depth), ms_per_km: 400.0)
        .filter(((ms, station)) => ms > 0 and not p_only[station])
      for (ms, station) in (p + s).sorted() {
        listing.push("{index + 1},S{station},{if p.has((ms, station)) { "P" } else { "S" }},{ms}")
      }

      expect row.starts_with("{index + 1},{east}.000,0.000,{depth}.000,{p.size + s.size},{s.size},")
      expect row.contains("too few stations") == (p.size < 3 or p.size + s.size < 4)
    }

    expect outputs.listing() == listing.join(" ")
  })
}

// The time of one wave at each station, for the first event.
fn times_of(picks: Str, phase: Str) -> Map<Text, Int> {
  var times = Map<Text, Int>()
  for row in picks.lines() {
    if row.split(',').list() is ["1", station, wave, ms] and wave == phase {
      times[station] = ms.to_int() else panic("a time is whole milliseconds")
    }
  }

  times
}

test "S meets P's lumps at its own strength, which never changes a P pick" with scenarios {
  with_tool(() => {
    lumps = "--seed 4 --lump-size 25"
    same = outputs_of(small_s_study, "--strength 8 {lumps}").picks
    weaker_p = outputs_of(small_s_study, "--strength 2 --s-strength 8 {lumps}").picks
    plain_s = outputs_of(small_s_study, "--strength 8 --s-strength 0 {lumps}").picks
    expect times_of(plain_s, "S") == Map.of_pairs([("A", 4800), ("D", 5200), ("B", 8000)])
    expect times_of(weaker_p, "S") == times_of(same, "S")
    expect times_of(plain_s, "P") == times_of(same, "P")

    // At the same strength, S is half as fast as P everywhere.
    for station, ms in times_of(same, "S") {
      expect ms != times_of(plain_s, "S").get(station)
      expect times_of(same, "P").get(station) is some(p_ms) and (ms - 2 * p_ms).abs() <= 1
    }
  })
}
