// What placed lumps do to the picks and the errors.
import server/scenarios
import /src/main { outputs_of, with_tool }
import ./studies { five_stations, small_s_study, three_stations }

test "a slow lump under a station delays it, and makes the event too deep" with scenarios {
  with_tool(() => {
    outputs = outputs_of(five_stations + "lump 0 0 5 5 -100", "--strength 7 --placed-only")
    expect outputs.listing() == "1,MID,2479 1,EAST,7400 1,NORTH,7400 1,WEST,7400 1,SOUTH,7400"
    expect outputs.rows() == ["1,0.000,0.000,12.000,5,relocated,0.000,0.000,0.591,0.000,-39,0"]
  })
}

test "a fast lump to one side pulls the event toward it" with scenarios {
  with_tool(() => {
    outputs = outputs_of(five_stations + "lump 18 0 6 12 100", "--strength 7 --placed-only")
    expect outputs.listing() == "1,MID,2400 1,EAST,7230 1,NORTH,7400 1,WEST,7400 1,SOUTH,7400"
    expect outputs.rows() == ["1,0.000,0.000,12.000,5,relocated,0.453,0.000,0.306,0.453,-63,38"]
  })
}

test "a placed lump adds to the random ones, where a ray meets it" with scenarios {
  with_tool(() => {
    missed = outputs_of(three_stations + "lump -200 -200 10 50 40", "--strength 5 --seed 3")
    expect missed.listing() == "1,MID,2364 1,NORTH,7307 1,EAST,7463"
    expect missed.rows() == ["1,0.000,0.000,12.000,3,too few stations,,,,,,"]

    met = outputs_of(three_stations + "lump 18 0 6 12 40", "--strength 5 --seed 3")
    expect met.listing() == "1,MID,2364 1,NORTH,7307 1,EAST,7410"
  })
}

test "placed lumps overlap, cancel, and may be on the surface" with scenarios {
  with_tool(() => {
    lumps = """
      lump 18 0 6 12 30
      lump 0 18 6 10 50
      lump 22 3 2 9 42.5
      lump 0 18 6 10 -50
      lump 0 0 0 4 -60
      """
    outputs = outputs_of(three_stations + lumps, "--strength 8.3 --placed-only")
    expect outputs.listing() == "1,MID,2422 1,EAST,7298 1,NORTH,7400"
    expect outputs.rows() == ["1,0.000,0.000,12.000,3,too few stations,,,,,,"]
  })
}

test "the floor cuts off a slow lump" with scenarios {
  with_tool(() => {
    text = five_stations.replace("floor 2", "floor 4.7") + "lump 0 0 5 5 -100"
    outputs = outputs_of(text, "--strength 17 --placed-only")
    expect outputs.listing() == "1,MID,2498 1,EAST,7400 1,NORTH,7400 1,WEST,7400 1,SOUTH,7400"
    expect outputs.rows() == ["1,0.000,0.000,12.000,5,relocated,0.000,0.000,0.735,0.000,-49,0"]
  })
}

test "the strength cuts off the lumps' total" with scenarios {
  with_tool(() => {
    lumps = "lump 0 0 5 5 100\nlump 0 0 6 5 100\nlump 0 0 4 3 -50"
    outputs = outputs_of(five_stations + lumps, "--strength 11 --placed-only")
    expect outputs.listing() == "1,MID,2261 1,EAST,7400 1,NORTH,7400 1,WEST,7400 1,SOUTH,7400"
    expect outputs.rows() == ["1,0.000,0.000,12.000,5,relocated,0.000,0.000,-1.010,0.000,63,0"]
  })
}

test "lumps in any order give the same outputs, and split or cancelled ones the same picks"
    with scenarios {
  with_tool(() => {
    (basin, ridge, options) = ("lump 3 0 2 9 -85\n", "lump 8 1 6 7 60\n", "--strength 30")
    first = outputs_of(basin + ridge + small_s_study, options)
    expect first.picks != outputs_of(small_s_study, options).picks
    expect outputs_of(ridge + small_s_study + "\n" + basin, options) == first

    parts = "lump 8 1 6 7 30\nlump 0 0 6 30 50\n{basin}lump 8 1 6 7 30\nlump 0 0 6 30 -50\n"
    split = outputs_of(parts + small_s_study, options)
    expect split.table == first.table and split.summary == first.summary
    expect split.picks == first.picks
  })
}

test "both waves' head waves meet a placed lump, each at its own strength" with scenarios {
  with_tool(() => {
    text = """
      floor 2 1
      layer 0 4 1.8
      layer 6 5 3
      station A 60 0
      station B 0 45
      grid east 0
      grid north 0
      grid depth 3
      lump 30 2 9 10 -80
      """
    outputs = outputs_of(text, "--strength 5.5 --s-strength 16.0 --placed-only")
    expect outputs.listing() == "1,B,P,10350 1,A,P,13418 1,B,S,19000 1,A,S,24347"
    expect outputs.rows() == ["1,0.000,0.000,3.000,4,2,too few stations,,,,,,"]
  })
}

test "a small lump on a long ray isn't missed" with scenarios {
  with_tool(() => {
    text = """
      floor 2
      layer 0 5
      station A 100 0
      station B 0 100
      grid east 0
      grid north 0
      grid depth 0
      lump 41.3 0 0 0.3 -100
      """
    outputs = outputs_of(text, "--strength 20 --placed-only")
    expect outputs.listing() == "1,B,20000 1,A,20015"
    expect outputs.rows() == ["1,0.000,0.000,0.000,2,too few stations,,,,,,"]
  })
}
