// Which events are relocated, and why the others aren't.
import server/scenarios
import /src/main { outputs_of, with_tool }
import ./studies { head_wave_study, small_network, under_origin }

test "three stations that pick both waves locate an event" with scenarios {
  with_tool(() => {
    stations = "station A 5 0\nstation B 0 -16\nstation C -21 28\n"
    outputs = outputs_of("floor 4 2\nlayer 0 5 2.5\n{stations}{under_origin}", "--strength 0")
    expect outputs.table.lines() == [
      "event,east_km,north_km,depth_km,picks,s_picks,status,east_error_km,north_error_km,depth_error_km,epicentre_error_km,time_error_ms,rms_ms",
      "1,0.000,0.000,12.000,6,3,relocated,0.000,0.000,0.000,0.000,0,0",
    ]
    expect outputs.picks
      == "event,station,phase,arrival_ms\n1,A,P,2600\n1,B,P,4000\n1,A,S,5200\n1,C,P,7400\n1,B,S,8000\n1,C,S,14800\n"
  })
}

test "one S pick among three stations is enough" with scenarios {
  with_tool(() => {
    stations = "station A 5 0\nstation B 0 -16 p-only\nstation C -21 28 p-only\n"
    outputs = outputs_of("floor 4 2\nlayer 0 5 3.25\n{stations}{under_origin}", "--strength 0")
    expect outputs.rows() == ["1,0.000,0.000,12.000,4,1,relocated,0.000,0.000,0.000,0.000,0,0"]
    expect outputs.listing() == "1,A,P,2600 1,A,S,4000 1,B,P,4000 1,C,P,7400"
  })
}

test "two stations are too few, even with four picks" with scenarios {
  with_tool(() => {
    grid = "grid east 0 10 2\ngrid north 0\ngrid depth 0\n"
    outputs =
      outputs_of("floor 4 2\nlayer 0 5 2.5\nstation A 0 0\nstation B 30 0\n{grid}", "--strength 0")
    expect outputs.rows() == [
      "1,0.000,0.000,0.000,3,1,too few stations,,,,,,",
      "2,10.000,0.000,0.000,4,2,too few stations,,,,,,",
    ]
    expect outputs.listing()
      == "1,A,P,0 1,B,P,6000 1,B,S,12000 2,A,P,2000 2,A,S,4000 2,B,P,4000 2,B,S,8000"
  })
}

test "S gives a depth that P's head waves can't" with scenarios {
  with_tool(() => {
    outputs = outputs_of(head_wave_study, "--strength 0")
    expect outputs.rows() == ["1,0.000,0.000,3.000,8,3,relocated,0.000,0.000,0.000,0.000,0,0"]
    expect outputs.listing()
      == "1,A,P,7350 1,D,P,9150 1,B,P,10350 1,E,P,11550 1,C,P,13350 1,A,S,14000 1,D,S,17000 1,B,S,19000"

    p_alone = outputs_of(head_wave_study, "--strength 0 --p-only --s-strength 20")
    expect p_alone.rows() == ["1,0.000,0.000,3.000,5,ambiguous location,,,,,,"]
    expect p_alone.listing() == "1,A,7350 1,D,9150 1,B,10350 1,E,11550 1,C,13350"
  })
}

test "an event that lumps would pull into the air is put on the surface" with scenarios {
  with_tool(() => {
    text = """
      floor 2
      layer 0 5
      station NEAR 5 0
      station NORTH 0 20
      station WEST -20 0
      station SOUTH 0 -20
      station NE 12 16
      grid east 0
      grid north 0
      grid depth 1
      lump 2 0 0 3 100
      """
    outputs = outputs_of(text, "--strength 24 --placed-only")
    expect outputs.listing() == "1,NEAR,903 1,NE,3966 1,NORTH,3995 1,SOUTH,3995 1,WEST,4002"
    expect outputs.rows() == ["1,0.000,0.000,1.000,5,relocated,0.230,-0.025,-1.000,0.231,-23,20"]
  })
}

test "three stations in a line are ambiguous, even with six picks" with scenarios {
  with_tool(() => {
    stations = "station A -9 0\nstation B 5 0\nstation C 16 0\n"
    grid = "grid east 0\ngrid north 9.6\ngrid depth 7.2\n"
    outputs = outputs_of("floor 4 2\nlayer 0 5 2.5\n{stations}{grid}", "--strength 0")
    expect outputs.rows() == ["1,0.000,9.600,7.200,6,3,ambiguous location,,,,,,"]
    expect outputs.listing() == "1,B,P,2600 1,A,P,3000 1,C,P,4000 1,B,S,5200 1,A,S,6000 1,C,S,8000"
  })
}

test "with no lumps, an event beside a short line of stations is ambiguous" with scenarios {
  with_tool(() => {
    var text = "floor 1\nlayer 0 4.5\nlayer 0.3 5.2\nlayer 3 5.9\n"
    for index, east in [0.99, 0.78, 0.09, 0.05, 0.07, 0.82, -0.87, 0.29] {
      text.add("station S{index} {east} 0\n")
    }

    outputs = outputs_of(text + "grid east -0.5\ngrid north 0.4\ngrid depth 0.2", "--strength 0")
    expect outputs.rows() == ["1,-0.500,0.400,0.200,8,ambiguous location,,,,,,"]
  })
}

// The best fit and its mirror image are 814 m apart.
test "an event that lumps pull near to a long line of stations is ambiguous" with scenarios {
  with_tool(() => {
    text = """
      floor 2
      layer 0 4.5
      layer 3 5.9
      layer 16 6.6
      layer 32 8
      station S0 38.559 51.412
      station S1 1.0266 1.3688
      station S2 26.4738 35.2984
      station S3 11.3814 15.1752
      station S4 46.0524 61.4032
      station S5 56.6472 75.5296
      grid east 50
      grid north 50
      grid depth 10
      lump 50 25 0 50 -100
      """
    outputs = outputs_of(text, "--strength 10 --lump-size 100")
    expect outputs.rows() == ["1,50.000,50.000,10.000,6,ambiguous location,,,,,,"]
  })
}

test "with no lumps, an event outside a network is ambiguous once it's far enough" with scenarios {
  with_tool(() => {
    outputs = outputs_of(small_network + "grid east -20 80 2\ngrid north -40", "--strength 0")
    expect outputs.listing()
      == "1,E,5970 1,F,6587 1,A,7500 1,D,7967 1,B,8508 1,C,9060 "
        + "2,B,13546 2,F,13705 2,A,14930 2,C,15234 2,E,15530 2,D,16571"
    expect outputs.rows() == [
      "1,-20.000,-40.000,5.000,6,relocated,-0.004,-0.014,0.024,0.015,-3,0",
      "2,80.000,-40.000,5.000,6,ambiguous location,,,,,,",
    ]
  })
}

// A place 15 km beyond the best fit is as good, but for rounding.
test "an event that lumps pull far from a small network is ambiguous" with scenarios {
  with_tool(() => {
    outputs = outputs_of(small_network + "grid east 70\ngrid north -20", "--strength 5 --seed 5")
    expect outputs.rows() == ["1,70.000,-20.000,5.000,6,ambiguous location,,,,,,"]
  })
}
