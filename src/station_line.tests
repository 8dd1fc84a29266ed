import ./samples { at }

fn line_through(stations: [Point]) -> StationLine? {
  StationLine.through(stations.map(station => Reading { station, wave: :p, seconds: 0.0 }))
}

expect line_through([at(1.0, 2.0, 0.0), at(1.0, 2.0, 0.0)]) is none

test "an image is as far across the line to the farthest station, at the same depth" {
  line = line_through([at(1.0, 2.0, 0.0), at(9.0, 2.0, 0.0), at(3.0, 4.0, 0.0)])
    else panic("the stations are apart")
  expect line.offset_of(at(20.0, 5.0, 7.0)) == 3.0
  expect line.image_of(at(20.0, 5.0, 7.0)) == at(20.0, -1.0, 7.0)
}
