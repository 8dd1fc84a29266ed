// The line from the first station to hear an event to the one that's farthest from it. If the
// stations are in a line at all, it's this one.
import ./geometry { Point }
import ./misfit { Reading }

// The farthest from the first station to hear the event.
pub fn farthest_station(readings: [Reading]) -> Point {
  first = readings[0].station
  readings.max_by(reading => reading.station.distance_across(first))?.station
    else panic("there's a first reading")
}

// `sideways` is a level step of one kilometre across the line.
pub type StationLine { first: Point, sideways: Point }

// There's none if the stations are all in one place.
pub fn StationLine.through(readings: [Reading]) -> StationLine? {
  first = readings[0].station
  along = farthest_station(readings) - first
  length = along.east.hypot(along.north)
  if length == 0.0 { return none }
  sideways = Point { east: -along.north, north: along.east, depth: 0.0 } / length
  StationLine { first, sideways }
}

// How far an epicentre is to the left of the line. It's negative to the right.
pub fn StationLine.offset_of(self, place: Point) -> F64 { (place - @first).dot(@sideways) }

// Moves a place straight across the line, until it has this offset.
pub fn StationLine.at_offset(self, place: Point, offset: F64) -> Point {
  place + @sideways * (offset - @offset_of(place))
}

pub fn StationLine.image_of(self, place: Point) -> Point { @at_offset(place, -@offset_of(place)) }
