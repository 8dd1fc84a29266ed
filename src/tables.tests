import ./arrivals { Pick, Picks }
import ./locator { Failure }
import ./samples { at, failed, relocated }

fn events() -> List<Event> {
  [
    Event {
      ..relocated(at(10.0, -5.0, 8.0), at(13.0, -9.0, 6.5), time: 0.1204, rms: 0.0317),
      picks: Picks([
        Pick { station: 0, wave: :p, ms: 2500 },
        Pick { station: 1, wave: :p, ms: 900 },
      ]),
    },
    failed(at(0.0, 0.0, 8.0), :too_few_stations),
    relocated(at(0.0, 1.0, 2.0), at(-0.0001, 1.0, 2.5), time: -0.0001),
  ]
}

test "every event has a row, with its errors or its reason" {
  expect errors(events(), has_s: false).lines() == [
    "event,east_km,north_km,depth_km,picks,status,east_error_km,north_error_km,depth_error_km,epicentre_error_km,time_error_ms,rms_ms",
    "1,10.000,-5.000,8.000,2,relocated,3.000,-4.000,-1.500,5.000,120,32",
    "2,0.000,0.000,8.000,0,too few stations,,,,,,",
    "3,0.000,1.000,2.000,0,relocated,0.000,0.000,0.500,0.000,0,0",
  ]
}

test "each failure has its own reason" {
  rows =
    errors(Failure.all.map(failure => failed(at(0.0, 0.0, 8.0), failure)), has_s: false).lines()
  expect rows[1..] == [
    "1,0.000,0.000,8.000,0,too few stations,,,,,,",
    "2,0.000,0.000,8.000,0,did not converge,,,,,,",
    "3,0.000,0.000,8.000,0,ambiguous location,,,,,,",
    "4,0.000,0.000,8.000,0,missed the best fit,,,,,,",
  ]
}

test "picks are listed by event and then by time" {
  stations = [
    Station { name: "A", east: 0.0, north: 0.0 },
    Station { name: "B,2", east: 1.0, north: 0.0 },
  ]
  expect picks(stations, events(), has_s: false)
    == "event,station,arrival_ms\n1,\"B,2\",900\n1,A,2500\n"
}

expect summary(events())
  == "2 of 3 events relocated, median error 2.50 km across and 1.00 km in depth"

expect summary(events()[1..2]) == "0 of 1 event relocated"
expect summary(List.filled(1500, events()[0])).starts_with("1,500 of 1,500 events relocated")

// The sum is in whole numbers, so it shares no rounding with the summary's.
fn worded(metres: Int) -> Text {
  if metres < 100 { return "{metres} m" }
  hundredths = (metres + 5) / 10
  "{hundredths / 100}.{(hundredths % 100).zero_pad(2)} km"
}

test "each median is in whole metres if it's under 0.1 km" (east: u8, down: u16) {
  (across, deeper) = (each(Int(east), 99, 100), each(Int(down), 0, 99, 100))
  found = at(F64(across) + 0.1, 0.0, F64(deeper) + 0.1) / 1000.0
  expect summary([relocated(at(0.0, 0.0, 0.0), found)])
    == "1 of 1 event relocated, median error {worded(across)} across and {worded(deeper)} in depth"
}
