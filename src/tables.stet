// The results as text: CSV tables of the errors and of the picks, and a line that sums them up.
import csv
import ./arrivals { Station }
import ./experiment { Event }

// Rounding first keeps a tiny negative number from printing as -0.000.
fn fixed(value: F64, places: Int) -> Text { (value.round_to(places) + 0.0).to_fixed(places) }

fn km(value: F64) -> Text { fixed(value, 3) }

fn ms(seconds: F64) -> Text { fixed(1000.0 * seconds, 0) }

const event_columns: List<Text> = ["event", "east_km", "north_km", "depth_km", "picks"]

const error_columns: List<Text> = [
  "east_error_km",
  "north_error_km",
  "depth_error_km",
  "epicentre_error_km",
  "time_error_ms",
  "rms_ms",
]

// The cell of a column that's only there when S is in use.
fn s_cell(has_s: Bool, cell: Str) -> List<Text> {
  if has_s { [Text(cell)] } else { [] }
}

// The status, and then the errors, which are blank for an event that failed.
fn outcome_cells(event: Event) -> List<Text> {
  match event.outcome {
    :failed(failure) => [Text(failure.reason)] + error_columns.map(_ => Text(""))
    :located(found, rms) => {
      error = event.mislocation() else panic("the event was located")
      [
        "relocated",
        km(error.east),
        km(error.north),
        km(error.depth),
        km(error.length_across()),
        ms(found.time),
        ms(rms),
      ]
    }
  }
}

pub fn errors(events: [Event], has_s: Bool) -> Text {
  var out = csv.Writer.for_programs(',', line_ending: :lf)
  out.write_row(event_columns + s_cell(has_s, "s_picks") + ["status"] + error_columns)
  for index, event in events {
    truth = event.truth
    cells: List<Text> = [
      "{index + 1}",
      km(truth.east),
      km(truth.north),
      km(truth.depth),
      "{event.picks.list.size}",
    ]
    out.write_row(cells + s_cell(has_s, "{event.picks.count(:s)}") + outcome_cells(event))
  }

  out.take_text()
}

pub fn picks(stations: [Station], events: [Event], has_s: Bool) -> Text {
  var out = csv.Writer.for_programs(',', line_ending: :lf)
  out.write_row(["event", "station"] + s_cell(has_s, "phase") + ["arrival_ms"])
  for index, event in events {
    for pick in event.picks.list {
      cells: List<Text> = ["{index + 1}", stations[pick.station].name]
      out.write_row(cells + s_cell(has_s, pick.wave.phase) + ["{pick.ms}"])
    }
  }

  out.take_text()
}

fn median(values: [F64]) -> F64 {
  require not values.is_empty()

  ordered = values.sorted_by(value => value)
  (ordered[(ordered.size - 1) / 2] + ordered[ordered.size / 2]) / 2.0
}

fn length(value: F64) -> Text {
  if value < 0.1 { "{fixed(1000.0 * value, 0)} m" } else { "{fixed(value, 2)} km" }
}

pub fn summary(events: [Event]) -> Text {
  mislocations = events.filter_map(event => event.mislocation())
  count =
    "{mislocations.size.with_commas()} of {events.size.with_noun("event", "events")} relocated"
  if mislocations.is_empty() { return count }
  across = median(mislocations.map(error => error.east.hypot(error.north)))
  down = median(mislocations.map(error => error.depth.abs()))
  "{count}, median error {length(across)} across and {length(down)} in depth"
}
