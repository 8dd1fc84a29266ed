import ./geiger { Hypocentre }
import ./samples { at, continent, half_space }
import ./waves { p_only }

// Whether a fit `km` deeper than the best of four picks is a rival, if its misfit is more by
// `ms_squared`.
fn is_rival(km: F64, ms_squared: F64) -> Bool {
  best = Fit {
    hypocentre: Hypocentre { point: at(0.0, 0.0, 5.0), time: 0.0 },
    misfit: 0.01,
    is_settled: true,
  }

  other = Fit {
    ..best,
    hypocentre: Hypocentre { point: at(0.0, 0.0, 5.0 + km), time: 0.0 },
    misfit: 0.01 + ms_squared / 1e6,
  }

  has_rival(contenders_among([best, other], best, pick_count: 4), best.hypocentre.point)
}

// Rounding four picks can add up to 1 square millisecond.
test is_rival {
  1.0, 0.99  => true
  50.0, 1.01 => false
  0.99, 0.0  => false
}

// Whether a place is mirrored by stations at (-3, 7), (0, 11), and `third`.
fn is_mirrored_with(third: Point, place: Point) -> Bool {
  stations = [at(-3.0, 7.0, 0.0), at(0.0, 11.0, 0.0), third]
  is_mirrored(
    p_only(continent()),
    stations.map(station => Reading { station, wave: :p, seconds: 0.0 }),
    place,
  )
}

test is_mirrored_with {
  at(6.0, 19.0, 0.0), at(20.0, 0.0, 5.0)       => true
  at(6.0, 19.0, 0.0), at(0.04, 10.97, 5.0)     => true
  at(6.0, 19.0, 0.0), at(0.0392, 10.9706, 5.0) => false
  at(6.0, 19.1, 0.0), at(20.0, 0.0, 5.0)       => false
}

test "stations in one place mirror a place that's 50 m from them" {
  readings = List.filled(4, Reading { station: at(1.0, 1.0, 0.0), wave: :p, seconds: 0.0 })
  expect is_mirrored(p_only(half_space()), readings, at(1.03, 1.04, 2.0))
  expect not is_mirrored(p_only(half_space()), readings, at(1.03, 1.039, 2.0))
}
