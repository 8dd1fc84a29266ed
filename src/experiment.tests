import ./samples { at, continent, failed, lumpy, regional, relocated }

expect relocated(at(1.0, 2.0, 10.0), at(4.0, 1.0, 12.0)).mislocation() == at(3.0, -1.0, 2.0)
expect failed(at(1.0, 2.0, 10.0), :ambiguous).mislocation() is none

fn total_error(strength: crust.Strength) -> F64 {
  truths = List.filled_by(12, i => at(6.0 * F64(i) - 33.0, 20.0 - 4.0 * F64(i), 10.0))
  run(lumpy(continent(), strength), regional(), truths).sum(event => {
    :located(found, _) = event.outcome else panic("every event is inside the network")
    found.point.distance_to(event.truth)
  })
}

test "weak lumps pull events off in proportion to their strength" {
  expect total_error(0) < 12.0 * 0.02
  expect total_error(1) > 12.0 * 0.1
  expect (total_error(2) / total_error(1)).is_near(2.0, 0.3)
}

test "an event that fails doesn't affect the others" {
  network = Network { ..regional(), range: 90.0 }
  (inside, outside) = (at(0.0, 0.0, 10.0), at(500.0, 0.0, 10.0))
  events = run(lumpy(continent(), 5), network, [outside, inside, outside])
  expect events.map(event => event.picks.list.size) == [0, 9, 0]
  expect events[1] == run(lumpy(continent(), 5), network, [inside])[0]
}
