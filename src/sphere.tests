import ./samples { at }

type Step = Int where -4 <= it <= 4

fn ball_at(depth: F64) -> Sphere { Sphere { centre: at(30.0, -7.0, depth), radius: 2.0 } }

// A rival that was nearer than the radius, or in the air, would make a good answer ambiguous.
test "every place that's tried is on the sphere, and underground" (
  east: Step,
  north: Step,
  down: Step,
) {
  sphere = ball_at(each(0.0, 0.3, 2.0, 9.0))
  target = sphere.centre + at(F64(east), F64(north), F64(down))
  expect not sphere.has_low_place(100.0, place => {
    expect place.depth >= 0.0 and place.distance_to(sphere.centre).is_near(2.0, 1e-9)
    1.0 + place.distance_to(target)
  })
}

// The valley is a crease, as where a head wave overtakes the direct ray.
test "a valley that's a metre wide is found in any direction, unless it ends too soon" (
  east: Step,
  north: Step,
  down: Step,
) {
  sphere = ball_at(each(0.0, 0.3, 9.0))
  direction = at(F64(east), F64(north) + 0.5, F64(down))
  heading = direction / direction.length()
  length = each(1.99, 2.0)
  end = sphere.centre + heading * length
  is_found = sphere.has_low_place(0.1, place => {
    place.distance_to(place.nearest_on_line(sphere.centre, end)) - 0.0005
  })

  expect is_found == (length == 2.0 and end.depth >= 0.0)
}
