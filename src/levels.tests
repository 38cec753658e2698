type Point = Int where 0 <= it <= 7
type Gap = Int where -20 <= it <= 20
type Weight = Int where 1 <= it <= 1000

test "a heavier measurement counts for more" {
  levels = fit(3, [
    Measurement { point: 1, earlier: 0, gap: 4.0, weight: 3.0 },
    Measurement { point: 1, earlier: 0, gap: 8.0, weight: 1.0 },
  ])

  expect levels.map(level => (level.group, level.value)) == [(0, 0.0), (0, 5.0), (2, 0.0)]
}

// At the least-squares answer, the weighted errors at each point cancel out.
test "no point can be moved to fit the measurements better" (
  drawn: List<(Point, Point, Gap, Weight)>,
) {
  var measurements = List<Measurement>()
  for (point, earlier, gap, weight) in drawn {
    if earlier >= point { continue }
    measurements.push(Measurement { point, earlier, gap: F64(gap), weight: F64(weight) })
  }

  levels = fit(8, measurements)
  var errors = List.filled(8, 0.0)
  for each in measurements {
    expect levels[each.point].group == levels[each.earlier].group
    error = each.weight * (levels[each.point].value - levels[each.earlier].value - each.gap)
    errors[each.point] += error
    errors[each.earlier] -= error
  }

  expect errors.all(error => error.abs() < 1e-6)
}
