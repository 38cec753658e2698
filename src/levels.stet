// Finds the levels of some points from measurements of the gaps between them, by weighted least
// squares.
//
// It solves for them directly. Adjusting them in rounds is simpler, but takes millions of rounds
// where a light measurement is all that joins two heavy ones.

// The level of `point` was measured to be `gap` above that of `earlier`.
pub data Measurement { point: Size, earlier: Size, gap: F64, weight: F64 } where earlier < point

// Levels can only be compared within a group, which is the points that measurements join up. A
// group is known by its first point, whose level is 0.
pub data Level { group: Size, value: F64 }

// All the measurements between two points, added up.
data Link { weight: F64 = 0.0, weighted_gap: F64 = 0.0 }

// Each point's links to the points before it.
type Links = List<Map<Size, Link>>

pub fn fit(point_count: Size, measurements: [Measurement]) -> List<Level> {
  var links: Links = List.filled(point_count, Map<Size, Link>())
  for each in measurements {
    edit link = links[each.point].get_or_insert(each.earlier, Link {})
    link.weight += each.weight
    link.weighted_gap += each.weight * each.gap
  }

  for point in reverse 0..point_count { bypass(edit links, point) }

  var levels = List<Level>()
  for point, own in links {
    var group = point, weight = 0.0, weighted_level = 0.0
    for earlier, link in own {
      group = levels[earlier].group
      weight += link.weight
      weighted_level += link.weight * levels[earlier].value + link.weighted_gap
    }

    levels.push(Level { group, value: if own.is_empty() { 0.0 } else { weighted_level / weight } })
  }

  levels
}

// Links each pair of a point's neighbors by what it says about the gap between them, so that the
// points before it can be fitted without it.
fn bypass(edit links: Links, point: Size) {
  own = links[point]
  total = own.values().sum(link => link.weight)
  for one, to_one in own {
    for other, to_other in own {
      if other >= one { continue }

      edit link = links[one].get_or_insert(other, Link {})
      link.weight += to_one.weight * to_other.weight / total
      link.weighted_gap += (
        to_one.weight * to_other.weighted_gap - to_other.weight * to_one.weighted_gap
      ) / total
    }
  }
}
