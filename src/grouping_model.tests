// A plain model of how fresh samples are grouped, which shares no code with the program. The needs
// are chosen so that every volume is exact, which makes a pool's depth the same as its total need.

pub table Appetite | target: Int {
  crumb            | 500
  small            | 1000
  medium           | 2000
  large            | 4000
  larger           | 5000
  most             | 8000
  whole_run        | 10_000
  over_a_run       | 25_000
}

pub type Base = a | c | g | t
pub data Entry { bases: [Base; 6], appetite: Appetite }
pub type Plate = List<Entry> where it.size <= 12

fn Entry.need(self) -> Int { min(@appetite.target, 10_000) }

fn total_need(plate: Plate, pool: [Int]) -> Int { pool.sum(at => plate[at].need()) }

fn fits(plate: Plate, pool: [Int], newcomer: Int) -> Bool {
  total_need(plate, pool) + plate[newcomer].need() <= 10_000
    and pool.all(
      other => [0, 1, 2, 3, 4, 5].count(at => plate[other].bases[at] != plate[newcomer].bases[at])
        >= 3
    )
}

fn shared_depths(plate: Plate, pools: [List<Int>]) -> List<Int> {
  pools.filter(pool => pool.size > 1).map(pool => total_need(plate, pool))
}

// Returns each pool's places in the list.
pub fn model_grouping(plate: Plate, margin: Int) -> List<List<Int>> {
  order = List.filled_by(plate.size, at => Int(at)).sorted_by(at => (-plate[at].need(), at))
  var first = List<List<Int>>()
  for sample in order {
    if not first.any(pool => fits(plate, pool, sample)) { first.push([]) }
    first[first.find_where(pool => fits(plate, pool, sample)) else panic("one has room")].push(
      sample
    )
  }

  if shared_depths(plate, first).all(depth => depth * (100 + margin) <= 100 * 10_000) {
    return first
  }

  var second = List.filled(first.size, List<Int>())
  for sample in order {
    open = List.filled_by(second.size, at => Int(at)).filter(at => fits(plate, second[at], sample))
    (_, chosen) =
      open.map(at => (total_need(plate, second[at]), at)).sorted().first() else return first
    second[chosen].push(sample)
  }

  deepest = shared_depths(plate, first).max() else panic("a shared pool was cut")
  if shared_depths(plate, second).all(depth => depth < deepest) { second } else { first }
}
