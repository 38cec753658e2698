// A plain model of the volumes for one pool of fresh samples, written from NOTES.md. It works in
// whole numbers, and shares no code with the program. Volumes are in hundredths of a µl.

pub data Order { need: Int, left: Int }

// `least` is a whole number of steps.
pub data Bench { orders: List<Order>, least: Int, step: Int }

// Returns the volumes if no tube is to give more than this many tenths of what's in it.
pub fn Bench.volumes_on(self, tenths: Int) -> List<Int> {
  // Every sample gets `volume` for each `reads` that it needs.
  var volume = @least, reads = @orders.map(each => each.need).min() else panic("an empty pool")
  for each in @orders {
    if volume * each.need * 10 > each.left * tenths * reads {
      volume = each.left * tenths
      reads = each.need * 10
    }
  }

  @orders.map(each => {
    steps = (2 * volume * each.need + reads * @step) / (2 * reads * @step)
    @step * steps.clamp(@least / @step, each.left / @step)
  })
}

// Returns the reads that these volumes need, in hundredths of a read and rounded down.
pub fn Bench.fine_depth(self, volumes: [Int]) -> Int {
  var depth = 0
  for at, each in @orders {
    depth = max(depth, 100 * each.need * volumes.sum() / volumes[at])
  }

  depth
}

pub fn Bench.depth(self, volumes: [Int]) -> Int { (@fine_depth(volumes) + 50) / 100 }

pub fn Bench.depth_on(self, tenths: Int) -> Int { @depth(@volumes_on(tenths)) }
