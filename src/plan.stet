// What to do next with every sample.
import ./ledger { Ledger, Settings }
import ./mixture { Ingredient }
import ./pools { Member }
import ./triage { Fault, Forecast, standing }
import ./units { Name, Volume }

pub data Portion { sample: Name, volume: Volume, share: F64 }

// `reads` is how deeply to sequence the pool.
pub data Pool { portions: List<Portion>, reads: F64 }

pub data Spent { sample: Name, fault: Fault }

pub data Plan {
  pools: List<Pool> = [],
  afresh: List<Spent> = [],
  waiting: List<Name> = [],
  finished: List<Name> = [],
  oversized: List<Name> = [],  // those in `pools` that need more than a whole run
}

pub fn make_plan(ledger: Ledger) -> Plan {
  forecast = Forecast(ledger)
  whole_run = F64(ledger.settings.run_reads)
  var plan = Plan {}, members = List<Member>()
  for name, sample in ledger.samples {
    match standing(ledger, forecast, name) {
      :finished => plan.finished.push(name)
      :waiting(_) => plan.waiting.push(name)
      :prepare_afresh(fault) => plan.afresh.push(Spent { sample: name, fault })
      :top_up(need) => {
        if need.reads > whole_run { plan.oversized.push(name) }
        ingredient = Ingredient {
          reads: min(need.reads, whole_run),
          reads_per_ul: need.reads_per_ul,
          left: sample.library.left,
        }

        members.push(Member {
          sample: name,
          position: members.size,
          tag: sample.library.tag,
          ingredient,
        })
      }
    }
  }

  plan.pools = pools.group(members, ledger.settings).map(pool => measure_out(pool, ledger.settings))
  plan
}

fn measure_out(members: [Member], settings: Settings) -> Pool {
  mixed = mixture.mix(members.map(member => member.ingredient), settings)
  portions = List.filled_by(members.size, at => Portion {
    sample: members[at].sample,
    volume: mixed.volumes[at],
    share: mixed.shares[at],
  })

  Pool { portions, reads: mixed.reads }
}
