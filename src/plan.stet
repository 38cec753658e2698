// What to do next with every sample.
import ./forecast { Forecast }
import ./ledger { Ledger, awaits_counts, has_enough_reads }
import ./mixture { Ingredient, follows_from_volumes }
import ./pools { Member, can_be_pooled, times_in }
import ./settings { Settings }
import ./tags { positions_apart }
import ./triage { Fault, has_fault, is_faultless, standing }
import ./units { Name, Volume }

pub data Portion { sample: Name, volume: Volume, share: F64 }

// `depth` is the reads that the pool needs, without the margin.
pub data Pool { portions: List<Portion>, depth: Int }

pub data Spent { sample: Name, fault: Fault }

// A pooled library that isn't exhausted yet, but whose planned reads pass the limit on duplicates.
pub data Doubt { sample: Name, duplicate_share: F64 }

pub data Plan {
  pools: List<Pool> = [],
  afresh: List<Spent> = [],
  waiting: List<Name> = [],
  finished: List<Name> = [],
  shelved: List<Name> = [],
  oversized: List<Name> = [],  // those in `pools` that need more than a whole run
  doubts: List<Doubt> = [],
}

spec fn times_in_pool(pool: Pool, name: Name) -> Int {
  pool.portions.count(portion => portion.sample == name)
}

spec fn times_listed(plan: Plan, name: Name) -> Int {
  plan.pools.sum(pool => times_in_pool(pool, name))
    + plan.afresh.count(spent => spent.sample == name)
    + plan.waiting.count(each => each == name)
    + plan.finished.count(each => each == name)
    + plan.shelved.count(each => each == name)
}

spec fn can_be_pipetted(ledger: Ledger, portion: Portion) -> Bool {
  ledger.samples.get(portion.sample) is some(sample)
    and ledger.settings.min_volume <= portion.volume <= sample.library.left
    and portion.volume.units % ledger.settings.volume_step.units == 0
}

spec fn can_be_told_apart(ledger: Ledger, one: Name, other: Name) -> Bool {
  ledger.samples.get(one) is some(first)
    and ledger.samples.get(other) is some(second)
    and positions_apart(first.library.tag, second.library.tag) >= ledger.settings.min_distance
}

spec fn is_current(ledger: Ledger, member: Member) -> Bool {
  ledger.samples.get(member.sample) is some(sample)
    and member.tag == sample.library.tag
    and member.ingredient.left == sample.library.left
    and member.ingredient.has_enough_left(ledger.settings)
}

pub fn make_plan(ledger: Ledger) -> Plan {
  claim every pool in result.pools {
    every portion in pool.portions { can_be_pipetted(ledger, portion) }
  }

  claim every pool in result.pools {
    every one in pool.portions {
      every other in pool.portions {
        one.sample == other.sample or can_be_told_apart(ledger, one.sample, other.sample)
      }
    }
  }

  // No sample is forgotten, and no tube is drawn on twice, which could add up to more than it
  // holds.
  claim every name: Name {
    times_listed(result, name) == if ledger.samples.has(name) { 1 } else { 0 }
  }

  // Since each is listed once, a shelved sample is never pooled or given up on.
  claim every name, sample in ledger.samples { result.shelved.has(name) == sample.is_shelved }

  // No sample is called finished too soon, and none that is finished uses up any more liquid.
  claim every name, sample in ledger.samples {
    result.finished.has(name) == (not sample.is_shelved and has_enough_reads(ledger, name))
  }

  // Any other sample waits if and only if it's in a pool that has no counts yet.
  claim every name, sample in ledger.samples {
    result.waiting.has(name)
      == (not sample.is_shelved
        and not has_enough_reads(ledger, name)
        and awaits_counts(ledger.runs, name))
  }

  // A library is given up on only for a fault that it has, and one with a fault is never pooled.
  claim every spent in result.afresh {
    has_fault(ledger, Forecast(ledger), spent.sample, spent.fault)
  }

  claim every pool in result.pools {
    every portion in pool.portions { is_faultless(ledger, Forecast(ledger), portion.sample) }
  }

  forecast = Forecast(ledger)
  whole_run = F64(ledger.settings.run_reads)
  var plan = Plan {}, members = List<Member>()
  for name, sample in ledger.samples {
    invariant every member in members { is_current(ledger, member) }
    invariant every member in members { is_faultless(ledger, forecast, member.sample) }
    invariant every spent in plan.afresh { has_fault(ledger, forecast, spent.sample, spent.fault) }
    invariant plan.pools.is_empty()
    invariant every each, given in ledger.samples {
      plan.shelved.has(each) == (not _rest.has(each) and given.is_shelved)
    }

    invariant every each, given in ledger.samples {
      plan.finished.has(each)
        == (not _rest.has(each) and not given.is_shelved and has_enough_reads(ledger, each))
    }

    invariant every each, given in ledger.samples {
      plan.waiting.has(each)
        == (not _rest.has(each)
          and not given.is_shelved
          and not has_enough_reads(ledger, each)
          and awaits_counts(ledger.runs, each))
    }

    invariant every each: Name {
      times_listed(plan, each) + times_in(members, each)
        == if ledger.samples.has(each) and not _rest.has(each) { 1 } else { 0 }
    }

    spec was_listed = plan
    spec was_pooled = members
    match standing(ledger, forecast, name) {
      :shelved => plan.shelved.push(name)
      :finished | :close_enough => plan.finished.push(name)
      :waiting(_) => plan.waiting.push(name)
      :prepare_afresh(fault) => plan.afresh.push(Spent { sample: name, fault })
      :top_up(top_up) => {
        if mixture.exceeds_run(top_up.need, ledger.settings) { plan.oversized.push(name) }
        if top_up.duplicate_share > F64(ledger.settings.max_duplicates) / 100.0 {
          plan.doubts.push(Doubt { sample: name, duplicate_share: top_up.duplicate_share })
        }

        ingredient = Ingredient {
          need: min(top_up.need, whole_run),
          reads_per_ul: top_up.reads_per_ul,
          left: sample.library.left,
        }

        members.push(Member {
          sample: name,
          position: members.size,
          tag: sample.library.tag,
          ingredient,
        })
      }
    }

    // This sample has been listed once, and no other has.
    prove every each: Name {
      times_listed(plan, each) + times_in(members, each)
        == times_listed(was_listed, each)
          + times_in(was_pooled, each)
          + if each == name { 1 } else { 0 }
    }
  }

  groups = pools.group(members, ledger.settings)
  prove every group in groups {
    every member in group {
      is_current(ledger, member) and is_faultless(ledger, forecast, member.sample)
    }
  }

  plan.pools = groups.map(group => measure_out(group, ledger.settings))
  prove every name: Name {
    plan.pools.sum(pool => times_in_pool(pool, name)) == groups.sum(group => times_in(group, name))
  }

  plan
}

fn measure_out(members: [Member], settings: Settings) -> Pool {
  proved require can_be_pooled(members, settings)
  claim result.portions.size == members.size
  claim every name: Name { times_in_pool(result, name) == times_in(members, name) }
  claim every at, portion in result.portions {
    portion.sample == members[at].sample
      and settings.min_volume <= portion.volume <= members[at].ingredient.left
      and portion.volume.units % settings.volume_step.units == 0
  }

  // The volumes, the shares and the depth all come from one mixture of these libraries.
  claim any mixture.for_pipetting returned mixed {
    follows_from_volumes(mixed, members.map(member => member.ingredient))
      and result.depth == mixed.depth
      and every at, portion in result.portions {
        portion.volume == mixed.volumes[at] and identical(portion.share, mixed.shares[at])
      }
  }

  mixed = mixture.for_pipetting(members.map(member => member.ingredient), settings)
  portions = List.filled_by(members.size, at => Portion {
    sample: members[at].sample,
    volume: mixed.volumes[at],
    share: mixed.shares[at],
  })

  Pool { portions, depth: mixed.depth }
}

// Records that differ only in their margin have the same samples pooled.
pub proof fn margin_pools_the_same(one: Ledger, other: Ledger, name: Name) {
  require identical(one.samples, other.samples) and identical(one.runs, other.runs)
  require one.settings == Settings { ..other.settings, margin: one.settings.margin }
  require one.samples.has(name)
  claim identical(standing(one, Forecast(one), name), standing(other, Forecast(other), name))
}
