// Groups samples into pools that each fit in one run and keep their tags apart.
import ./margins
import ./mixture { Ingredient }
import ./settings { Settings }
import ./tags { Tag, positions_apart }
import ./units { Name }

// `position` is the sample's place in the lab's list.
pub data Member { sample: Name, position: Size, tag: Tag, ingredient: Ingredient }

pub spec fn can_be_pooled(members: [Member], settings: Settings) -> Bool {
  every member in members { member.ingredient.has_enough_left(settings) }
}

pub spec fn are_apart(pool: [Member], required: Int) -> Bool {
  every one in pool {
    every other in pool {
      one.sample == other.sample or positions_apart(one.tag, other.tag) >= required
    }
  }
}

pub spec fn times_in(members: [Member], name: Name) -> Int {
  members.count(member => member.sample == name)
}

spec fn is_among(member: Member, members: [Member]) -> Bool {
  any given in members { identical(given, member) }
}

// Takes the neediest first, and puts each in the first pool that has room for it. That's usually
// the fewest pools, but not always. If that leaves a pool of several samples too full for its
// margin, the samples are spread over the same number of pools, where that helps.
pub fn group(members: [Member], settings: Settings) -> List<List<Member>> {
  proved require can_be_pooled(members, settings)
  claim every pool in result { are_apart(pool, settings.min_distance) }
  claim every pool in result {
    every member in pool { is_among(member, members) }
  }

  claim every name: Name {
    result.sum(pool => times_in(pool, name)) == times_in(members, name)
  }

  // A margin never costs another run.
  claim result.size == first_fit(by_need(members), Settings { ..settings, margin: 0 }).size

  neediest_first = by_need(members)
  packed = first_fit(neediest_first, settings).map(in_list_order)

  // A single pool could only be dealt again as it is.
  if packed.size == 1 { return packed }

  // If any of these pools has its margin cut, the deepest does.
  deepest = deepest_shared(packed, settings) else return packed
  if margins.request_for(deepest, settings).cut_to is none { return packed }

  dealt = deal(neediest_first, packed.size, settings) else return packed
  spread = dealt.map(in_list_order)
  if deepest_shared(spread, settings) is some(depth) and depth < deepest { spread } else { packed }
}

// Ties stay in list order.
fn by_need(members: [Member]) -> List<Member> { members.sorted_by(each => -each.ingredient.need) }

// Returns the greatest depth among the pools of several samples, if there are any.
fn deepest_shared(pools: [List<Member>], settings: Settings) -> Int? {
  proved require every pool in pools { can_be_pooled(pool, settings) }

  var depths = List<Int>()
  for pool in pools {
    if pool.size < 2 { continue }
    depths.push(mixture.for_grouping(pool.map(each => each.ingredient), settings).depth)
  }

  depths.max()
}

fn in_list_order(pool: List<Member>) -> List<Member> {
  claim every member in result { is_among(member, pool) }
  claim every name: Name { times_in(result, name) == times_in(pool, name) }

  pool.sorted_by(each => each.position)
}

fn first_fit(members: [Member], settings: Settings) -> List<List<Member>> {
  proved require can_be_pooled(members, settings)
  claim every pool in result { are_apart(pool, settings.min_distance) }
  claim every pool in result {
    every member in pool { is_among(member, members) }
  }

  claim every name: Name {
    result.sum(pool => times_in(pool, name)) == times_in(members, name)
  }

  var pools = List<List<Member>>()
  for placed, member in members {
    // A member joins a pool only if its tag is apart from all that are there.
    invariant every pool in pools { are_apart(pool, settings.min_distance) }

    invariant every name: Name {
      pools.sum(pool => times_in(pool, name)) == times_in(members[..placed], name)
    }

    if pools.find_where(pool => can_join(pool, member, settings)) is some(at) {
      pools[at].push(member)
    } else {
      pools.push([member])
    }
  }

  pools
}

// Puts each member in the least needy pool that it can join. Returns none if one can join no pool.
fn deal(members: [Member], pool_count: Size, settings: Settings) -> List<List<Member>>? {
  proved require can_be_pooled(members, settings)
  claim if result is some(dealt) {
    dealt.size == pool_count
      and (every pool in dealt { are_apart(pool, settings.min_distance) })
      and (every pool in dealt {
        every member in pool { is_among(member, members) }
      })
      and every name: Name {
        dealt.sum(pool => times_in(pool, name)) == times_in(members, name)
      }
  }

  var pools = List.filled(pool_count, List<Member>())
  for placed, member in members {
    invariant pools.size == pool_count
    invariant every pool in pools { are_apart(pool, settings.min_distance) }
    invariant every name: Name {
      pools.sum(pool => times_in(pool, name)) == times_in(members[..placed], name)
    }

    at = try least_needy_to_join(pools, member, settings)
    pools[at].push(member)
  }

  pools
}

// Ties go to the first pool, even if rounding has left the totals a hair apart.
fn least_needy_to_join(pools: [List<Member>], newcomer: Member, settings: Settings) -> Size? {
  proved require every pool in pools { can_be_pooled(pool, settings) }
  proved require newcomer.ingredient.has_enough_left(settings)
  claim if result is some(at) { at < pools.size and can_join(pools[at], newcomer, settings) }

  var chosen: Size? = none, least = F64.infinity()
  for at, pool in pools {
    needed = pool.sum(each => each.ingredient.need)
    if mixture.exceeds(least, needed) and can_join(pool, newcomer, settings) {
      chosen = at
      least = needed
    }
  }

  chosen
}

fn can_join(pool: [Member], newcomer: Member, settings: Settings) -> Bool {
  proved require can_be_pooled(pool, settings)
  proved require newcomer.ingredient.has_enough_left(settings)
  claim if result {
    every member in pool {
      positions_apart(member.tag, newcomer.tag) >= settings.min_distance
    }
  }

  // No mixture can do with fewer reads than this, and it's much quicker to work out.
  needed = pool.sum(each => each.ingredient.need) + newcomer.ingredient.need
  if mixture.exceeds_run(needed, settings) { return false }
  if pool.any(each => each.tag.distance(newcomer.tag) < settings.min_distance) { return false }

  var ingredients = pool.map(each => each.ingredient)
  ingredients.push(newcomer.ingredient)
  mixture.for_grouping(ingredients, settings).fits_in_run(settings)
}
