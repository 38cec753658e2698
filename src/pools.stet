// Groups samples into pools that each fit in one run and keep their tags apart.
import ./ledger { Settings }
import ./mixture { Ingredient }
import ./tags { Tag, positions_apart }
import ./units { Name }

// `position` is the sample's place in the lab's list.
pub data Member { sample: Name, position: Size, tag: Tag, ingredient: Ingredient }

pub spec fn are_apart(pool: [Member], required: Int) -> Bool {
  every one in pool {
    every other in pool {
      one.sample == other.sample or positions_apart(one.tag, other.tag) >= required
    }
  }
}

pub spec fn times_in(members: [Member], name: Name) -> Int {
  members.count(member => member.sample == name)
}

spec fn is_among(member: Member, members: [Member]) -> Bool {
  any given in members { identical(given, member) }
}

// Takes the neediest first, and puts each in the first pool that has room for it. That's usually
// the fewest pools, but not always.
pub fn group(members: [Member], settings: Settings) -> List<List<Member>> {
  proved require every member in members { member.ingredient.left >= settings.min_volume }
  claim every pool in result { are_apart(pool, settings.min_distance) }
  claim every pool in result {
    every member in pool { is_among(member, members) }
  }

  claim every name: Name {
    result.sum(pool => times_in(pool, name)) == times_in(members, name)
  }

  first_fit(members.sorted_by(each => -each.ingredient.reads), settings).map(in_list_order)
}

fn in_list_order(pool: List<Member>) -> List<Member> {
  claim every member in result { is_among(member, pool) }
  claim every name: Name { times_in(result, name) == times_in(pool, name) }

  pool.sorted_by(each => each.position)
}

fn first_fit(members: [Member], settings: Settings) -> List<List<Member>> {
  proved require every member in members { member.ingredient.left >= settings.min_volume }
  claim every pool in result { are_apart(pool, settings.min_distance) }
  claim every pool in result {
    every member in pool { is_among(member, members) }
  }

  claim every name: Name {
    result.sum(pool => times_in(pool, name)) == times_in(members, name)
  }

  var pools = List<List<Member>>()
  for placed, member in members {
    invariant every pool in pools { are_apart(pool, settings.min_distance) }

    invariant every name: Name {
      pools.sum(pool => times_in(pool, name)) == times_in(members[..placed], name)
    }

    if pools.find_where(pool => can_join(pool, member, settings)) is some(at) {
      pools[at].push(member)
    } else {
      pools.push([member])
    }
  }

  pools
}

fn can_join(pool: [Member], newcomer: Member, settings: Settings) -> Bool {
  proved require every member in pool { member.ingredient.left >= settings.min_volume }
  proved require newcomer.ingredient.left >= settings.min_volume
  claim if result {
    every member in pool {
      positions_apart(member.tag, newcomer.tag) >= settings.min_distance
    }
  }

  // No mixture can do with fewer reads than this, and it's much quicker to work out.
  needed = pool.sum(each => each.ingredient.reads) + newcomer.ingredient.reads
  if mixture.exceeds_run(needed, settings) { return false }
  if pool.any(each => each.tag.distance(newcomer.tag) < settings.min_distance) { return false }

  var ingredients = pool.map(each => each.ingredient)
  ingredients.push(newcomer.ingredient)
  mixture.mix(ingredients, settings).fits_in_run(settings)
}
