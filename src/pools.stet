// Groups samples into pools that each fit in one run and keep their tags apart.
import ./ledger { Settings }
import ./mixture { Ingredient }
import ./tags { Tag }
import ./units { Name }

// `position` is the sample's place in the lab's list.
pub data Member { sample: Name, position: Size, tag: Tag, ingredient: Ingredient }

// Takes the neediest first, and puts each in the first pool that has room for it. That's usually
// the fewest pools, but not always.
pub fn group(members: [Member], settings: Settings) -> List<List<Member>> {
  var pools = List<List<Member>>()
  for member in members.sorted_by(each => -each.ingredient.reads) {
    if pools.find_where(pool => can_join(pool, member, settings)) is some(at) {
      pools[at].push(member)
    } else {
      pools.push([member])
    }
  }

  pools.map(pool => pool.sorted_by(each => each.position))
}

fn can_join(pool: [Member], newcomer: Member, settings: Settings) -> Bool {
  // No mixture can do with fewer reads than this, and it's much quicker to work out.
  needed = pool.sum(each => each.ingredient.reads) + newcomer.ingredient.reads
  if needed > F64(settings.run_reads) { return false }
  if pool.any(each => each.tag.distance(newcomer.tag) < settings.min_distance) { return false }

  var ingredients = pool.map(each => each.ingredient)
  ingredients.push(newcomer.ingredient)
  mixture.mix(ingredients, settings).fits_in_run(settings)
}
