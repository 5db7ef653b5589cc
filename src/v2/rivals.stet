// Finds a run's cheapest recipe, given one that has been tried, and without trying most others.
//
// A floor is a cost that no recipe of a family is below. The claims here show that ruling recipes
// out by floors never loses the best one, provided that the bounds hold for the run's batches.
import ../normals as plain
import ../recipes { Recipe }
import ../records { record_size }
import ./batches { batch_at, Batch, batch_bytes }
import ./bounds { Family, family_of, narrow_families_of }

pub const families: List<Family> = list_families()

fn list_families() -> List<Family> {
  var list = List<Family>()
  for recipe in recipes.all { list.push_unique(family_of(recipe)) }
  list
}

// Returns where the family of the recipe at this position is in `families`.
pub fn family_position(position: Int) -> Int {
  claim 0 <= result < families.size and families[result] == family_of(recipes.all[position])

  families.find(family_of(recipes.all[position])) else panic("every family is listed")
}

// The correction bits that the recipe at this position needs for a whole run.
pub spec fn run_cost(position: Int, triangles: [u8]) -> Int {
  require 0 <= position < recipes.all.size

  cost_of_batches(recipes.all[position], triangles, batch_count(triangles))
}

pub spec fn cost_of_batches(recipe: Recipe, triangles: [u8], count: Int) -> Int {
  range_list(0, count).sum(number => batch_at(triangles, number).cost(recipe))
}

pub spec fn batch_count(triangles: [u8]) -> Int { triangles.size.ceil_div(batch_bytes) }

pub spec fn bounds_hold(triangles: [u8]) -> Bool {
  every number in 0..batch_count(triangles) { bounds.hold_for(batch_at(triangles, number)) }
}

// Whether no recipe costs less than its family's floor, on a run's first `count` batches.
pub spec fn are_floors(floors: [Int], triangles: [u8], count: Int) -> Bool {
  floors.size == families.size
    and if bounds_hold(triangles) {
      every i in 0..families.size { is_floor(floors[i], families[i], triangles, count) }
    }
}

spec fn is_floor(floor: Int, family: Family, triangles: [u8], count: Int) -> Bool {
  every recipe: Recipe {
    if family.has(recipe) { floor <= cost_of_batches(recipe, triangles, count) }
  }
}

// Tries the recipes that the floors don't rule out. `cost` is that of `chosen`, which wins a tie.
// Both it and the result are positions in `recipes.all`.
pub fn best(triangles: [u8], chosen: Int, cost: Int, floors: [Int]) -> Int {
  proved require triangles.size % record_size == 0
  proved require 0 <= chosen < recipes.all.size and cost == run_cost(chosen, triangles)
  proved require are_floors(floors, triangles, batch_count(triangles))
  claim 0 <= result < recipes.all.size
  claim if bounds_hold(triangles) {
    every other in 0..recipes.all.size { run_cost(result, triangles) <= run_cost(other, triangles) }
  }

  loaded = load_all(triangles)
  var candidates: List<Int> = [chosen], narrow_floors = Map<Family, Int>()
  for rival in 0..recipes.all.size {
    invariant if bounds_hold(triangles) {
      (every other in 0..rival { candidates.has(other) or run_cost(other, triangles) >= cost })
        and every family, floor in narrow_floors { is_floor(floor, family, triangles, loaded.size) }
    }

    if rival == chosen or floors[family_position(rival)] >= cost { continue }
    is_out = recipes.all[chosen] is :unrounded(_)
      and is_ruled_out(recipes.all[rival], cost, loaded, edit narrow_floors, proof_only(triangles))
    if not is_out { candidates.push(rival) }
  }

  prove every other in 0..recipes.all.size {
    total_cost(loaded, other) == run_cost(other, triangles)
  }

  cheapest_of(candidates, loaded)
}

spec fn are_batches_of(loaded: [Batch], triangles: [u8]) -> Bool {
  loaded.size == batch_count(triangles)
    and every number, batch in loaded { batch == batch_at(triangles, number) }
}

fn load_all(triangles: [u8]) -> List<Batch> {
  proved require triangles.size % record_size == 0
  claim are_batches_of(result, triangles)

  var loaded = List.filled(batches.count_in(triangles), Batch())
  for number, edit batch in loaded { batch.load(triangles, number) }
  loaded
}

// Whether one of the recipe's narrow families can't cost less than `cost`. `floors` keeps those
// that have been worked out.
fn is_ruled_out(
  recipe: Recipe,
  cost: Int,
  loaded: [Batch],
  edit floors: Map<Family, Int>,
  triangles: ProofOnly<List<u8>>,
) -> Bool {
  proved require are_batches_of(loaded, triangles)
  claim if bounds_hold(triangles)
      and every family, floor in old floors { is_floor(floor, family, triangles, loaded.size) } {
    (every family, floor in floors { is_floor(floor, family, triangles, loaded.size) })
      and if result { cost <= cost_of_batches(recipe, triangles, loaded.size) }
  }

  for family in narrow_families_of(recipe) {
    if floors.get_or_insert_by(family, () => floor_of(family, loaded, triangles)) >= cost {
      return true
    }
  }

  false
}

fn floor_of(family: Family, loaded: [Batch], triangles: ProofOnly<List<u8>>) -> Int {
  proved require are_batches_of(loaded, triangles)
  claim if bounds_hold(triangles) { is_floor(result, family, triangles, loaded.size) }

  var floor = 0
  for number, batch in loaded {
    invariant if bounds_hold(triangles) { is_floor(floor, family, triangles, number) }

    floor += family.least_cost(batch)
  }

  floor
}

spec fn total_cost(loaded: [Batch], position: Int) -> Int {
  require 0 <= position < recipes.all.size

  range_list(0, loaded.size).sum(number => loaded[number].cost(recipes.all[position]))
}

// Takes and returns positions in `recipes.all`.
pub fn cheapest_of(candidates: [Int], loaded: [Batch]) -> Int {
  proved require every candidate in candidates { 0 <= candidate < recipes.all.size }
  claim candidates.has(result)
  claim every other in candidates { total_cost(loaded, result) <= total_cost(loaded, other) }

  winner = plain.cheapest(candidates.size, loaded.size, (candidate, number) => {
    loaded[number].count_bits(recipes.all[candidates[candidate]])
  })

  prove every candidate in 0..candidates.size {
    total_cost(loaded, candidates[candidate]) == range_list(0, loaded.size)
      .sum(number => loaded[number].count_bits(recipes.all[candidates[candidate]]))
  }

  candidates[winner]
}
