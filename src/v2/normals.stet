// Codes a run's normals as last-bit corrections to the recipe that needs the fewest of them.
//
//   1 byte  the recipe's position in `recipes.all`
//   unless each normal is its prediction, Rice codes for each of a normal's three corrections
import cursor
import cpu/simd512
import ../damage { Damage }
import ../floats { corrected, exponent }
import ../normals as plain
import ../recipes { Recipe, from_unit_length }
import ../records { Bits, record_size }
import ./batches {
  at, each_lane, longest_last, put, turned_back, Batch, Column, Columns, Corrections, batch_bytes,
  batch_size, blank,
}
import ./bounds { Family }
import ./rice { Row, group_size, row_of }
import ./rivals { are_floors, batch_count, bounds_hold, cost_of_batches, families, run_cost }

const unrounded = recipes.all.find(:unrounded(false)) else panic("it's a recipe")

const positions: List<Int> = List.filled_by(recipes.all.size, position => position)

// One run's recipe nearly always suits the next, so `likely` is tried first, and kept if it ties.
pub type Encoder {
  likely: Int? = none,
  batch: Batch = Batch(),
  corrections: Corrections = Corrections {},
}

pub fn Encoder.new() -> Encoder { Encoder {} }

// A recipe's cost and corrections. No recipe costs less than its family's entry in `floors`.
type Attempt { cost: Int = 0, writers: [rice.Writer; 3], floors: List<Int> }

pub fn Encoder.encode(edit self, triangles: [u8]) -> List<u8> {
  require triangles.size % record_size == 0

  claim result.size > 0 and result[0] < recipes.all.size

  // No recipe needs fewer bits than the one that's written, even one that was never tried.
  claim if bounds_hold(triangles) {
    every other in 0..recipes.all.size {
      run_cost(result[0], triangles) <= run_cost(other, triangles)
    }
  }

  // Without corrections, the decoder takes each prediction as it is.
  claim if result.size == 1 {
    every number in 0..batch_count(triangles) {
      batches.batch_at(triangles, number).is_predicted_by(recipes.all[result[0]])
    }
  }

  var chosen = @likely else @first_guess(triangles)
  var attempt = @attempt(triangles, chosen)
  if attempt.floors.any(floor => floor < attempt.cost) {
    winner = rivals.best(triangles, chosen, attempt.cost, attempt.floors)
    if winner != chosen { (chosen, attempt) = (winner, @attempt(triangles, winner)) }
  }

  @likely = chosen
  var stream: List<u8> = [u8(chosen)]
  if not is_exact(recipes.all[chosen], attempt.cost) {
    for writer in attempt.writers { writer.finish(edit stream) }
  }

  stream
}

// Whether each normal is its prediction. An unrounded one needn't be, even at no cost, since its
// longest component is worked out from the other two.
fn is_exact(recipe: Recipe, cost: Int) -> Bool { cost == 0 and recipe is not :unrounded(_) }

fn Encoder.first_guess(edit self, triangles: [u8]) -> Int {
  @batch.load(triangles, 0)
  cost = @batch.correct(recipes.all[unrounded], edit @corrections)
  if cost < Family.double.least_cost(@batch) { return unrounded }
  rivals.cheapest_of(positions, [@batch])
}

fn Encoder.attempt(edit self, triangles: [u8], position: Int) -> Attempt {
  require triangles.size % record_size == 0

  claim 0 <= position < recipes.all.size and result.cost == run_cost(position, triangles)
  claim are_floors(result.floors, triangles, batch_count(triangles))
  claim if is_exact(recipes.all[position], result.cost) {
    every number in 0..batch_count(triangles) {
      batches.batch_at(triangles, number).is_predicted_by(recipes.all[position])
    }
  }

  (recipe, own) = (recipes.all[position], rivals.family_position(position))
  var attempt = Attempt {
    writers: [rice.Writer(), rice.Writer(), rice.Writer()],
    floors: List.filled(families.size, 0),
  }

  for number in 0..batches.count_in(triangles) {
    invariant attempt.cost == cost_of_batches(recipe, triangles, number)
    invariant are_floors(attempt.floors, triangles, number)
    invariant attempt.cost >= 0
    invariant if is_exact(recipe, attempt.cost) {
      every done in 0..number { batches.batch_at(triangles, done).is_predicted_by(recipe) }
    }

    @batch.load(triangles, number)
    cost = Int(@batch.correct(recipe, edit @corrections))
    if is_exact(recipe, attempt.cost + cost) { continue }
    if is_exact(recipe, attempt.cost) {
      for edit writer in attempt.writers {
        for _ in 0..number * batch_size / group_size { writer.add_zeros() }
      }
    }

    attempt.cost += cost
    write(@corrections, @batch.count, edit attempt.writers)
    if recipe is not :unrounded(_) { continue }

    // A bound for some of the batches holds for the whole run, so a family that's well behind can
    // skip this one. The margin is there in case the last batch goes its way.
    for i, edit floor in attempt.floors {
      if i != own and floor < attempt.cost + cost / 2 { floor += families[i].least_cost(@batch) }
    }
  }

  if recipe is :unrounded(_) { attempt.floors[own] = attempt.cost }
  attempt
}

simd fn write(corrections: Corrections, count: Int, edit writers: [rice.Writer; 3]) {
  require 0 <= count <= batch_size

  simd512.enable()
  for turn in 0..3 {
    for group in 0..count.ceil_div(group_size) {
      first = group * group_size
      writers[turn].add_corrections(
        row_of(k => corrections.codes[turn][first + k]),
        row_of(k => corrections.actual[turn][first + k]),
        row_of(k => corrections.predicted[turn][first + k]),
        row_of(k => u32(exponent(corrections.predicted[turn][first + k]))),
        min(group_size, count - first),
      )
    }
  }
}

// Fills in the normals of records whose corners are in place.
pub fn restore(stream: [u8], edit triangles: [u8]) {
  recipe = plain.recipe_of(stream)
  var input = cursor.new(stream[1..]), readers = List<rice.Reader>()
  if not input.is_at_end() { readers = List.filled_by(3, _ => rice.Reader(edit input)) }
  if not input.is_at_end() { fail Damage.malformed }

  if recipe is :repeated {
    restore_repeated(edit readers, edit triangles)
  } else {
    var batch = Batch(), normals = blank, codes = blank
    for first in 0..triangles.size by batch_bytes {
      edit part = triangles[first..].first_items(batch_bytes)
      batch.load_records(part)
      batch.predict(recipe, edit normals)
      if not readers.is_empty() {
        apply(edit readers, recipe, batch.count, edit normals, edit codes)
      }

      batches.store_normals(normals, edit part)
    }
  }

  for reader in readers { reader.finish() }
}

// Turns a batch's predictions into its normals. `codes` is given the corrections that are read.
simd fn apply(
  edit readers: [rice.Reader],
  recipe: Recipe,
  count: Int,
  edit normals: Columns,
  edit codes: Columns,
) {
  require readers.size == 3, 0 <= count <= batch_size

  claim if succeeds {
    every k in 0..count {
      at(normals, k) == batches.restored(recipe, at(old normals, k), at(codes, k))
    }
  }

  simd512.enable()
  if recipe is not :unrounded(_) {
    for axis in 0..3 {
      correct(edit readers[axis], count, edit normals[axis], edit codes[axis])
    }

    return
  }

  var turned = blank
  each_lane(count, k => put(edit turned, k, longest_last(at(normals, k), at(normals, k))))
  spec guesses = turned
  prove every j in 0..count {
    at(guesses, j) == longest_last(at(normals, j), at(normals, j))
  }

  correct(edit readers[0], count, edit turned[0], edit codes[0])
  correct(edit readers[1], count, edit turned[1], edit codes[1])
  spec shorter = turned
  each_lane(count, k => {
    invariant turned[0] == shorter[0] and turned[1] == shorter[1]
    invariant every j in 0..count {
      turned[2][j]
        == if j < k {
          from_unit_length(guesses[2][j], turned[0][j], turned[1][j])
        } else {
          guesses[2][j]
        }
    }

    turned[2][k] = from_unit_length(turned[2][k], turned[0][k], turned[1][k])
  })

  correct(edit readers[2], count, edit turned[2], edit codes[2])
  prove every j in 0..count {
    turned_back(at(turned, j), at(normals, j))
      == batches.restored(recipe, at(normals, j), at(codes, j))
  }

  each_lane(count, k => {
    invariant every j in 0..count {
      at(normals, j)
        == if j < k { turned_back(at(turned, j), at(old normals, j)) } else { at(old normals, j) }
    }

    put(edit normals, k, turned_back(at(turned, k), at(normals, k)))
  })
}

simd fn correct(edit reader: rice.Reader, count: Int, edit column: Column, edit codes: Column) {
  require 0 <= count <= batch_size

  claim if succeeds {
    every k in 0..count { column[k] == corrected((old column)[k], codes[k]) }
  }

  simd512.enable()
  var row: Row = [0; group_size]
  for group in 0..count.ceil_div(group_size) {
    first = group * group_size
    exponents = row_of(k => u32(exponent(column[first + k])))
    reader.next(exponents, min(group_size, count - first), edit row)
    for k in 0..group_size {
      codes[first + k] = row[k]
      column[first + k] = corrected(column[first + k], row[k])
    }
  }
}

// Each prediction is the normal before, so these are restored one at a time.
fn restore_repeated(edit readers: [rice.Reader], edit triangles: [u8]) {
  count = records.count(triangles)
  if readers.is_empty() {
    for index in 0..count { triangles[index * record_size..][..12].fill(0) }
  }

  for axis, edit reader in readers {
    var value = u32(0)
    for first in 0..count by group_size {
      reader.open()
      var group = reader.group()
      for k in 0..min(group_size, count - first) {
        value = corrected(value, group.next(k, u32(exponent(value))))
        triangles.store_le32((first + k) * record_size + 4 * axis, value)
      }

      reader.close(group.position())
    }
  }
}
