// Codes normals as last-bit corrections to the recipe that needs the fewest of them.
import ./damage { Damage }
import ./floats { exponent }
import ./models { Numbers }
import ./range_coder { Decoder, Encoder, Odds }
import ./recipes { Recipe }
import ./records { Bits }

// How many triangles a recipe is tried on before the search looks at the others again.
const batch_size = 128

// Returns the position in `recipes.all` of a recipe that needs the fewest correction bits.
pub fn choose_recipe(triangles: [u8]) -> Int {
  // Every recipe is in the running, and every triangle counts.
  claim 0 <= result < recipes.all.size
  claim every other in 0..recipes.all.size {
    bits_between(recipes.all[result], triangles, 0, triangles.size / 50)
      <= bits_between(recipes.all[other], triangles, 0, triangles.size / 50)
  }

  batch_count = records.count(triangles).ceil_div(batch_size)
  winner = cheapest(recipes.all.size, batch_count, (candidate, batch) => {
    batch_bits(recipes.all[candidate], triangles, batch)
  })

  prove every other in 0..recipes.all.size {
    range_list(0, batch_count).sum(batch => batch_bits(recipes.all[winner], triangles, batch))
      <= range_list(0, batch_count).sum(batch => batch_bits(recipes.all[other], triangles, batch))
  }

  prove range_list(0, batch_count).sum(batch => batch_bits(recipes.all[winner], triangles, batch))
      == bits_between(recipes.all[winner], triangles, 0, triangles.size / 50) by {
    batches_add_up(recipes.all[winner], triangles, batch_count)
  }

  prove every other in 0..recipes.all.size {
    range_list(0, batch_count).sum(batch => batch_bits(recipes.all[other], triangles, batch))
      == bits_between(recipes.all[other], triangles, 0, triangles.size / 50)
  } by {
    batches_add_up(recipes.all[other], triangles, batch_count)
  }

  winner
}

fn batch_bits(recipe: Recipe, triangles: [u8], batch: Int) -> u32 {
  require 0 <= batch < records.count(triangles).ceil_div(batch_size)

  claim result == bits_between(
    recipe,
    triangles,
    batch * batch_size,
    min((batch + 1) * batch_size, triangles.size / 50),
  )
  claim never panics
  claim terminates

  start = batch * batch_size
  correction_bits(recipe, triangles, start, min(start + batch_size, records.count(triangles)))
}

// The binary digits of the corrections that a recipe needs for these triangles' normals.
pub spec fn bits_between(recipe: Recipe, triangles: [u8], start: Int, end: Int) -> Int {
  require 0 <= start, end <= triangles.size / 50

  range_list(start, end).sum(index => bits_at(recipe, triangles, index))
}

spec fn bits_at(recipe: Recipe, triangles: [u8], index: Int) -> Int {
  opaque

  require 0 <= index < triangles.size / 50

  triangle = records.load(triangles, index)
  before = if index == 0 { [u32(0); 3] } else { records.load(triangles, index - 1).normal }
  codes = recipe.corrections(recipe.predict(triangle.corners, before), triangle.normal)
  codes[0].bit_width() + codes[1].bit_width() + codes[2].bit_width()
}

proof fn batches_add_up(recipe: Recipe, triangles: [u8], batches: Int) {
  require 0 <= batches <= (triangles.size / 50).ceil_div(batch_size)
  require every batch in 0..batches { batch_bits(recipe, triangles, batch) returns _ }

  claim range_list(0, batches).sum(batch => batch_bits(recipe, triangles, batch))
    == bits_between(recipe, triangles, 0, min(batches * batch_size, triangles.size / 50))

  if batches > 0 {
    batches_add_up(recipe, triangles, batches - 1)
    range_list_join(0, (batches - 1) * batch_size, min(batches * batch_size, triangles.size / 50))
  }
}

// Returns a candidate whose costs add up to the least. It always goes on with the one that has cost
// the least so far. So the first to finish is the winner, and most of the others are hardly tried.
pub fn cheapest(candidate_count: Size, batch_count: Size, cost: pure fn(Int, Int) -> u32) -> Int {
  require candidate_count > 0

  claim 0 <= result < candidate_count
  claim every other in 0..candidate_count {
    range_list(0, batch_count).sum(batch => cost(result, batch))
      <= range_list(0, batch_count).sum(batch => cost(other, batch))
  }

  var spent = List.filled(candidate_count, 0), done = List.filled(candidate_count, 0)
  loop {
    invariant every k in 0..candidate_count {
      0 <= done[k] <= batch_count
        and spent[k] == range_list(0, done[k]).sum(batch => cost(k, batch))
    }

    leader = spent.find_min_by(total => total) else panic("there's a candidate")
    if done[leader] == batch_count { return leader }
    spent[leader] += cost(leader, done[leader])
    done[leader] += 1
  }
}

pub fn correction_bits(recipe: Recipe, triangles: [u8], start: Int, end: Int) -> u32 {
  require 0 <= start <= end <= records.count(triangles)

  claim result == bits_between(recipe, triangles, start, end)

  var total = 0
  var before = if start == 0 { [u32(0); 3] } else { records.load(triangles, start - 1).normal }
  for index in start..end {
    invariant total == bits_between(recipe, triangles, start, index)
    invariant 0 <= total <= 96 * (index - start)
    invariant before
      == if index == 0 { [u32(0); 3] } else { records.load(triangles, index - 1).normal }

    triangle = records.load(triangles, index)
    codes = recipe.corrections(recipe.predict(triangle.corners, before), triangle.normal)
    total += codes[0].bit_width() + codes[1].bit_width() + codes[2].bit_width()
    before = triangle.normal
  }

  u32(total)
}

// A given error takes more bits in a smaller component, so each size has a code of its own.
const size_count = 16

type Model {
  recipe: Recipe,
  before: Bits = [0; 3],
  was_exact: Bool = true,
  is_exact: [Odds; 2] = [Odds(); 2],
  codes: List<Numbers> = List.filled(2 * size_count, Numbers()),
}

// `turn` is the correction's position among the three.
inline fn Model.code(self, predicted: Bits, turn: Int) -> edit Numbers {
  size = (127 - Int(exponent(predicted[@recipe.axes(predicted)[turn]]))).clamp(0, size_count - 1)
  @codes[Int(turn == 2) * size_count + size]
}

// The stream is the recipe's position, in one byte, and then the corrections.
pub fn encode(triangles: [u8]) -> List<u8> {
  claim result.size > 0 and result[0] == choose_recipe(triangles)

  chosen = choose_recipe(triangles)
  var encoder = Encoder(), model = Model { recipe: recipes.all[chosen] }
  for index in 0..records.count(triangles) {
    triangle = records.load(triangles, index)
    predicted = model.recipe.predict(triangle.corners, model.before)
    codes = model.recipe.corrections(predicted, triangle.normal)
    is_exact = codes == [0; 3]
    encoder.bit(edit model.is_exact[Int(model.was_exact)], is_exact)
    if not is_exact {
      for turn, code in codes { model.code(predicted, turn).write(edit encoder, code) }
    }

    (model.before, model.was_exact) = (triangle.normal, is_exact)
  }

  [u8(chosen)] + encoder.finish()
}

pub fn recipe_of(stream: [u8]) -> Recipe {
  position = stream.first() else fail Damage.malformed
  recipes.all.get(position) else fail Damage.malformed
}

pub type Reader { decoder: Decoder, model: Model }

pub fn Reader.new(stream: [u8]) -> Reader {
  recipe = recipe_of(stream)
  Reader { decoder: Decoder(stream[1..]), model: Model { recipe } }
}

// Returns the normal of the next triangle, which has these corners.
pub inline fn Reader.next(edit self, corners: [Bits; 3]) -> Bits {
  predicted = @model.recipe.predict(corners, @model.before)
  is_exact = @decoder.bit(edit @model.is_exact[Int(@model.was_exact)])
  var codes = [u32(0); 3]
  if not is_exact {
    for turn, edit code in codes { code = @model.code(predicted, turn).read(edit @decoder) }
  }

  normal = @model.recipe.restore(predicted, codes)
  (@model.before, @model.was_exact) = (normal, is_exact)
  normal
}

pub fn Reader.finish(self) { @decoder.finish() }
