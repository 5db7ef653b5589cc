// Codes normals as last-bit corrections to the recipe that needs the fewest of them.
import ./damage { Damage }
import ./floats { exponent }
import ./models { Numbers }
import ./range_coder { Decoder, Encoder, Odds }
import ./recipes { Recipe }
import ./records { Bits }

// How many triangles a recipe is tried on before the search looks at the others again.
const batch_size = 128

// Returns the position in `recipes.all` of a recipe that needs the fewest correction bits.
pub fn choose_recipe(triangles: [u8]) -> Int {
  count = records.count(triangles)
  cheapest(recipes.all.size, count.ceil_div(batch_size), (candidate, batch) => {
    start = batch * batch_size
    correction_bits(recipes.all[candidate], triangles, start, min(start + batch_size, count))
  })
}

// Returns a candidate whose costs add up to the least. It always goes on with the one that has cost
// the least so far. So the first to finish is the winner, and most of the others are hardly tried.
pub fn cheapest(candidate_count: Size, batch_count: Size, cost: pure fn(Int, Int) -> u32) -> Int {
  require candidate_count > 0

  claim 0 <= result < candidate_count
  claim every other in 0..candidate_count {
    range_list(0, batch_count).sum(batch => cost(result, batch))
      <= range_list(0, batch_count).sum(batch => cost(other, batch))
  }

  var spent = List.filled(candidate_count, 0), done = List.filled(candidate_count, 0)
  loop {
    invariant every k in 0..candidate_count {
      0 <= done[k] <= batch_count
        and spent[k] == range_list(0, done[k]).sum(batch => cost(k, batch))
    }

    leader = spent.find_min_by(total => total) else panic("there's a candidate")
    if done[leader] == batch_count { return leader }
    spent[leader] += cost(leader, done[leader])
    done[leader] += 1
  }
}

pub fn correction_bits(recipe: Recipe, triangles: [u8], start: Int, end: Int) -> u32 {
  var total = 0
  var before = if start == 0 { [u32(0); 3] } else { records.load(triangles, start - 1).normal }
  for index in start..end {
    triangle = records.load(triangles, index)
    codes = recipe.corrections(recipe.predict(triangle.corners, before), triangle.normal)
    total += codes[0].bit_width() + codes[1].bit_width() + codes[2].bit_width()
    before = triangle.normal
  }

  u32(total)
}

// A given error takes more bits in a smaller component, so each size has a code of its own.
const size_count = 16

type Model {
  recipe: Recipe,
  before: Bits = [0; 3],
  was_exact: Bool = true,
  is_exact: [Odds; 2] = [Odds(); 2],
  codes: List<Numbers> = List.filled(2 * size_count, Numbers()),
}

// `turn` is the correction's position among the three.
inline fn Model.code(self, predicted: Bits, turn: Int) -> edit Numbers {
  size = (127 - Int(exponent(predicted[@recipe.axes(predicted)[turn]]))).clamp(0, size_count - 1)
  @codes[Int(turn == 2) * size_count + size]
}

// The stream is the recipe's position, in one byte, and then the corrections.
pub fn encode(triangles: [u8]) -> List<u8> {
  chosen = choose_recipe(triangles)
  var encoder = Encoder(), model = Model { recipe: recipes.all[chosen] }
  for index in 0..records.count(triangles) {
    triangle = records.load(triangles, index)
    predicted = model.recipe.predict(triangle.corners, model.before)
    codes = model.recipe.corrections(predicted, triangle.normal)
    is_exact = codes == [0; 3]
    encoder.bit(edit model.is_exact[Int(model.was_exact)], is_exact)
    if not is_exact {
      for turn, code in codes { model.code(predicted, turn).write(edit encoder, code) }
    }

    (model.before, model.was_exact) = (triangle.normal, is_exact)
  }

  [u8(chosen)] + encoder.finish()
}

pub fn recipe_of(stream: [u8]) -> Recipe {
  position = stream.first() else fail Damage.malformed
  recipes.all.get(position) else fail Damage.malformed
}

pub type Reader { decoder: Decoder, model: Model }

pub fn Reader.new(stream: [u8]) -> Reader {
  recipe = recipe_of(stream)
  Reader { decoder: Decoder(stream[1..]), model: Model { recipe } }
}

// Returns the normal of the next triangle, which has these corners.
pub inline fn Reader.next(edit self, corners: [Bits; 3]) -> Bits {
  predicted = @model.recipe.predict(corners, @model.before)
  is_exact = @decoder.bit(edit @model.is_exact[Int(@model.was_exact)])
  var codes = [u32(0); 3]
  if not is_exact {
    for turn, edit code in codes { code = @model.code(predicted, turn).read(edit @decoder) }
  }

  normal = @model.recipe.restore(predicted, codes)
  (@model.before, @model.was_exact) = (normal, is_exact)
  normal
}

pub fn Reader.finish(self) { @decoder.finish() }
