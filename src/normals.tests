import random
import ./records { Triangle }
import ./samples { OddTriangle, crown, records_of, tangle }

// Returns the size of the stream.
fn expect_round_trip(triangles: [Triangle]) -> Size {
  stream = encode(records_of(triangles))
  var reader = Reader(stream)
  for triangle in triangles { expect reader.next(triangle.corners) == triangle.normal }
  expect reader.finish() succeeds
  stream.size
}

fn exported_by(recipe: Recipe, triangles: [Triangle]) -> List<Triangle> {
  triangles.map(triangle => Triangle {
    ..triangle,
    normal: recipe.predict(triangle.corners, [0; 3]),
  })
}

// Counts over the whole file, with no batches and no stopping early.
fn plain_cost(recipe: Recipe, triangles: [Triangle]) -> Int {
  var total = 0
  for index, triangle in triangles {
    before = triangles.get(index - 1)?.normal else [0; 3]
    for code in recipe.corrections(recipe.predict(triangle.corners, before), triangle.normal) {
      if code > 0 { total += code.to_radix(2).size }
    }
  }

  total
}

fn expect_fewest_bits(triangles: [Triangle]) {
  chosen = recipe_of(encode(records_of(triangles)))
  expect plain_cost(chosen, triangles)
    == recipes.all.map(recipe => plain_cost(recipe, triangles)).min()
}

test "normals with any bits survive" (triangles: List<Triangle>) {
  _ = expect_round_trip(triangles)
}

test "odd normals survive, by the recipe with the fewest bits" (odd: List<OddTriangle>) {
  _ = expect_round_trip(tangle(odd))
  expect_fewest_bits(tangle(odd))
}

test "each recipe's normals are found to need no corrections" {
  triangles = crown(3)
  for recipe in recipes.all {
    expect expect_round_trip(exported_by(recipe, triangles)) <= 13
  }
}

test "a recipe that only suits the start of a file doesn't win" {
  triangles = crown(11)
  split = each(batch_size, 3 * batch_size)
  expect_fewest_bits(triangles[..split] + exported_by(recipes.all[each(0, 47)], triangles[split..]))
}

test "a meaningless normal that never changes costs almost nothing" {
  triangles =
    crown(10).map(triangle => Triangle { ..triangle, normal: [0xffff_ffff, 1, 0x7f80_0001] })
  expect expect_round_trip(triangles) < 25
}

test "random normals take little more than their own bytes" {
  var rng = random.new(3), triangles = crown(10)
  for edit triangle in triangles {
    for edit bits in triangle.normal { bits = u32.wrap(rng.next()) }
  }

  expect expect_round_trip(triangles) < 13 * triangles.size
}

test "a recipe that doesn't exist is refused" {
  expect recipe_of([]) fails :malformed
  expect recipe_of([u8(recipes.all.size)]) fails :malformed
}
