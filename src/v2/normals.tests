import random
import ../records { Triangle, to_bits, to_floats }
import ../samples { OddTriangle, crown, lopsided, records_of, tangle }

// Returns the size of the stream. `likely` is the recipe that the run before is taken to have had.
fn expect_round_trip(triangles: [Triangle], likely: Int? = none) -> Size {
  original = records_of(triangles)
  var encoder = Encoder { likely }
  stream = encoder.encode(original)
  var restored = records_of(triangles.map(triangle => Triangle { ..triangle, normal: [7; 3] }))
  restore(stream, edit restored)
  expect restored == original
  stream.size
}

// The plain search takes a triangle at a time, and has no bounds.
fn expect_fewest_bits(triangles: [Triangle], likely: Int? = none) {
  original = records_of(triangles)
  var encoder = Encoder { likely }
  chosen = plain.recipe_of(encoder.encode(original))
  expect plain.correction_bits(chosen, original, 0, triangles.size) == plain.correction_bits(
    recipes.all[plain.choose_recipe(original)],
    original,
    0,
    triangles.size,
  )
}

fn exported_by(recipe: Recipe, triangles: [Triangle]) -> List<Triangle> {
  triangles.map(triangle => Triangle {
    ..triangle,
    normal: recipe.predict(triangle.corners, [0; 3]),
  })
}

// Tilts each normal by up to `tilt`, as if its corners had been somewhere else.
fn tilted(triangles: [Triangle], tilt: F64) -> List<Triangle> {
  var rng = random.new(5)
  triangles.map(triangle => {
    var n = to_floats(triangle.normal).to_f64()
    (n.x, n.y, n.z) = (n.x + tilt * rng.float(), n.y - tilt * rng.float(), n.z + tilt * rng.float())
    Triangle { ..triangle, normal: to_bits(n.scale(1.0 / n.length()).to_f32()) }
  })
}

test "normals with any bits survive" (first: Triangle, others: List<Triangle>, likely: u8) {
  _ = expect_round_trip([first] + others, Int(likely) % recipes.all.size)
}

test "odd normals survive, by the recipe with the fewest bits" (odd: [OddTriangle; 6]) {
  likely = each(0, 1, unrounded)
  _ = expect_round_trip(tangle(odd), likely)
  expect_fewest_bits(tangle(odd), likely)
}

test "each recipe's normals are found to need no corrections" {
  triangles = crown(3)
  for recipe in recipes.all {
    expect expect_round_trip(exported_by(recipe, triangles)) == 1
  }
}

test "an unrounded normal whose corrections are all 0 survives, though it isn't the prediction" {
  triangle = crown(3)[12]
  predicted = recipes.all[unrounded].predict(triangle.corners, [0; 3])
  normal = recipes.all[unrounded].restore(predicted, [0; 3])
  expect normal != predicted
  _ = expect_round_trip(
    List.filled(each(1, batch_size + 1), Triangle { ..triangle, normal }),
    unrounded,
  )
}

// Each stretch has a count, and the corrections that all its normals need. So whole groups and
// batches often need none, and runs end at any place in one.
type Stretch { count: u8, is_exact: Bool, codes: (u8, u8, u8) }

const dome: List<Triangle> = crown(14)

test "normals survive that are at or near a recipe's predictions, in stretches" (
  stretches: [Stretch; 3],
  position: u8,
  is_unrounded: Bool,
) {
  likely = if is_unrounded { unrounded } else { Int(position) % recipes.all.size }
  var triangles = List<Triangle>()
  for stretch in stretches {
    (x, y, z) = stretch.codes
    codes: Bits = if stretch.is_exact { [0; 3] } else { [x, y, z] }
    for triangle in dome[triangles.size..][..Int(stretch.count) % 160 + 1] {
      predicted =
        recipes.all[likely].predict(triangle.corners, triangles.last()?.normal else [0; 3])
      triangles.push(Triangle { ..triangle, normal: recipes.all[likely].restore(predicted, codes) })
    }
  }

  _ = expect_round_trip(triangles, likely)
  expect_fewest_bits(triangles, likely)
}

test "a recipe that only suits the start of a run doesn't win" {
  triangles = crown(11)
  split = each(batch_size, 3 * batch_size)
  mixed = triangles[..split] + exported_by(recipes.all[each(0, 47)], triangles[split..])
  _ = expect_round_trip(mixed)
  expect_fewest_bits(mixed)
}

test "bounds don't rule out the best recipe, however near the normals are to computed ones" {
  triangles = tilted(crown(8), each(0.0, 1e-7, 1e-6, 1e-5, 1e-3, 1.0))
  _ = expect_round_trip(triangles, unrounded)
  expect_fewest_bits(triangles, unrounded)
}

test "nor do they for lopsided triangles, whichever recipe exported them" (
  seed: u64,
  position: u8,
) {
  triangles = exported_by(recipes.all[Int(position) % recipes.all.size], lopsided(4, seed))
  expect_fewest_bits(triangles, unrounded)
}

test "bounds rule out every rival, where normals are well off computed ones" {
  // The bound on unscaled recipes needs edges far shorter than 1, as a scan's are.
  var encoder = Encoder(), triangles = tilted(crown(12), 1e-4)
  for edit triangle in triangles {
    for edit corner in triangle.corners { corner = to_bits(to_floats(corner).scale(1.0 / 16.0)) }
  }

  attempt = encoder.attempt(records_of(triangles), unrounded)
  expect attempt.floors.all(floor => floor >= attempt.cost)
}

test "a meaningless normal that never changes costs almost nothing" {
  triangles =
    crown(10).map(triangle => Triangle { ..triangle, normal: [0xffff_ffff, 1, 0x7f80_0001] })
  expect expect_round_trip(triangles) < 500
}

test "random normals take little more than their own bytes" {
  var rng = random.new(3), triangles = crown(10)
  for edit triangle in triangles {
    for edit bits in triangle.normal { bits = u32.wrap(rng.next()) }
  }

  expect expect_round_trip(triangles) < 13 * triangles.size
}
