import random
import ../records { Triangle, to_bits }
import ../samples { OddTriangle, crown, lopsided, records_of, tangle }

fn batch_of(triangles: [Triangle]) -> Batch {
  var batch = Batch()
  batch.load(records_of(triangles), 0)
  batch
}

fn families_of(recipe: Recipe) -> List<Family> { [family_of(recipe)] + narrow_families_of(recipe) }

// Gives the triangles each recipe's own normals, for which its family's bound has to be 0.
fn expect_predictions_covered(triangles: [Triangle], tried: [Recipe] = recipes.all) {
  for recipe in tried {
    if recipe is not :computed(_) { continue }
    exported = triangles.map(t => Triangle { ..t, normal: recipe.predict(t.corners, [0; 3]) })
    for family in families_of(recipe) { expect family.least_cost(batch_of(exported)) == 0 }
  }
}

fn expect_below_every_cost(triangles: [Triangle]) {
  batch = batch_of(triangles)
  for recipe in recipes.all {
    cost = batch.count_bits(recipe)
    for family in families_of(recipe) { expect family.least_cost(batch) <= cost }
  }
}

// Triangles of any size and thinness, at any distance from the origin.
fn any_shapes(seed: u64) -> List<Triangle> {
  var rng = random.new(seed)
  List.filled_by(batch_size, _ => {
    reach = F32(1.0).ldexp(if rng.chance(0.7) { rng.below(8) } else { rng.below(270) - 145 })
    size = reach.ldexp(-rng.below(20))
    (a, along) = (any_vector(edit rng, reach), any_vector(edit rng, size))
    c = a + along.scale(F32(rng.float())) + any_vector(edit rng, size.ldexp(-rng.below(12)))
    Triangle { normal: [0; 3], corners: [to_bits(a), to_bits(a + along), to_bits(c)], tag: 0 }
  })
}

fn any_vector(edit rng: random.Rng, size: F32) -> Vec3<F32> {
  vec3(rng.float() - 0.5, rng.float() - 0.5, rng.float() - 0.5).to_f32().scale(size)
}

test "a family's bound allows for each of its recipes' predictions" (seed: u64) {
  expect_predictions_covered(any_shapes(seed))
}

test "so it does for triangles with another scale on each axis" (seed: u64) {
  expect_predictions_covered(lopsided(batch_size, seed))
}

test "so it does for a product with a subnormal component, and a tiny edge far from the origin" {
  corners: [Bits; 3] = each(
    [
      [0x51b4_59f7, 0x9ef8_2e95, 0x1e6b_9d64],
      [0x51b5_20d4, 0x9ee7_f8b0, 0x1e6b_9d52],
      [0x51b4_b6db, 0x9f2f_7950, 0x1e6b_9d69],
    ],
    [
      [0x0211_80ee, 0x6071_37bd, 0x5822_58a2],
      [0x0211_7fed, 0x6071_37bd, 0x5822_58a2],
      [0x0211_8119, 0x6071_37bd, 0x5822_58a2],
    ],
  )

  expect_predictions_covered([Triangle { normal: [0; 3], corners, tag: 0 }])
}

fn triangle_at(corners: [[F32; 3]; 3]) -> Triangle {
  [a, b, c] = corners.map(p => to_bits(vec3(p[0], p[1], p[2]))) else panic("there are three")
  Triangle { normal: [0; 3], corners: [a, b, c], tag: 0 }
}

// On the first, a single recipe is 3 floats from its family's center. On the others, a double one
// is 4 and 5 floats away. No triangle is known that takes either farther.
test "so it does where the roundings all go one way" {
  corners: [[F32; 3]; 3] = each(
    [[6.861, 7.764, 7.0], [5.913, 6.322, 5.423], [6.589, 5.798, 5.969]],
    [[4.319, 4.193, 7.378], [5.434, 6.279, 5.316], [6.304, 6.635, 7.057]],
    [[5.737, 7.939, 6.649], [5.141, 5.651, 5.904], [5.546, 7.726, 4.829]],
  )

  expect_predictions_covered([triangle_at(corners)])
}

// About one triangle in 100,000 is like the first two above. With coordinates from 4 to 8, all of
// these have exact edges, so no bound leaves them out.
test "so it does for enough ordinary triangles to meet rare roundings" {
  set_time_limit(120s)
  unreversed = recipes.all.filter(recipe => recipe is :computed(Formula { is_reversed: false, .. }))
  var rng = random.new(1), corners = [[F32(0.0); 3]; 3]
  for _ in 0..300_000 / batch_size {
    triangles = List.filled_by(batch_size, _ => {
      for edit corner in corners {
        for edit coordinate in corner { coordinate = F32(4.0 + 4.0 * rng.float()) }
      }

      triangle_at(corners)
    })

    expect_predictions_covered(triangles, unreversed)
  }
}

test "so it does for corners with any bits" (triangles: [Triangle; 8], odd: [OddTriangle; 8]) {
  expect_predictions_covered(triangles.list() + tangle(odd))
}

test "no bound is above a cost" (triangle: Triangle, odd: OddTriangle, nudges: [i8; 3]) {
  var near = copy crown(2)[5]
  for axis, nudge in nudges { near.normal[axis] = near.normal[axis] +% u32.wrap(nudge) }
  for one in [triangle, near, tangle([odd])[0]] { expect_below_every_cost([one]) }
}

test least_bits {
  -5 => 0
  0  => 0
  1  => 1
  2  => 2
  3  => 3
  4  => 3
  5  => 4
}
