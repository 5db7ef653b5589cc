import crc
import ./records { to_bits }
import ./samples { OddPoint, crown }

test "every recipe gives nearly the same direction" {
  corners = [
    to_bits(vec3(1.0, 0.0, 0.0)),
    to_bits(vec3(0.0, 2.0, 0.0)),
    to_bits(vec3(0.0, 0.0, 3.0)),
  ]
  for recipe in all[1..] {
    var expected = vec3(F32(6.0), 3.0, 2.0)
    if not recipe.description().contains("not scaled") { expected = over(expected, 7.0) }
    if recipe.description().ends_with("reversed") { expected = -expected }
    expect (to_floats(recipe.predict(corners, [0; 3])) - expected).length() < 1e-6
  }
}

test "a recipe's position fits in a byte, and each has its own description" {
  expect all.size == 143
  expect Set.of(all.map(recipe => recipe.description())).size == all.size
}

test "no recipe computes a NaN or an infinity" (a: OddPoint, b: OddPoint, c: OddPoint) {
  for recipe in all {
    expect to_floats(recipe.predict([a.bits, b.bits, c.bits], [0; 3])).is_finite()
  }
}

test "a normal that's one float off has a correction of one bit or two" {
  predicted = to_bits(vec3(0.6, 0.0, -0.8))
  normal = [predicted[0] - 1, predicted[1], predicted[2] - 1]
  expect all[1].corrections(predicted, normal) == [1, 0, 2]
}

test "the longest component of an unrounded normal follows from the others" {
  (predicted, normal) = (to_bits(vec3(0.01, -0.8, 0.59)), to_bits(vec3(0.0, -0.8, 0.6)))
  expect Recipe.unrounded(false).corrections(predicted, normal)[2] <= 2
}

// If this fails, files that are already packed may no longer open.
test "what the recipes predict never changes" {
  var predictions = List<u8>()
  for triangle in crown(4) {
    for recipe in all {
      for bits in recipe.predict(triangle.corners, triangle.normal) { predictions.put_le32(bits) }
    }
  }

  expect crc.crc32c(0, predictions) == 0xe35a_0299
}
