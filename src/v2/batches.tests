import ../records { Triangle }
import ../samples { OddTriangle, crown, records_of, tangle }

// Compares every recipe's batches with its plain code, which takes a triangle at a time.
fn expect_as_plain(triangles: [Triangle]) {
  bytes = records_of(triangles)
  var batch = Batch(), out = Corrections {}
  for number in 0..count_in(bytes) {
    batch.load(bytes, number)
    for recipe in recipes.all {
      var unexplained = Int(batch.correct(recipe, edit out))
      for k, triangle in triangles.chunk_up_to(number, batch_size) {
        before = triangles.get(number * batch_size + k - 1)?.normal else [0; 3]
        codes = recipe.corrections(recipe.predict(triangle.corners, before), triangle.normal)
        expect at(out.codes, k) == codes
        unexplained -= codes.sum(code => code.bit_width())
      }

      expect unexplained == 0
    }
  }
}

test "a crown's corrections are those of the plain recipes" { expect_as_plain(crown(7)) }

test "so are those of triangles with any bits" (triangles: [Triangle; 5]) {
  expect_as_plain(triangles)
}

test "so are those of NaNs, infinities and collapsed triangles" (odd: [OddTriangle; 5]) {
  expect_as_plain(tangle(odd))
}

test "turning the axes back undoes turning them" (v: Bits, guess: Bits) {
  expect turned_back(longest_last(v, guess), guess) == v
}
