import random

// Returns the bits that the stream takes for each triangle.
fn expect_round_trip(count: Size, seed: u64) -> F64 {
  var rng = random.new(seed), sources = List.filled_by(count, t => u16(t))
  rng.shuffle(edit sources)
  steps =
    sources.map(source => Step { corners: [0; 3], unused: 0, source, place: u16(rng.below(3)) })
  stream = encode(steps)

  // Each step's corners are given as its number and then 0 and 0, in two calls.
  var decoder = Decoder(stream, count), triangles = List.filled(count, [u16(7); 3])
  decoder.place(count / 3, (step, k) => u16(step + 1) * u16(k == 0), edit triangles)
  decoder.place(
    count - count / 3,
    (step, k) => u16(count / 3 + step + 1) * u16(k == 0),
    edit triangles,
  )
  expect decoder.finish() succeeds
  for i, step in steps {
    expect triangles[step.source][step.place] == i + 1
      and triangles[step.source].count(v => v == 0) == 2
  }

  F64(8 * stream.size) / F64(count)
}

test "any order comes back" (count: u8, seed: u64) { _ = expect_round_trip(count, seed) }

test "a random order costs little more than it must" {
  // There are 3,540! orders and 3 corners to start at, which is 11.93 bits a triangle.
  expect expect_round_trip(3_540, 1) < 12.05
}

test "any bytes give some order, or are refused" (stream: List<u8>, count: u8) {
  var decoder = Decoder(stream, count), triangles = List.filled(count, [u16(0); 3])
  decoder.place(count, (_, _) => 1, edit triangles) catch _ { return }
  expect triangles.all(triangle => triangle == [1; 3])
}
