import random

type Choice = bit(Bool) | uniform(u32, Choices)

test "choices are read back as they were written" (choices: List<Choice>) {
  var encoder = Encoder(), written_odds = Odds(), read_odds = Odds()
  for choice in choices {
    match choice {
      :bit(bit) => encoder.bit(edit written_odds, bit)
      :uniform(value, count) => encoder.uniform(u32(Int(value) % count), count)
    }
  }

  stream = encoder.finish()
  var decoder = Decoder(stream)
  for choice in choices {
    match choice {
      :bit(bit) => expect decoder.bit(edit read_odds) == bit
      :uniform(value, count) => expect decoder.uniform(count) == Int(value) % count
    }
  }

  expect decoder.finish() succeeds
}

fn encoded(bits: [Bool]) -> List<u8> {
  var encoder = Encoder(), odds = Odds()
  for bit in bits { encoder.bit(edit odds, bit) }
  encoder.finish()
}

fn decoded(stream: [u8], count: Size) -> List<Bool> {
  var decoder = Decoder(stream), odds = Odds()
  bits = List.filled_by(count, _ => decoder.bit(edit odds))
  decoder.finish()
  bits
}

test "bits cost about their entropy" {
  var rng = random.new(1)
  bits = List.filled_by(20_000, _ => rng.chance(0.11))  // This is half a bit each, or 1,250 bytes.
  expect encoded(bits).size < 1_300
  expect decoded(encoded(bits), bits.size) == bits
}

test "a surprise after a long run is still written" {
  usual = each(false, true)
  bits = List.filled(20_000, usual) + [not usual]
  expect encoded(bits).size <= 20
  expect decoded(encoded(bits), bits.size) == bits
}

test "a carry passes through bytes that are full" {
  var output: List<u8> = [1, 2, 255, 255]
  carry(edit output)
  expect output == [1, 3, 0, 0]
}

test "a stream of the wrong length is refused" {
  bits = List.filled_by(100, i => i % 3 == 0)
  stream = encoded(bits)
  for size in 0..stream.size { expect decoded(stream[..size], bits.size) fails :malformed }
  expect decoded(stream + [0], bits.size) fails :malformed
}

test "a fraction that no encoder could write is refused" {
  expect decoded(List.filled(8, u8(255)), 1) fails :malformed
}
