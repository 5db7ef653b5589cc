test difference {
  7, 7           => 0
  6, 7           => 1
  8, 7           => 2
  0xffff_ffff, 0 => 1
  0x8000_0000, 0 => 0xffff_ffff
}

fn round_trip(numbers: [u32]) -> List<u32> {
  var encoder = Encoder(), written = Numbers(), read_back = Numbers()
  for number in numbers { written.write(edit encoder, number) }
  stream = encoder.finish()
  var decoder = Decoder(stream)
  decoded = List.filled_by(numbers.size, _ => read_back.read(edit decoder))
  decoder.finish()
  decoded
}

test "numbers are read back as they were written" (numbers: List<u32>) {
  expect round_trip(numbers) == numbers
}

test "the least and the greatest number of every width" {
  var numbers = List<u32>()
  for width in 1..=32 {
    numbers.extend([u32(1 << (width - 1)), u32((1 << width) - 1)])
  }

  expect round_trip(numbers) == numbers
}

test "a symbol that keeps coming costs almost nothing" {
  var encoder = Encoder(), symbols = Symbols<8>.new()
  for _ in 0..1_000 { symbols.write(edit encoder, 5) }
  expect encoder.finish().size <= 12
}
