fn Reader.next(edit self, width: Width) -> u64 {
  field = @peek() & ((u64(1) << width) - 1)
  @position += width
  field
}

test "fields are read back as they were written" (fields: List<(u64, Width)>) {
  var writer = Writer()
  for (field, width) in fields { writer.add(field % (u64(1) << width), width) }
  var reader = Reader(writer.written())
  for (field, width) in fields { expect reader.next(width) == field % (u64(1) << width) }
  expect reader.finish() succeeds
}

test "the lowest bit comes first" {
  var writer = Writer()
  writer.add(1, 1)
  writer.add(0x80, 8)
  expect writer.written() == [1, 1]
}

test "a stream of the wrong length is refused" {
  var reader = Reader([1, 2])
  expect reader.next(8) == 1
  expect reader.finish() fails :malformed
  expect reader.next(9) == 2
  expect reader.finish() fails :malformed
  expect reader.next(1) fails :malformed
}
