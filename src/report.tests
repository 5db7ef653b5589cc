fn name_of(bytes: [u8]) -> Text { system.decode_file_name(bytes) }

expect shown("a b/Zähne.stl") == "a b/Zähne.stl"
expect shown(name_of(['\\', 0x01, '\n', 0x1f, 0x7f, '~'])) == `\x5c\x01\x0a\x1f\x7f~`

// These are a stray byte, a character that's cut off, one that's too long and half a surrogate
// pair.
expect shown(name_of([0xff, 0xe2, 0x82, 'a', 0xc0, 0xaf, 0xed, 0xa0, 0x80]))
  == `\xff\xe2\x82a\xc0\xaf\xed\xa0\x80`

test "a valid character is shown as it is, even one that a listing uses as an escape" {
  bytes: List<u8> = each([0xc2, 0x85], [0xef, 0xbf, 0xbd], [0xf4, 0x8f, 0xbb, 0xbf])
  expect shown(name_of(bytes)).bytes == bytes
}

test "any name can be read back from its line" (name: List<u8>) {
  text = shown(name_of(name))
  expect text.replace("%", "%25").replace(`\x`, "%").bytes.percent_decode() == name
  expect text.bytes.all(byte => byte >= ' ' and byte != 0x7f)
}

test "lines are in the order of their paths' bytes, and not of how those are shown" {
  lines = [
    Line { path: name_of([0x80]), outcome: :removed },
    Line { path: "é", outcome: :same },
    Line { path: "a/b", outcome: :failed("no") },
    Line { path: "a-b", outcome: :refused("never") },
    Line { path: "Z", outcome: :packed },
    Line { path: "\t", outcome: :unpacked },
  ]

  report = Report(copy lines[..], 7)
  expect report.text().lines() == [
    `unpacked \x09`,
    "packed Z",
    "failed a-b",
    "failed a/b",
    `removed \x80`,
    "same é",
    "3 done, 1 same, 2 failed, 7 ignored",
  ]

  expect report.complaints() == ["a-b: never", "a/b: no"] and report.exit_code() == 2
}
