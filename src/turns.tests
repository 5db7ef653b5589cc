import server/scenarios { main_host, read_file_bytes, run_command, write_file }
import ./archive
import ./machine { copy_others, expect_report, holds, names_in, restores, with_files }
import ./samples { crown, digits, file_of, packed_scan, small }

test "of two inputs with one output, the first has it, even with --force" with scenarios {
  (first, second) = (archive.pack(small), archive.pack(file_of(crown(4))))
  with_files(
    [("store/a.stl.TRP", first), ("store/a.stl.Trp", first), ("store/a.stl.trp", second)],
    () => {
      _ = simulate(only: [], () => expect_report("unpack-all {each("", "-f ")}store lab", 2, [
        "unpacked a.stl.TRP",
        "same a.stl.Trp",
        "failed a.stl.trp",
        "1 done, 1 same, 1 failed, 0 ignored",
      ]))
      expect read_file_bytes("lab/a.stl") == small
    },
  )
}

test "the first input keeps its output if the second needs that name for a folder" with scenarios {
  (first, second) = each((small, file_of(crown(4))), (digits("0123456789"), digits("9876543210")))
  with_files([("lab/a.stl", first), ("lab/a.stl.trp/b.stl", second)], () => {
    _ = simulate(only: [], () => expect_report("pack-all -f lab store", 2, [
      "packed a.stl",
      "failed a.stl.trp/b.stl",
      "1 done, 0 same, 1 failed, 0 ignored",
    ]))
  })
}

test "of a crown and a copy with one output, the first has it, even with --force" with scenarios {
  (other, force) = (file_of(crown(4)), each("", " --force"))
  files: [(Str, [u8])] = [
    ("lab/a.stl", small),
    ("lab/a.stl.trp", archive.pack(other)),
    ("lab/b.stl", small),
    ("lab/b.stl.trp", archive.pack(small)),
  ]

  with_files(files, () => {
    _ = simulate(only: [], () => expect_report(copy_others + force, 2, [
      "packed a.stl",
      "failed a.stl.trp",
      "packed b.stl",
      "same b.stl.trp",
      "2 done, 1 same, 1 failed, 0 ignored",
    ]))
    expect restores("store/a.stl.trp", small)
    _ = expect_report("unpack-all --copy-others lab back{force}", 2, [
      "copied a.stl",
      "failed a.stl.trp",
      "copied b.stl",
      "same b.stl.trp",
      "2 done, 1 same, 1 failed, 0 ignored",
    ])
    expect read_file_bytes("back/a.stl") == small
  })
}

test "names that differ only in case have an output each" with scenarios {
  with_files([("lab/A.stl", small), ("lab/a.stl", small), ("store/a.stl.trp", "old")], () => {
    _ = expect_report("pack-all -f lab store", 0, [
      "packed A.stl",
      "packed a.stl",
      "2 done, 0 same, 0 failed, 0 ignored",
    ])
  })
}

test "on a disk that ignores case, --force leaves the first's output to it" with scenarios {
  files = [("store/A.stl", small[..]), ("store/a.STL.trp", packed_scan), ("lab/a.stl", "old".bytes)]
  with_files(files, () => {
    main_host().edit_disk(disk => { disk.ignores_case = true })
    _ = expect_report("unpack-all --copy-others --force store lab", 2, [
      "copied A.stl",
      "failed a.STL.trp",
      "1 done, 0 same, 1 failed, 0 ignored",
    ])
    expect names_in("lab").size == 1 and holds("lab/{names_in("lab")[0]}", small)
  })
}

test "names that a disk may take for one are each copied" with scenarios {
  files: [(Str, [u8])] = [
    ("lab/ ", "x\n"),
    ("lab/DICOM", "x\n"),
    ("lab/dicom/1", ""),
    ("lab/dicom/2", ""),
    ("lab/dicom/a.stl", digits("0123456789")),
  ]

  with_files(files, () => {
    _ = expect_report(copy_others, 0, [
      "copied  ",
      "copied DICOM",
      "copied dicom/1",
      "copied dicom/2",
      "packed dicom/a.stl",
      "5 done, 0 same, 0 failed, 0 ignored",
    ])
  })
}

// Runs a command that has to succeed, and returns how many calls it made to the disk.
fn calls_of(command: Str) -> Int {
  plenty = 1_000_000_000
  main_host().edit_disk(disk => { disk.failing_calls = [plenty] })
  expect run_command(command).exit_code == 0
  plenty - main_host().edit_disk(disk => replace(edit disk.failing_calls, []))[0]
}

test "a file that's named like a folder, or just a space, doesn't slow the rest" with scenarios {
  (verb, name) = (each("pack-all", "unpack-all"), each("DICOM", " "))
  with_files([("lab/{name}", "x"), ("other/DICOMDIR", "x")], () => {
    for number in 0..50 {
      for top in ["lab", "other"] { write_file("{top}/dicom/{number}", "") }
    }

    expect calls_of("{verb} --copy-others lab a") == calls_of("{verb} --copy-others other b")
  })
}

// Spells one word in the 256 ways that a number's bits give, all of which a disk may take for one.
fn spelling(number: u8) -> Text {
  var name = " ".repeat(Int(number) / 64)
  for bit, letter in ["d", "i", "c", "o", "m", "s"] {
    name.add(if (number >> bit) % 2 == 1 { letter.upper_ascii() } else { letter })
  }

  name
}

test "no names make a run much more work than plain ones" (first: u8, depths: [u8; 4])
    with scenarios {
  set_time_limit(120s)
  (verb, ending, contents) = each(
    ("pack-all", "", small),
    ("pack-all", ".stl", small),
    ("unpack-all", ".stl.trp", archive.pack(small)),
  )

  with_files([], () => {
    for number in 0..40 {
      var (alike, plain) = (spelling(first +% u8(number)), "{number}")
      for _ in 0..Int(depths[number % 4]) % 3 {
        alike.add("/{spelling(first)}")
        plain.add("/name")
      }

      write_file("lab/{alike}{ending}", contents)
      write_file("other/{plain}{ending}", contents)
    }

    // The second time, the outputs are there.
    for _ in 0..2 {
      usual = calls_of("{verb} --copy-others --force other b")
      expect calls_of("{verb} --copy-others --force lab a") <= usual + 10 * 40
    }
  })
}

test "names that differ only in case take turns, in case the disk can't tell them apart" {
  inputs = ["b/É.stl", "c.stl", "B/é.STL", "b/e\u{301}.stl"].map(path => Input { path, size: 0 })
  expect rounds_of(inputs, :packing).map(round => round.map(batch => batch.size)) == [[3, 1]]
}

test "inputs below another's name wait for it, but not for each other" {
  inputs = ["a/b/c", "a/B", "a/d", "a/e", "A", "f"].map(path => Input { path, size: 0 })
  expect rounds_of(inputs, :packing).map(round => round.map(batch => copy batch[0].path))
    == [["A", "f"], ["a/B", "a/d", "a/e"], ["a/b/c"]]
}
