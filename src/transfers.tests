// These tests run the real main on a simulated machine.
import file_details
import system { FileTime }
import server/scenarios { read_file, read_file_bytes, run_command, write_file }
import ./machine {
  copy_and_remove, copy_others, details_of, expect_report, holds, long_ago, names_in, on_machine,
  pack_and_remove, restores, with_files,
}
import ./samples { digits, packed_scan, scan, small }

test "a folder is packed and restored, with its dates" with scenarios {
  with_files([("lab/a.TRI", small), ("lab/b/c/d.stl", scan), ("lab/e/f.xml", "")], () => {
    on_machine(() => {
      file_details.set_times("lab/a.TRI", long_ago, long_ago)
      file_details.set_times("lab/b/c/d.stl", FileTime.from_seconds(-5), long_ago)
    })

    _ = expect_report("pack-all lab store", 0, [
      "packed a.TRI",
      "packed b/c/d.stl",
      "2 done, 0 same, 0 failed, 1 ignored",
    ])
    expect names_in("store") == ["a.TRI.trp", "b", "b/c", "b/c/d.stl.trp"]
    expect details_of("store/a.TRI.trp")?.modified == long_ago
    write_file("store/g.trp", packed_scan)
    _ = expect_report("unpack-all store back", 0, [
      "unpacked a.TRI.trp",
      "unpacked b/c/d.stl.trp",
      "2 done, 0 same, 0 failed, 1 ignored",
    ])
    expect read_file_bytes("back/a.TRI") == small and read_file_bytes("back/b/c/d.stl") == scan
    expect details_of("back/a.TRI")?.modified == long_ago
    expect details_of("back/b/c/d.stl")?.modified == FileTime.from_seconds(-5)
  })
}

test "a laboratory packs, verifies, removes and restores its cases" with scenarios {
  (up, down) = (digits("0123456789"), digits("9876543210"))
  files: [(Str, [u8])] = [
    ("lab/case-1/crown.stl", up),
    ("lab/case/b/Prep.TRI", down),
    ("lab/case/cut.stl", up[..183]),
    ("lab/case/order.xml", "<order/>\n"),
    ("lab/.trash/old.stl", up),
    ("lab/.trash/older.stl", down),
  ]

  with_files(files, () => {
    errors = expect_report("pack-all lab store", 2, [
      "packed case-1/crown.stl",
      "packed case/b/Prep.TRI",
      "failed case/cut.stl",
      "2 done, 0 same, 1 failed, 2 ignored",
    ])
    expect errors.contains("incomplete")
    _ = expect_report("verify store", 0, [
      "ok case-1/crown.stl.trp",
      "ok case/b/Prep.TRI.trp",
      "2 done, 0 same, 0 failed, 0 ignored",
    ])
    _ = expect_report("unpack-all store lab", 0, [
      "same case-1/crown.stl.trp",
      "same case/b/Prep.TRI.trp",
      "0 done, 2 same, 0 failed, 0 ignored",
    ])
    _ = expect_report(pack_and_remove, 2, [
      "removed case-1/crown.stl",
      "removed case/b/Prep.TRI",
      "failed case/cut.stl",
      "2 done, 0 same, 1 failed, 2 ignored",
    ])
    _ = expect_report("unpack-all store lab", 0, [
      "unpacked case-1/crown.stl.trp",
      "unpacked case/b/Prep.TRI.trp",
      "2 done, 0 same, 0 failed, 0 ignored",
    ])
    expect files.all(
      ((path, contents)) => read_file_bytes(path).map(held => held == contents) == true
    )
  })
}

test "a folder is packed in place, past a file that isn't a packed one" with scenarios {
  with_files(
    [
      ("lab/a.stl", digits("0123456789")),
      ("lab/a.stl.trp", "not a packed file\n"),
      ("lab/b.stl", digits("9876543210")),
    ],
    () => {
      _ = expect_report("pack-all --remove lab lab", 2, [
        "failed a.stl",
        "removed b.stl",
        "1 done, 0 same, 1 failed, 1 ignored",
      ])
      _ = expect_report("verify lab", 1, [
        "failed a.stl.trp",
        "ok b.stl.trp",
        "1 done, 0 same, 1 failed, 1 ignored",
      ])
      _ = expect_report("pack-all --force lab lab", 0, [
        "packed a.stl",
        "1 done, 0 same, 0 failed, 2 ignored",
      ])
    },
  )
}

test "no other command takes --copy-others" with scenarios {
  with_files([("lab/a.trp", packed_scan)], () => {
    command = each("verify lab", "info lab/a.trp", "pack --as-is lab/a.trp b", "unpack lab/a.trp b")
    outcome = run_command("{command} --copy-others")
    expect outcome.exit_code == 2 and outcome.stdout == "" and read_file("b") is none
  })
}

test "a damaged packed file isn't copied instead" with scenarios {
  with_files(
    [("store/crown.stl.trp", "not a packed file\n"), ("store/order.xml", "<order/>\n")],
    () => {
      _ = expect_report("unpack-all --copy-others store lab", 1, [
        "failed crown.stl.trp",
        "copied order.xml",
        "1 done, 0 same, 1 failed, 0 ignored",
      ])
      expect names_in("lab") == ["order.xml"]
    },
  )
}

test "a case is archived and restored with its other files" with scenarios {
  crown_file = digits("0123456789")
  files: [(Str, [u8])] = [
    ("lab/case/crown.stl", crown_file),
    ("lab/case/cut.stl", crown_file[..183]),
    ("lab/case/order.xml", "<order/>\n"),
    ("lab/case/talks/notes", ""),
    ("lab/case/.lock", "busy\n"),
  ]

  with_files(files, () => {
    errors = expect_report(copy_others, 2, [
      "packed case/crown.stl",
      "failed case/cut.stl",
      "copied case/order.xml",
      "copied case/talks/notes",
      "3 done, 0 same, 1 failed, 1 ignored",
    ])
    expect errors.contains("incomplete")
    _ = expect_report("verify store", 0, [
      "ok case/crown.stl.trp",
      "1 done, 0 same, 0 failed, 2 ignored",
    ])
    _ = expect_report(copy_and_remove, 2, [
      "removed case/crown.stl",
      "failed case/cut.stl",
      "removed case/order.xml",
      "removed case/talks/notes",
      "3 done, 0 same, 1 failed, 1 ignored",
    ])
    expect names_in("lab") == ["case", "case/.lock", "case/cut.stl", "case/talks"]
    _ = expect_report("unpack-all --copy-others store lab", 0, [
      "unpacked case/crown.stl.trp",
      "copied case/order.xml",
      "copied case/talks/notes",
      "3 done, 0 same, 0 failed, 0 ignored",
    ])
    expect files.all(((path, contents)) => holds(path, contents))
  })
}

test "unpack-all doesn't take --remove" with scenarios {
  with_files([("store/order.xml", "<order/>\n")], () => {
    outcome = run_command("unpack-all --copy-others --remove store lab")
    expect outcome.exit_code == 2 and outcome.stdout == "" and outcome.stderr.contains("--remove")
  })
}

test "pack-all takes --as-is, --force and --remove together, and odd names" with scenarios {
  (up, down) = (digits("0123456789"), digits("9876543210"))
  files: [(Str, [u8])] = [
    ("lab/a\tb.stl", up),
    ("lab/a\\b.tri", down),
    ("lab/cut.stl", up[..183]),
    ("lab/order.xml", "<order/>\n"),
    ("store/cut.stl.trp", "not a packed file\n"),
  ]

  with_files(files, () => {
    _ = expect_report("pack-all --as-is --force --remove lab store", 0, [
      `removed a\x09b.stl`,
      `removed a\x5cb.tri`,
      "removed cut.stl",
      "3 done, 0 same, 0 failed, 1 ignored",
    ])
    expect names_in("lab") == ["order.xml"] and restores("store/cut.stl.trp", up[..183])
  })
}
