import io
import server/scenarios {
  CommandResult, main_host, read_file, read_file_bytes, run_command, write_file,
}
import ./archive
import ./machine {
  copy_and_remove, copy_others, expect_report, holds, mode_of, names_in, on_machine, restores,
  set_mode, with_files,
}
import ./samples { digits, small }

test "a different output is only replaced with --force, and keeps no wider a mode" with scenarios {
  with_files([("lab/a.stl", small), ("store/a.stl.trp", "old")], () => {
    set_mode("lab/a.stl", 0o640)
    set_mode("store/a.stl.trp", 0o664)
    _ = expect_report("pack-all lab store", 2, [
      "failed a.stl",
      "0 done, 0 same, 1 failed, 0 ignored",
    ])
    expect read_file("store/a.stl.trp") == "old" and mode_of("store/a.stl.trp") == 0o664
    _ = expect_report("pack-all -f lab store", 0, [
      "packed a.stl",
      "1 done, 0 same, 0 failed, 0 ignored",
    ])
    expect read_file_bytes("store/a.stl.trp") == archive.pack(small)
    expect mode_of("store/a.stl.trp") == 0o640
  })
}

test "--force replaces any copy but a packed crown's" with scenarios {
  files: [(Str, [u8])] = [
    ("lab/B.TRI.TRP", "one\n"),
    ("store/B.TRI.TRP", "two\n"),
    ("lab/c.stl.trp", "one\n"),
    ("store/c.stl.trp", "one\n"),
    ("lab/d.stl.trp", "one\n"),
    ("lab/e.trp", "one\n"),
    ("store/e.trp", "two\n"),
    ("lab/order.xml", "shade A2\n"),
    ("store/order.xml", "shade A3\n"),
  ]

  with_files(files, () => {
    _ = expect_report("{copy_others} --force", 2, [
      "failed B.TRI.TRP",
      "same c.stl.trp",
      "copied d.stl.trp",
      "copied e.trp",
      "copied order.xml",
      "3 done, 1 same, 1 failed, 0 ignored",
    ])
    expect holds("store/B.TRI.TRP", "two\n") and holds("store/e.trp", "one\n")
  })
}

test "in unpack-all, --force replaces a crown with a copy" with scenarios {
  with_files([("store/a.stl", digits("0123456789")), ("lab/a.stl", digits("9876543210"))], () => {
    _ = expect_report("unpack-all --copy-others --force store lab", 0, [
      "copied a.stl",
      "1 done, 0 same, 0 failed, 0 ignored",
    ])
    expect holds("lab/a.stl", digits("0123456789"))
  })
}

test "an outdated packed file doesn't replace the crown that an earlier run archived"
    with scenarios {
  (outdated, revised) = (digits("0123456789"), digits("9876543210"))
  with_files([("old.stl", outdated), ("lab/a.stl", revised), ("revised/a.stl", revised)], () => {
    expect run_command("pack old.stl lab/a.stl.trp") == CommandResult {}
    command = "pack-all --copy-others --remove{each(" --force", "")} lab store"
    first = expect_report(command, 2, [
      "removed a.stl",
      "failed a.stl.trp",
      "1 done, 0 same, 1 failed, 0 ignored",
    ])
    second = expect_report("{copy_and_remove} --force", 2, [
      "failed a.stl.trp",
      "0 done, 0 same, 1 failed, 0 ignored",
    ])
    expect first.contains("--force won't help") and second == first
    _ = expect_report("pack-all revised store", 0, [
      "same a.stl",
      "0 done, 1 same, 0 failed, 0 ignored",
    ])
  })
}

// A number's bits say which of these are there. Each has a crown of its own, packed or not.
const rival_files: List<Text> = [
  "a/x.stl", "a/x.stl.trp", "a/X.STL.TRP", "a/y.Tri", "a/y.Tri.trp", "a/a/x.stl", "a/a/x.stl.trp",
  "x.stl.trp",
]

test "however pack-all is repeated, each crown that it has archived is still there" (
  present: u8,
  options: [Bool; 4],
  ignores_case: Bool,
) with scenarios {
  set_time_limit(120s)
  (from, to) = each(("t/a", "store"), ("t/a", "t/a"), ("t/a", "t/a/a"), ("t/a", "t"))
  with_files([("t/a/.keep", "")], () => {
    main_host().edit_disk(disk => { disk.ignores_case = ignores_case })
    var originals = Map<Text, List<u8>>()
    for bit, name in rival_files {
      if (present >> bit) % 2 == 0 { continue }
      original = digits("{bit}".repeat(10))
      is_packed = name.lower_ascii().ends_with(".trp")
      on_machine(() => io.make_folders("t/a/a"))
      on_machine(
        () => io.Folder.open_to_edit("t")
          .save(name, if is_packed { archive.pack(original) } else { original })
      )
      if not is_packed { originals["t/{name}"] = original }
    }

    var command = "pack-all {from} {to}", archived = List<List<u8>>()
    for index, option in ["--force", "--remove", "--copy-others", "--as-is"] {
      if options[index] { command.add(" {option}") }
    }

    for _ in 0..3 {
      for line in run_command(command).stdout.lines() {
        if line.cut(' ') is ("packed" | "same" | "removed", some(path))
            and originals.get("{from}/{path}") is some(original) {
          archived.push(original)
        }
      }

      names = names_in(".")
      expect archived.all(original => names.any(name => restores(name, original)))
    }
  })
}

test "in place, a packed file that a crown replaces isn't called the same" with scenarios {
  with_files([("lab/a.stl", small), ("lab/a.stl.trp", "old")], () => {
    _ = expect_report("pack-all --copy-others --force lab lab", 2, [
      "packed a.stl",
      "failed a.stl.trp",
      "1 done, 0 same, 1 failed, 0 ignored",
    ])
    expect restores("lab/a.stl.trp", small)
  })
}

test "if FROM lies inside TO, no input is replaced, or trusted as another's output" with scenarios {
  files: [(Str, [u8])] = [
    ("lab/old/a", "outer"),
    ("lab/old/b", "alike"),
    ("lab/old/c.stl.trp", archive.pack(small)),
    ("lab/old/old/a", "inner"),
    ("lab/old/old/b", "alike"),
    ("lab/old/old/c.stl", small),
    ("lab/old/old/d", "free"),
  ]

  with_files(files, () => {
    command = "pack-all --copy-others --force lab/old lab"
    if each(false, true) {
      _ = simulate(only: [], () => expect_report(command, 2, [
        "copied a",
        "copied b",
        "copied c.stl.trp",
        "failed old/a",
        "same old/b",
        "same old/c.stl",
        "copied old/d",
        "4 done, 2 same, 1 failed, 0 ignored",
      ]))
      expect files.all(((path, contents)) => holds(path, contents))
    } else {
      _ = simulate(only: [], () => expect_report("{command} --remove", 2, [
        "removed a",
        "removed b",
        "removed c.stl.trp",
        "failed old/a",
        "failed old/b",
        "failed old/c.stl",
        "removed old/d",
        "4 done, 0 same, 3 failed, 0 ignored",
      ]))
      expect names_in("lab/old") == ["d", "old", "old/a", "old/b", "old/c.stl"]
    }

    expect holds("lab/a", "outer") and holds("lab/old/d", "free")
  })
}

test "a file stays if its output is another input, and the message says so" with scenarios {
  files: [(Str, [u8])] = [
    ("lab/old/a", "outer"),
    ("lab/old/b", "alike"),
    ("lab/old/old/a", "inner"),
    ("lab/old/old/b", "alike"),
    ("lab/old/old/d", "free"),
  ]

  with_files(files, () => {
    errors = expect_report("pack-all --copy-others --force --remove lab/old lab", 2, [
      "removed a",
      "removed b",
      "failed old/a",
      "failed old/b",
      "removed old/d",
      "3 done, 0 same, 2 failed, 0 ignored",
    ])
    expect errors.contains("old/b: its output is another input")
    expect holds("lab/a", "outer") and holds("lab/old/old/a", "inner")
  })
}

test "if FROM lies inside TO, a restored crown replaces no input" with scenarios {
  with_files([("lab/old/a.stl", "outer"), ("lab/old/old/a.stl.trp", archive.pack(small))], () => {
    _ = expect_report("unpack-all --copy-others --force lab/old lab", 2, [
      "copied a.stl",
      "failed old/a.stl.trp",
      "1 done, 0 same, 1 failed, 0 ignored",
    ])
    expect holds("lab/a.stl", "outer") and holds("lab/old/a.stl", "outer")
  })
}

// Each bit of a number says something about one of these files: that it's there, or what it holds.
const nested_files: List<Text> = ["x", "a/x", "a/a/x", "a/a/a/x"]

test "however FROM and TO overlap, the report tells where each file's bytes are" (
  present: u8,
  contents: u8,
  force: Bool,
  remove: Bool,
) with scenarios {
  (from, to) = each(("t", "t"), ("t", "t/a"), ("t/a", "t"), ("t/a/a", "t"))
  with_files([("t/a/a/.keep", "")], () => {
    var before = Map<Text, Text>()
    for bit, name in nested_files {
      if (present >> bit) % 2 == 1 { before["t/{name}"] = "{(contents >> bit) % 2}" }
    }

    for path, held in before { write_file(path, held) }
    options = (if force { " --force" } else { "" }) + (if remove { " --remove" } else { "" })
    outcome = simulate(only: [], () => run_command("pack-all --copy-others {from} {to}{options}"))
    for line in outcome.stdout.lines() {
      (word, some(path)) = line.cut(' ') else panic("each line has a space")
      if word.to_int() is not none { continue }
      original = before.get("{from}/{path}") else panic("only what was there is an input")
      expect holds("{if word == "failed" { from } else { to }}/{path}", original)
    }
  })
}
