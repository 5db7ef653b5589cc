import file_details
import server/scenarios { main_host, read_file, read_file_bytes, run_command, write_file }
import ./archive
import ./machine {
  copy_others, expect_report, long_ago, mode_of, on_machine, set_mode, stat_of, with_files,
}
import ./samples { forged, photograph, scan, small }

// Packs lab/a.stl into store, and returns the input and the output of a command between the two.
fn prepare_same(verb: Str) -> (Path, Path, Text) {
  expect run_command("pack-all --as-is lab store").exit_code == 0
  if verb == "pack-all" {
    ("lab/a.stl", "store/a.stl.trp", "{verb} {each("", "--force ")}lab store")
  } else {
    ("store/a.stl.trp", "lab/a.stl", "{verb} {each("", "--force ")}store lab")
  }
}

test "an output that holds the same crown is only narrowed" with scenarios {
  with_files([("lab/a.stl", each(small, scan))], () => {
    (input, output, command) = prepare_same(each("pack-all", "unpack-all"))
    on_machine(() => file_details.set_times(output, long_ago, long_ago))
    set_mode(input, 0o640)
    set_mode(output, 0o465)
    before = stat_of(output)
    name = input.display().cut('/').1 else ""
    _ = expect_report(command, 0, ["same {name}", "0 done, 1 same, 0 failed, 0 ignored"])
    expect stat_of(output) == before and mode_of(output) == 0o440
  })
}

test "a crown that was packed in another version is the same" with scenarios {
  with_files([("lab/a.stl", scan), ("store/a.stl.trp", archive.pack(scan))], () => {
    _ = expect_report("pack-all -f lab store", 0, [
      "same a.stl",
      "0 done, 1 same, 0 failed, 0 ignored",
    ])
  })
}

test "a crown that differs in any byte, or in its size, isn't the same" with scenarios {
  original = each(small, scan)
  with_files([("lab/a.stl", original)], () => {
    (_, output, command) = prepare_same(each("pack-all", "unpack-all"))
    var other = copy original
    match each(0, 1, 2, 3) {
      0 => other[0] ^= 1
      1 => other[other.size / 2] ^= 1
      2 => other[other.size - 1] ^= 1
      else => other.push(0)
    }

    write_file("lab/a.stl", other)
    before = stat_of(output)
    outcome = run_command(command)
    if command.contains("--force") {
      expect outcome.stdout.ends_with("1 done, 0 same, 0 failed, 0 ignored\n")
      expect read_file_bytes("store/a.stl.trp").map(packed => archive.unpack(packed) catch _ { [] })
        == read_file_bytes("lab/a.stl")
    } else {
      expect outcome.exit_code == 2
        and outcome.stderr.contains("exists")
        and stat_of(output) == before
    }
  })
}

test "a damaged file isn't the same, and is only a refusal if it's the input" with scenarios {
  with_files([("lab/a.stl", each(small, scan))], () => {
    expect run_command("pack-all lab store").exit_code == 0
    write_file(
      "store/a.stl.trp",
      forged(read_file_bytes("store/a.stl.trp") else panic("it was just packed")),
    )
    expect run_command("unpack-all {each("", "-f ")}store lab").exit_code == 1
    expect run_command("pack-all lab store").exit_code == 2
    _ = expect_report("pack-all -f lab store", 0, [
      "packed a.stl",
      "1 done, 0 same, 0 failed, 0 ignored",
    ])
    expect run_command("verify store").exit_code == 0
  })
}

test "an incomplete crown isn't the same without --as-is, and its packed file keeps its mode"
    with scenarios {
  with_files([("lab/a.stl", each(small[..50], small[..200], scan[..400_084]))], () => {
    (input, output, command) = prepare_same("pack-all")
    set_mode(input, 0o600)
    errors = expect_report(command, 2, ["failed a.stl", "0 done, 0 same, 1 failed, 0 ignored"])
    expect errors.contains("incomplete") and mode_of(output) == 0o644
    _ = expect_report("{command} --as-is", 0, ["same a.stl", "0 done, 1 same, 0 failed, 0 ignored"])
  })
}

test "on a disk that ignores modes, the same crown fails if it's too easy to read" with scenarios {
  with_files([("lab/a.stl", small)], () => {
    set_mode("lab/a.stl", 0o644)
    main_host().edit_disk(disk => { disk.fixed_mode = 0o755 })
    (_, _, command) = prepare_same("pack-all")
    _ = expect_report(command, 0, ["same a.stl", "0 done, 1 same, 0 failed, 0 ignored"])
    main_host().edit_disk(disk => { disk.fixed_mode = none })
    set_mode("lab/a.stl", 0o600)
    set_mode("store/a.stl.trp", 0o755)
    main_host().edit_disk(disk => { disk.fixed_mode = 0o755 })
    _ = expect_report(command, 2, ["failed a.stl", "0 done, 0 same, 1 failed, 0 ignored"])
  })
}

test "a copy that's there already is the same, and another is only replaced with --force"
    with scenarios {
  files: [(Str, [u8])] = [
    ("lab/order.xml", "shade A2\n"),
    ("store/order.xml", "shade A3\n"),
    ("lab/notes.txt", "call first\n"),
    ("store/notes.txt", "call first\n"),
  ]

  with_files(files, () => {
    command = "{each("pack-all", "unpack-all")} --copy-others lab store"
    set_mode("lab/notes.txt", 0o640)
    before = stat_of("store/notes.txt")
    _ = expect_report(command, 2, [
      "same notes.txt",
      "failed order.xml",
      "0 done, 1 same, 1 failed, 0 ignored",
    ])
    expect read_file("store/order.xml") == "shade A3\n"
    _ = expect_report("{command} --force", 0, [
      "same notes.txt",
      "copied order.xml",
      "1 done, 1 same, 0 failed, 0 ignored",
    ])
    expect read_file("store/order.xml") == "shade A2\n"
    expect stat_of("store/notes.txt") == before and mode_of("store/notes.txt") == 0o640
  })
}

test "a file that differs in any piece, or in its size, isn't the same" with scenarios {
  original = photograph(600_000)
  var other = copy original
  match each(0, 1, 2, 3, 4) {
    0 => other[0] ^= 1
    1 => other[256 * 1024] ^= 1
    2 => other[599_999] ^= 1
    3 => other.truncate(512 * 1024)
    else => other.push(0)
  }

  with_files(
    [("lab/a", original), ("lab/b", original), ("store/a", other), ("store/b", original)],
    () => {
      _ = expect_report(copy_others, 2, [
        "failed a",
        "same b",
        "0 done, 1 same, 1 failed, 0 ignored",
      ])
      expect read_file_bytes("store/a") == other
    },
  )
}
