// These tests run the real main on a simulated machine.
import file_details
import io
import system { FileTime }
import server/scenarios { main_host, read_file, read_file_bytes, run_command, write_file }
import ./archive
import ./machine {
  copy_and_remove, copy_others, details_of, expect_report, holds, long_ago, mode_of, names_in,
  on_machine, pack_and_remove, pause_at_each_operation, restores, set_group, set_mode, stat_of,
  with_files,
}
import ./samples { allowed, digits, forged, packed_scan, scan, small }

test "other files, links, pipes and hidden names are ignored" with scenarios {
  names = [
    "lab/a.trp", "lab/a.trpx", "lab/.trp", "lab/b/.c.trp", "lab/.d/e.trp", "lab/.d/f.trp",
    "g/h.trp",
  ]
  with_files(names.map(name => (name[..], packed_scan)), () => {
    on_machine(() => {
      file_details.make_symlink("a.trp", "lab/link.trp")
      file_details.make_symlink("../g", "lab/folder")
      file_details.make_pipe("lab/pipe.trp", 0o644)
      io.make_folders("lab/empty")
    })

    _ = expect_report("verify lab", 0, ["ok a.trp", "1 done, 0 same, 0 failed, 7 ignored"])
    _ = expect_report("verify lab/empty", 0, ["0 done, 0 same, 0 failed, 0 ignored"])
    _ = expect_report("verify lab/folder", 0, ["ok h.trp", "1 done, 0 same, 0 failed, 0 ignored"])
  })
}

test "a folder is packed and restored, with its dates" with scenarios {
  with_files([("lab/a.TRI", small), ("lab/b/c/d.stl", scan), ("lab/e/f.xml", "")], () => {
    on_machine(() => {
      file_details.set_times("lab/a.TRI", long_ago, long_ago)
      file_details.set_times("lab/b/c/d.stl", FileTime.from_seconds(-5), long_ago)
    })

    _ = expect_report("pack-all lab store", 0, [
      "packed a.TRI",
      "packed b/c/d.stl",
      "2 done, 0 same, 0 failed, 1 ignored",
    ])
    expect names_in("store") == ["a.TRI.trp", "b", "b/c", "b/c/d.stl.trp"]
    expect details_of("store/a.TRI.trp")?.modified == long_ago
    write_file("store/g.trp", packed_scan)
    _ = expect_report("unpack-all store back", 0, [
      "unpacked a.TRI.trp",
      "unpacked b/c/d.stl.trp",
      "2 done, 0 same, 0 failed, 1 ignored",
    ])
    expect read_file_bytes("back/a.TRI") == small and read_file_bytes("back/b/c/d.stl") == scan
    expect details_of("back/a.TRI")?.modified == long_ago
    expect details_of("back/b/c/d.stl")?.modified == FileTime.from_seconds(-5)
  })
}

test "TO may be FROM, or inside it" with scenarios {
  with_files([("lab/a.stl", small), ("lab/b/c.stl", small)], () => {
    to = each("lab", "lab/b", "lab/new", "lab/new/")
    _ = expect_report("pack-all lab {to}", 0, [
      "packed a.stl",
      "packed b/c.stl",
      "2 done, 0 same, 0 failed, 0 ignored",
    ])
    expect names_in("lab").count(name => name.ends_with(".trp")) == 2
  })
}

test "there's no report if TO can't be a folder, and no TO if FROM isn't one" with scenarios {
  with_files([("lab/a.stl", small), ("file", ""), ("locked/b", "")], () => {
    on_machine(() => file_details.make_symlink("gone", "link"))
    set_mode("locked", 0o555)
    before = names_in(".")
    operands =
      each("lab file", "lab file/", "lab x/y", "lab link", "lab locked/x", "file x", "gone x")
    outcome = run_command("{each("pack-all", "unpack-all")} {operands}")
    expect outcome.exit_code == 2 and outcome.stdout == "" and names_in(".") == before
  })
}

test "no folder is left for an input that fails" with scenarios {
  with_files(
    [("lab/a/b/c.stl", small[..200]), ("lab/a/b/d.stl.trp", forged(copy packed_scan))],
    () => {
      before = names_in(".")
      errors = expect_report("pack-all lab store", 2, [
        "failed a/b/c.stl",
        "0 done, 0 same, 1 failed, 1 ignored",
      ])
      expect errors.contains("incomplete")
      _ = expect_report("unpack-all lab back", 1, [
        "failed a/b/d.stl.trp",
        "0 done, 0 same, 1 failed, 1 ignored",
      ])
      expect names_in(".") == before
      expect run_command("pack-all --as-is lab store").exit_code == 0
    },
  )
}

test "a new folder loses what its counterpart lacks, and an old one keeps its mode" (modes: [u8; 4])
    with scenarios {
  [top, inner, file, umask] = modes.map(mode => Int(mode) & 0o077) else panic("there are four")
  with_files([("lab/a/b/c.stl", small), ("old/a/d", "")], () => {
    set_mode("lab", 0o700 | top)
    set_mode("lab/a/b", 0o500 | inner)
    set_mode("lab/a/b/c.stl", 0o400 | file)
    set_mode("old/a", 0o777)
    main_host().edit_disk(disk => { disk.default_umask = umask })
    expect run_command("pack-all lab new").exit_code == 0
    expect mode_of("new") == (0o700 | (top & ~umask)) and mode_of("new/a") == (0o755 & ~umask)
    expect mode_of("new/a/b/c.stl.trp") == (0o600 | (file & 0o066 & ~umask))
    expect run_command("pack-all lab old").exit_code == 0
    expect (mode_of("old"), mode_of("old/a")) == (0o755, 0o777)
    expect mode_of("old/a/b") == (0o700 | (inner & ~umask))
  })
}

test "a disk that ignores modes takes the crowns that aren't private" with scenarios {
  with_files([("lab/a/b.stl", small), ("lab/c/d.stl", small), ("lab/e/f.stl", small)], () => {
    set_mode("lab/c/d.stl", 0o600)
    set_mode("lab/e", 0o700)
    main_host().edit_disk(disk => { disk.fixed_mode = 0o755 })
    _ = expect_report("pack-all lab store", 2, [
      "packed a/b.stl",
      "failed c/d.stl",
      "failed e/f.stl",
      "1 done, 0 same, 2 failed, 0 ignored",
    ])
    expect names_in("store") == ["a", "a/b.stl.trp"]
  })
}

type Obstacle = link | broken_link | linked_folder | pipe | folder | file_above | input

test "nothing below TO but a plain file is replaced, and no link is followed" with scenarios {
  packed = archive.pack(small)
  with_files([("lab/a/b.stl", small), ("store/c/b.stl.trp", packed)], () => {
    obstacle = each(Obstacle.all)
    on_machine(() => {
      if obstacle is not :linked_folder | :file_above { io.make_folders("store/a") }
      match obstacle {
        :link => file_details.make_symlink("../c/b.stl.trp", "store/a/b.stl.trp")
        :broken_link => file_details.make_symlink("gone", "store/a/b.stl.trp")
        :linked_folder => file_details.make_symlink("c", "store/a")
        :pipe => file_details.make_pipe("store/a/b.stl.trp", 0o644)
        :folder => io.make_folders("store/a/b.stl.trp")
        :file_above => io.save("store/a", "")
        :input => file_details.make_hard_link("lab/a/b.stl", "store/a/b.stl.trp")
      }
    })

    before = on_machine(() => io.walk(".", _ => true)).map(entry => entry.stat)
    _ = expect_report("pack-all --force lab store", 2, [
      "failed a/b.stl",
      "0 done, 0 same, 1 failed, 0 ignored",
    ])
    expect on_machine(() => io.walk(".", _ => true)).map(entry => entry.stat) == before
  })
}

test "a laboratory packs, verifies, removes and restores its cases" with scenarios {
  (up, down) = (digits("0123456789"), digits("9876543210"))
  files: [(Str, [u8])] = [
    ("lab/case-1/crown.stl", up),
    ("lab/case/b/Prep.TRI", down),
    ("lab/case/cut.stl", up[..183]),
    ("lab/case/order.xml", "<order/>\n"),
    ("lab/.trash/old.stl", up),
    ("lab/.trash/older.stl", down),
  ]

  with_files(files, () => {
    errors = expect_report("pack-all lab store", 2, [
      "packed case-1/crown.stl",
      "packed case/b/Prep.TRI",
      "failed case/cut.stl",
      "2 done, 0 same, 1 failed, 2 ignored",
    ])
    expect errors.contains("incomplete")
    _ = expect_report("verify store", 0, [
      "ok case-1/crown.stl.trp",
      "ok case/b/Prep.TRI.trp",
      "2 done, 0 same, 0 failed, 0 ignored",
    ])
    _ = expect_report("unpack-all store lab", 0, [
      "same case-1/crown.stl.trp",
      "same case/b/Prep.TRI.trp",
      "0 done, 2 same, 0 failed, 0 ignored",
    ])
    _ = expect_report(pack_and_remove, 2, [
      "removed case-1/crown.stl",
      "removed case/b/Prep.TRI",
      "failed case/cut.stl",
      "2 done, 0 same, 1 failed, 2 ignored",
    ])
    _ = expect_report("unpack-all store lab", 0, [
      "unpacked case-1/crown.stl.trp",
      "unpacked case/b/Prep.TRI.trp",
      "2 done, 0 same, 0 failed, 0 ignored",
    ])
    expect files.all(
      ((path, contents)) => read_file_bytes(path).map(held => held == contents) == true
    )
  })
}

test "a folder is packed in place, past a file that isn't a packed one" with scenarios {
  with_files(
    [
      ("lab/a.stl", digits("0123456789")),
      ("lab/a.stl.trp", "not a packed file\n"),
      ("lab/b.stl", digits("9876543210")),
    ],
    () => {
      _ = expect_report("pack-all --remove lab lab", 2, [
        "failed a.stl",
        "removed b.stl",
        "1 done, 0 same, 1 failed, 1 ignored",
      ])
      _ = expect_report("verify lab", 1, [
        "failed a.stl.trp",
        "ok b.stl.trp",
        "1 done, 0 same, 1 failed, 1 ignored",
      ])
      _ = expect_report("pack-all --force lab lab", 0, [
        "packed a.stl",
        "1 done, 0 same, 0 failed, 2 ignored",
      ])
    },
  )
}

test "a link that arrives at any moment isn't followed" with scenarios {
  set_time_limit(120s)
  with_files([("lab/a/b.stl", small), ("store/elsewhere/b.stl.trp", "old")], () => {
    pause_at_each_operation(
      prepare: () => {
        on_machine(() => for name in ["a", "moved"] { io.remove_tree("store/{name}") })
        write_file("store/a/c", "")
        "pack-all --force lab store"
      },
      meanwhile: () => on_machine(() => {
        io.rename("store/a", "store/moved")
        file_details.make_symlink("elsewhere", "store/a")
      }),
      check: (_, _) => {
        expect names_in("store/elsewhere") == ["b.stl.trp"]
          and read_file("store/elsewhere/b.stl.trp") == "old"
      },
    )
  })
}

test "links, pipes and hidden names aren't copied" with scenarios {
  with_files([("lab/a", ""), ("lab/.b", ""), ("lab/.c/d", ""), ("e/f", "")], () => {
    on_machine(() => {
      file_details.make_symlink("a", "lab/link")
      file_details.make_symlink("../e", "lab/folder")
      file_details.make_pipe("lab/pipe", 0o644)
    })

    _ = expect_report("{each("pack-all", "unpack-all")} --copy-others lab store", 0, [
      "copied a",
      "1 done, 0 same, 0 failed, 5 ignored",
    ])
    expect names_in("store") == ["a"]
  })
}

test "no other command takes --copy-others" with scenarios {
  with_files([("lab/a.trp", packed_scan)], () => {
    command = each("verify lab", "info lab/a.trp", "pack --as-is lab/a.trp b", "unpack lab/a.trp b")
    outcome = run_command("{command} --copy-others")
    expect outcome.exit_code == 2 and outcome.stdout == "" and read_file("b") is none
  })
}

test "a damaged packed file isn't copied instead" with scenarios {
  with_files(
    [("store/crown.stl.trp", "not a packed file\n"), ("store/order.xml", "<order/>\n")],
    () => {
      _ = expect_report("unpack-all --copy-others store lab", 1, [
        "failed crown.stl.trp",
        "copied order.xml",
        "1 done, 0 same, 1 failed, 0 ignored",
      ])
      expect names_in("lab") == ["order.xml"]
    },
  )
}

test "a copy follows and replaces no link below TO" with scenarios {
  with_files([("lab/a", "new"), ("lab/b/c", "new"), ("store/d/c", each("new", "old"))], () => {
    on_machine(() => {
      file_details.make_symlink("d/c", "store/a")
      file_details.make_symlink("d", "store/b")
    })

    before = on_machine(() => io.walk(".", _ => true)).map(entry => entry.stat)
    _ = expect_report("{copy_others} --force", 2, [
      "failed a",
      "failed b/c",
      "0 done, 0 same, 2 failed, 0 ignored",
    ])
    expect on_machine(() => io.walk(".", _ => true)).map(entry => entry.stat) == before
  })
}

test "a case is archived and restored with its other files" with scenarios {
  crown_file = digits("0123456789")
  files: [(Str, [u8])] = [
    ("lab/case/crown.stl", crown_file),
    ("lab/case/cut.stl", crown_file[..183]),
    ("lab/case/order.xml", "<order/>\n"),
    ("lab/case/talks/notes", ""),
    ("lab/case/.lock", "busy\n"),
  ]

  with_files(files, () => {
    errors = expect_report(copy_others, 2, [
      "packed case/crown.stl",
      "failed case/cut.stl",
      "copied case/order.xml",
      "copied case/talks/notes",
      "3 done, 0 same, 1 failed, 1 ignored",
    ])
    expect errors.contains("incomplete")
    _ = expect_report("verify store", 0, [
      "ok case/crown.stl.trp",
      "1 done, 0 same, 0 failed, 2 ignored",
    ])
    _ = expect_report(copy_and_remove, 2, [
      "removed case/crown.stl",
      "failed case/cut.stl",
      "removed case/order.xml",
      "removed case/talks/notes",
      "3 done, 0 same, 1 failed, 1 ignored",
    ])
    expect names_in("lab") == ["case", "case/.lock", "case/cut.stl", "case/talks"]
    _ = expect_report("unpack-all --copy-others store lab", 0, [
      "unpacked case/crown.stl.trp",
      "copied case/order.xml",
      "copied case/talks/notes",
      "3 done, 0 same, 0 failed, 0 ignored",
    ])
    expect files.all(((path, contents)) => holds(path, contents))
  })
}

test "the other files in TO stay ignored, however it's named" with scenarios {
  crown_file = digits("0123456789")
  files: [(Str, [u8])] = [
    ("lab/crown.stl", crown_file),
    ("lab/order.xml", "<order/>\n"),
    ("lab/store/earlier.xml", "<order/>\n"),
  ]

  with_files(files, () => {
    on_machine(() => file_details.make_symlink("lab/store", "link"))
    to = each("lab/store", "lab/store/", "./lab/../lab/store", "/here/lab/store", "link")
    _ = expect_report("pack-all --copy-others lab {to}", 0, [
      "packed crown.stl",
      "copied order.xml",
      "2 done, 0 same, 0 failed, 1 ignored",
    ])
  })
}

test "that holds at any depth, but not for its crowns or its neighbors" with scenarios {
  files: [(Str, [u8])] = [
    ("lab/a/order", "new"),
    ("lab/a/store/a/order", "old"),
    ("lab/a/store/b.stl", small),
    ("lab/a/store2/c", ""),
    ("lab/store/d", ""),
  ]

  with_files(files, () => {
    command = "pack-all --copy-others --force --remove lab lab/a/store"
    _ = expect_report(command, 0, [
      "removed a/order",
      "removed a/store/b.stl",
      "removed a/store2/c",
      "removed store/d",
      "4 done, 0 same, 0 failed, 1 ignored",
    ])
    _ = expect_report(command, 0, ["0 done, 0 same, 0 failed, 4 ignored"])
    expect holds("lab/a/store/a/order", "new") and restores("lab/a/store/a/store/b.stl.trp", small)
  })
}

test "and if another run makes TO meanwhile" with scenarios {
  with_files([("lab/a", "order")], () => {
    pause_at_each_operation(
      prepare: () => {
        on_machine(() => io.remove_tree("lab/store"))
        "pack-all --copy-others lab lab/store"
      },
      meanwhile: () => write_file("lab/store/b", "notes"),
      check: (outcome, _) => {
        expect outcome.exit_code == 0 and names_in("lab/store").all(name => name is "a" | "b")
      },
    )
  })
}

type Existing = nothing | different | alike

fn set_access(path: Path, mode: Int, group: Int) {
  set_group(path, group)
  set_mode(path, mode)
}

test "at no moment can a group use what's below TO, unless it could use its counterpart" (
  existing: Existing,
  modes: [u8; 4],
  in_lab: [Bool; 5],
) with scenarios {
  set_time_limit(120s)
  [top, inner, file, old_mode] = modes.map(mode => Int(mode) & 0o077) else panic("there are four")
  [top_group, inner_group, file_group, old_group, own_group] =
    in_lab.map(is_in => 5 * Int(is_in)) else panic("there are five")
  (packed, other) = (archive.pack(small), copy "order".bytes)
  (verb, name, given, result, made) = each(
    ("pack-all", "b.stl", small, "b.stl.trp", packed),
    ("unpack-all", "b.stl.trp", packed, "b.stl", small),
    ("pack-all", "b.xml", other, "b.xml", other),
  )

  output: Path = "store/a/{result}"
  with_files([("lab/a/{name}", given)], () => {
    set_access("lab", 0o700 | top, top_group)
    set_access("lab/a", 0o700 | inner, inner_group)
    set_access("lab/a/{name}", 0o600 | file, file_group)
    main_host().edit_disk(disk => {
      disk.default_umask = 0
      disk.group = own_group
    })

    pause_at_each_operation(
      prepare: () => {
        on_machine(() => io.remove_tree("store"))
        if existing is not :nothing {
          write_file("store/a/{result}", if existing is :alike { made[..] } else { "old".bytes })
          set_access(output, 0o600 | old_mode, old_group)
        }

        "{verb} --copy-others --force lab store"
      },
      meanwhile: () => on_machine(() => io.walk(".", below => below != "lab").filter_map(entry => {
        found = try file_details.metadata_in(io.Folder.open_to_read("."), entry.name)
        (copy entry.name, found)
      })),
      check: (outcome, seen) => {
        expect outcome.exit_code == 0
        (group, usual) = if existing is :nothing {
          (own_group, 0o066)
        } else {
          (old_group, old_mode)
        }

        expect mode_of(output) == (0o600 | (usual & allowed(file, group == file_group)))
        expect details_of(output)?.group == group
        if existing is :nothing {
          expect mode_of("store") == (0o700 | allowed(top, own_group == top_group))
          expect mode_of("store/a") == (0o700 | allowed(inner, own_group == inner_group))
        }

        expect names_in(".").all(path => not "/{path}".contains("/."))
        for (path, found) in seen else return {
          if path is "data" | "lab" or (existing is not :nothing and not path.contains("/.")) {
            continue
          }

          (mode, its_group) = match path {
            "store" => (top, top_group)
            "store/a" => (inner, inner_group)
            else => (file, file_group)
          }

          expect (found.mode & 0o077 & ~allowed(mode, found.group == its_group)) == 0
        }
      },
    )
  })
}

test "unpack-all doesn't take --remove" with scenarios {
  with_files([("store/order.xml", "<order/>\n")], () => {
    outcome = run_command("unpack-all --copy-others --remove store lab")
    expect outcome.exit_code == 2 and outcome.stdout == "" and outcome.stderr.contains("--remove")
  })
}

test "TO's parent is never made" with scenarios {
  with_files([("lab/a.stl", digits("0123456789"))], () => {
    outcome = run_command("pack-all lab missing/store")
    expect outcome.exit_code == 2 and outcome.stdout == ""
    expect outcome.stderr.contains("missing/store") and stat_of("missing") is none
  })
}

test "pack-all takes --as-is, --force and --remove together, and odd names" with scenarios {
  (up, down) = (digits("0123456789"), digits("9876543210"))
  files: [(Str, [u8])] = [
    ("lab/a\tb.stl", up),
    ("lab/a\\b.tri", down),
    ("lab/cut.stl", up[..183]),
    ("lab/order.xml", "<order/>\n"),
    ("store/cut.stl.trp", "not a packed file\n"),
  ]

  with_files(files, () => {
    _ = expect_report("pack-all --as-is --force --remove lab store", 0, [
      `removed a\x09b.stl`,
      `removed a\x5cb.tri`,
      "removed cut.stl",
      "3 done, 0 same, 0 failed, 1 ignored",
    ])
    expect names_in("lab") == ["order.xml"] and restores("store/cut.stl.trp", up[..183])
  })
}
