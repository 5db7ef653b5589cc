import file_details
import io
import server/scenarios { main_host, read_file, run_command, write_file }
import ./archive
import ./machine {
  copy_others, details_of, expect_report, mode_of, names_in, on_machine, pause_at_each_operation,
  set_group, set_mode, stat_of, with_files,
}
import ./samples { allowed, digits, forged, packed_scan, small }

test "TO may be FROM, or inside it" with scenarios {
  with_files([("lab/a.stl", small), ("lab/b/c.stl", small)], () => {
    to = each("lab", "lab/b", "lab/new", "lab/new/")
    _ = expect_report("pack-all lab {to}", 0, [
      "packed a.stl",
      "packed b/c.stl",
      "2 done, 0 same, 0 failed, 0 ignored",
    ])
    expect names_in("lab").count(name => name.ends_with(".trp")) == 2
  })
}

test "there's no report if TO can't be a folder, and no TO if FROM isn't one" with scenarios {
  with_files([("lab/a.stl", small), ("file", ""), ("locked/b", "")], () => {
    on_machine(() => file_details.make_symlink("gone", "link"))
    set_mode("locked", 0o555)
    before = names_in(".")
    operands =
      each("lab file", "lab file/", "lab x/y", "lab link", "lab locked/x", "file x", "gone x")
    outcome = run_command("{each("pack-all", "unpack-all")} {operands}")
    expect outcome.exit_code == 2 and outcome.stdout == "" and names_in(".") == before
  })
}

test "TO's parent is never made" with scenarios {
  with_files([("lab/a.stl", digits("0123456789"))], () => {
    outcome = run_command("pack-all lab missing/store")
    expect outcome.exit_code == 2 and outcome.stdout == ""
    expect outcome.stderr.contains("missing/store") and stat_of("missing") is none
  })
}

test "no folder is left for an input that fails" with scenarios {
  with_files(
    [("lab/a/b/c.stl", small[..200]), ("lab/a/b/d.stl.trp", forged(copy packed_scan))],
    () => {
      before = names_in(".")
      errors = expect_report("pack-all lab store", 2, [
        "failed a/b/c.stl",
        "0 done, 0 same, 1 failed, 1 ignored",
      ])
      expect errors.contains("incomplete")
      _ = expect_report("unpack-all lab back", 1, [
        "failed a/b/d.stl.trp",
        "0 done, 0 same, 1 failed, 1 ignored",
      ])
      expect names_in(".") == before
      expect run_command("pack-all --as-is lab store").exit_code == 0
    },
  )
}

test "a new folder loses what its counterpart lacks, and an old one keeps its mode" (modes: [u8; 4])
    with scenarios {
  [top, inner, file, umask] = modes.map(mode => Int(mode) & 0o077) else panic("there are four")
  with_files([("lab/a/b/c.stl", small), ("old/a/d", "")], () => {
    set_mode("lab", 0o700 | top)
    set_mode("lab/a/b", 0o500 | inner)
    set_mode("lab/a/b/c.stl", 0o400 | file)
    set_mode("old/a", 0o777)
    main_host().edit_disk(disk => { disk.default_umask = umask })
    expect run_command("pack-all lab new").exit_code == 0
    expect mode_of("new") == (0o700 | (top & ~umask)) and mode_of("new/a") == (0o755 & ~umask)
    expect mode_of("new/a/b/c.stl.trp") == (0o600 | (file & 0o066 & ~umask))
    expect run_command("pack-all lab old").exit_code == 0
    expect (mode_of("old"), mode_of("old/a")) == (0o755, 0o777)
    expect mode_of("old/a/b") == (0o700 | (inner & ~umask))
  })
}

test "a disk that ignores modes takes the crowns that aren't private" with scenarios {
  with_files([("lab/a/b.stl", small), ("lab/c/d.stl", small), ("lab/e/f.stl", small)], () => {
    set_mode("lab/c/d.stl", 0o600)
    set_mode("lab/e", 0o700)
    main_host().edit_disk(disk => { disk.fixed_mode = 0o755 })
    _ = expect_report("pack-all lab store", 2, [
      "packed a/b.stl",
      "failed c/d.stl",
      "failed e/f.stl",
      "1 done, 0 same, 2 failed, 0 ignored",
    ])
    expect names_in("store") == ["a", "a/b.stl.trp"]
  })
}

type Existing = nothing | different | alike

fn set_access(path: Path, mode: Int, group: Int) {
  set_group(path, group)
  set_mode(path, mode)
}

test "at no moment can a group use what's below TO, unless it could use its counterpart" (
  existing: Existing,
  modes: [u8; 4],
  in_lab: [Bool; 5],
) with scenarios {
  set_time_limit(120s)
  [top, inner, file, old_mode] = modes.map(mode => Int(mode) & 0o077) else panic("there are four")
  [top_group, inner_group, file_group, old_group, own_group] =
    in_lab.map(is_in => 5 * Int(is_in)) else panic("there are five")
  (packed, other) = (archive.pack(small), copy "order".bytes)
  (verb, name, given, result, made) = each(
    ("pack-all", "b.stl", small, "b.stl.trp", packed),
    ("unpack-all", "b.stl.trp", packed, "b.stl", small),
    ("pack-all", "b.xml", other, "b.xml", other),
  )

  output: Path = "store/a/{result}"
  with_files([("lab/a/{name}", given)], () => {
    set_access("lab", 0o700 | top, top_group)
    set_access("lab/a", 0o700 | inner, inner_group)
    set_access("lab/a/{name}", 0o600 | file, file_group)
    main_host().edit_disk(disk => {
      disk.default_umask = 0
      disk.group = own_group
    })

    pause_at_each_operation(
      prepare: () => {
        on_machine(() => io.remove_tree("store"))
        if existing is not :nothing {
          write_file("store/a/{result}", if existing is :alike { made[..] } else { "old".bytes })
          set_access(output, 0o600 | old_mode, old_group)
        }

        "{verb} --copy-others --force lab store"
      },
      meanwhile: () => on_machine(() => io.walk(".", below => below != "lab").filter_map(entry => {
        found = try file_details.metadata_in(io.Folder.open_to_read("."), entry.name)
        (copy entry.name, found)
      })),
      check: (outcome, seen) => {
        expect outcome.exit_code == 0
        (group, usual) = if existing is :nothing {
          (own_group, 0o066)
        } else {
          (old_group, old_mode)
        }

        expect mode_of(output) == (0o600 | (usual & allowed(file, group == file_group)))
        expect details_of(output)?.group == group
        if existing is :nothing {
          expect mode_of("store") == (0o700 | allowed(top, own_group == top_group))
          expect mode_of("store/a") == (0o700 | allowed(inner, own_group == inner_group))
        }

        expect names_in(".").all(path => not "/{path}".contains("/."))
        for (path, found) in seen else return {
          if path is "data" | "lab" or (existing is not :nothing and not path.contains("/.")) {
            continue
          }

          (mode, its_group) = match path {
            "store" => (top, top_group)
            "store/a" => (inner, inner_group)
            else => (file, file_group)
          }

          expect (found.mode & 0o077 & ~allowed(mode, found.group == its_group)) == 0
        }
      },
    )
  })
}

type Obstacle = link | broken_link | linked_folder | pipe | folder | file_above | input

test "nothing below TO but a plain file is replaced, and no link is followed" with scenarios {
  packed = archive.pack(small)
  with_files([("lab/a/b.stl", small), ("store/c/b.stl.trp", packed)], () => {
    obstacle = each(Obstacle.all)
    on_machine(() => {
      if obstacle is not :linked_folder | :file_above { io.make_folders("store/a") }
      match obstacle {
        :link => file_details.make_symlink("../c/b.stl.trp", "store/a/b.stl.trp")
        :broken_link => file_details.make_symlink("gone", "store/a/b.stl.trp")
        :linked_folder => file_details.make_symlink("c", "store/a")
        :pipe => file_details.make_pipe("store/a/b.stl.trp", 0o644)
        :folder => io.make_folders("store/a/b.stl.trp")
        :file_above => io.save("store/a", "")
        :input => file_details.make_hard_link("lab/a/b.stl", "store/a/b.stl.trp")
      }
    })

    before = on_machine(() => io.walk(".", _ => true)).map(entry => entry.stat)
    _ = expect_report("pack-all --force lab store", 2, [
      "failed a/b.stl",
      "0 done, 0 same, 1 failed, 0 ignored",
    ])
    expect on_machine(() => io.walk(".", _ => true)).map(entry => entry.stat) == before
  })
}

test "a copy follows and replaces no link below TO" with scenarios {
  with_files([("lab/a", "new"), ("lab/b/c", "new"), ("store/d/c", each("new", "old"))], () => {
    on_machine(() => {
      file_details.make_symlink("d/c", "store/a")
      file_details.make_symlink("d", "store/b")
    })

    before = on_machine(() => io.walk(".", _ => true)).map(entry => entry.stat)
    _ = expect_report("{copy_others} --force", 2, [
      "failed a",
      "failed b/c",
      "0 done, 0 same, 2 failed, 0 ignored",
    ])
    expect on_machine(() => io.walk(".", _ => true)).map(entry => entry.stat) == before
  })
}

test "a link that arrives at any moment isn't followed" with scenarios {
  set_time_limit(120s)
  with_files([("lab/a/b.stl", small), ("store/elsewhere/b.stl.trp", "old")], () => {
    pause_at_each_operation(
      prepare: () => {
        on_machine(() => for name in ["a", "moved"] { io.remove_tree("store/{name}") })
        write_file("store/a/c", "")
        "pack-all --force lab store"
      },
      meanwhile: () => on_machine(() => {
        io.rename("store/a", "store/moved")
        file_details.make_symlink("elsewhere", "store/a")
      }),
      check: (_, _) => {
        expect names_in("store/elsewhere") == ["b.stl.trp"]
          and read_file("store/elsewhere/b.stl.trp") == "old"
      },
    )
  })
}
