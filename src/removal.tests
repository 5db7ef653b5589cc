import file_details
import io
import system { FileTime }
import server/scenarios {
  CommandResult, main_host, power_loss, read_file, read_file_bytes, run_command, write_file,
}
import ./archive
import ./machine {
  copy_and_remove, copy_others, expect_report, fail_each_call, holds, is_kept, long_ago, names_in,
  on_machine, pack_and_remove, pause_at_each_operation, pause_until, restores, with_files,
}
import ./samples { crown, file_of, scan, small }

test "originals are removed if they're packed or the same, and folders stay" with scenarios {
  files = [
    ("lab/a/b.stl", scan[..]),
    ("lab/c.stl", small[..]),
    ("lab/d.stl", small[..200]),
    ("store/c.stl.trp", archive.pack(small)[..]),
  ]
  with_files(files, () => {
    on_machine(() => file_details.make_hard_link("lab/c.stl", "lab/e.stl"))
    _ = expect_report(pack_and_remove + each("", " --force"), 2, [
      "removed a/b.stl",
      "removed c.stl",
      "failed d.stl",
      "removed e.stl",
      "3 done, 0 same, 1 failed, 0 ignored",
    ])
    expect names_in("lab") == ["a", "d.stl"]
    expect restores("store/a/b.stl.trp", scan) and restores("store/e.stl.trp", small)
  })
}

test "a hard link in another folder is a copy" with scenarios {
  with_files([("lab/a", "order"), ("store/b", "")], () => {
    on_machine(() => file_details.make_hard_link("lab/a", "store/a"))
    _ = expect_report(copy_others, 0, ["same a", "0 done, 1 same, 0 failed, 0 ignored"])
    _ = expect_report(copy_and_remove, 0, ["removed a", "1 done, 0 same, 0 failed, 0 ignored"])
    expect names_in("lab") == [] and read_file("store/a") == "order"
  })
}

test "in place, each other file is the same, and is never removed as its own copy" with scenarios {
  (packed, to) = (archive.pack(file_of(crown(4))), each("lab", "lab/.", "link"))
  with_files([("lab/a.stl", small), ("lab/b/c.stl.trp", packed), ("lab/d.xml", "order")], () => {
    on_machine(() => {
      file_details.make_symlink("lab", "link")
      file_details.make_hard_link("lab/d.xml", "elsewhere")
    })

    command = "pack-all --copy-others lab {to}{each("", " --force")}"
    _ = expect_report(command, 0, [
      "packed a.stl",
      "same b/c.stl.trp",
      "same d.xml",
      "1 done, 2 same, 0 failed, 0 ignored",
    ])
    errors = expect_report("{command} --remove", 2, [
      "removed a.stl",
      "failed a.stl.trp",
      "failed b/c.stl.trp",
      "failed d.xml",
      "1 done, 0 same, 3 failed, 0 ignored",
    ])
    expect errors.count("its copy is the file itself") == 3
    expect restores("lab/a.stl.trp", small) and holds("lab/b/c.stl.trp", packed)
    expect holds("lab/d.xml", "order")
  })
}

test "an original stays if it's open for writing" with scenarios {
  with_files([("lab/a.stl", small)], () => {
    writer = on_machine(() => io.open_to_write("lab/a.stl"))
    errors =
      expect_report(pack_and_remove, 2, ["failed a.stl", "0 done, 0 same, 1 failed, 0 ignored"])
    expect errors.contains("open for writing") and read_file_bytes("lab/a.stl") == small
    expect on_machine(() => writer.size()) == small.size
  })
}

test "an original stays if its packed file's name can't be made to last" with scenarios {
  with_files([("lab/a.stl", small)], () => {
    main_host().edit_disk(disk => { disk.can_sync_folders = false })
    _ = expect_report(pack_and_remove, 2, ["failed a.stl", "0 done, 0 same, 1 failed, 0 ignored"])
    expect read_file_bytes("lab/a.stl") == small
  })
}

test "another file stays if it's open for writing, or its copy can't be made to last"
    with scenarios {
  with_files([("lab/a", "order")], () => {
    lines = ["failed a", "0 done, 0 same, 1 failed, 0 ignored"]
    main_host().edit_disk(disk => { disk.can_sync_folders = false })
    expect expect_report(copy_and_remove, 2, lines).contains("its copy's disk can't sync")
    main_host().edit_disk(disk => { disk.can_sync_folders = true })
    writer = on_machine(() => io.open_to_write("lab/a"))
    expect expect_report(copy_and_remove, 2, lines).contains("open for writing")
    expect read_file("lab/a") == "order" and on_machine(() => writer.size()) == 5
  })
}

// From then on, the system can't tell whether the file is open.
fn give_to_another_user(path: Path) {
  on_machine(() => file_details.chown(path, 5, none))
  main_host().edit_disk(disk => { disk.user = 7 })
}

test "another user's half-written file stays, with its copy, until it has been left alone"
    with scenarios {
  with_files([("lab/photo.jpg", "first half")], () => {
    writer = on_machine(() => io.open_to_write("lab/photo.jpg"))
    give_to_another_user("lab/photo.jpg")
    lines = ["failed photo.jpg", "0 done, 0 same, 1 failed, 0 ignored"]
    expect expect_report(copy_and_remove, 2, lines).contains("try again later")
    expect holds("store/photo.jpg", "first half")
    on_machine(() => writer.write_at(10, ", second half"))
    scenarios.wait(11m)
    _ = expect_report("{copy_and_remove} --force", 0, [
      "removed photo.jpg",
      "1 done, 0 same, 0 failed, 0 ignored",
    ])
    expect holds("store/photo.jpg", "first half, second half")
  })
}

test "an original is removed just if it's known to have no writer, or its time is far from now" (
  is_open: Bool,
  is_ours: Bool,
  has_output: Bool,
  force: Bool,
) with scenarios {
  set_time_limit(120s)
  name = each("a.stl", "a.jpg")
  age = each(0, 599, 601, 9_000_000_000) * each(1, -1)
  path: Path = "lab/{name}"
  with_files([("lab/{name}", small)], () => {
    writer = if is_open { on_machine(() => io.open_to_write(path)) } else { none }
    time =
      FileTime.from_seconds(on_machine(() => FileTime.of(Clock.now())).seconds - age, 500_000_000)
    on_machine(() => file_details.set_times(path, time, time))
    if not is_ours { give_to_another_user(path) }
    if has_output { expect run_command(copy_others).exit_code == 0 }
    outcome = run_command(copy_and_remove + if force { " --force" } else { "" })
    stays = if is_ours { is_open } else { age.abs() <= 600 }
    expect holds("lab/{name}", small) == stays and outcome.exit_code == 2 * Int(stays)
    expect outcome.stderr.contains("try again later") == (stays and not is_ours)
    expect restores("store/a.stl.trp", small) or holds("store/a.jpg", small)
    _ = take writer
  })
}

test "an original stays if it's only touched after it's packed" with scenarios {
  with_files([("lab/a.stl", small)], () => {
    pause_until(
      prepare: () => {
        on_machine(() => io.remove_tree("store"))
        write_file("lab/a.stl", small)
        pack_and_remove
      },
      meanwhile: () => {
        if read_file_bytes("store/a.stl.trp") is none { return false }
        on_machine(() => file_details.set_times("lab/a.stl", long_ago, long_ago))
        true
      },
      is_last: (outcome, touched) => {
        expect outcome.stderr.contains("it has changed since it was read") == (touched == true)
        touched == true
      },
    )

    expect read_file_bytes("lab/a.stl") == small
  })
}

// No system can look at a file and remove one in a single step. So a change is missed if it comes
// before one of these last calls: the removal, and the looks that follow the one that would see it.
table Meddling             | calls_too_late: Size {
  touch                    | 0  // The bytes are as they were.
  rewrite                  | 1
  spoil_output             | 3
  remove_output            | 3
  rewrite_in_the_same_tick | 5
}

// Meddles at each moment of a run that removes lab/NAME, and expects the latest version of that
// file to be lost at just the last `too_late` of them.
fn expect_kept_until_the_last_moment(name: Str, older: [u8], meddling: Meddling, too_late: Size) {
  (has_output, force) = (each(false, true), each("", " --force"))
  is_crown = name.ends_with(".stl")
  (command, output_name) = if is_crown {
    (pack_and_remove, name + ".trp")
  } else {
    (copy_and_remove, copy name)
  }

  var newer = copy older
  newer[0] ^= 1
  (right, spoiled) = if is_crown {
    (archive.pack(older), archive.pack(newer))
  } else {
    (copy older, newer)
  }

  latest = if meddling is :rewrite | :rewrite_in_the_same_tick { newer[..] } else { older }
  with_files([], () => {
    var is_lost = List<Bool>(), kept = 0
    pause_until(
      prepare: () => {
        on_machine(() => io.remove_tree("store"))
        write_file("lab/{name}", older)
        if has_output { write_file("store/{output_name}", right) }
        command + force
      },
      meanwhile: () => {
        if read_file_bytes("lab/{name}") is none { return false }
        match meddling {
          :rewrite => main_host().edit_disk(disk => disk.write_file("lab/{name}", newer))
          :rewrite_in_the_same_tick =>
            main_host().edit_disk(disk => { disk.files["lab/{name}"] = newer })
          :touch => on_machine(() => file_details.set_times("lab/{name}", long_ago, long_ago))
          :spoil_output =>
            main_host().edit_disk(disk => disk.write_file("store/{output_name}", spoiled))
          :remove_output => on_machine(() => io.remove("store/{output_name}"))
        }

        true
      },
      is_last: (outcome, meddled) => {
        is_gone = read_file_bytes("lab/{name}") is none
        expect is_gone == (outcome.exit_code == 0)
        kept += Int(not is_gone)
        if meddled == true { is_lost.push(not is_kept(name, latest)) }
        meddled != true
      },
    )

    expect kept > 0
    expect is_lost == List.filled(is_lost.size - too_late, false) + List.filled(too_late, true)
  })
}

test "a change to a crown or its packed file keeps the crown, until the last moment"
    with scenarios {
  set_time_limit(120s)
  meddling = each(Meddling.all)
  expect_kept_until_the_last_moment("a.stl", small, meddling, meddling.calls_too_late)
}

test "a change to another file or its copy keeps it, until the last moment" with scenarios {
  set_time_limit(120s)
  meddling = each(Meddling.all)

  // The comparison of a copy ends with a look past the end of each file.
  too_late = meddling.calls_too_late + Int(meddling is :rewrite_in_the_same_tick)
  expect_kept_until_the_last_moment("a", "shade A2", meddling, too_late)
}

test "with --force, nothing is removed while anything may yet be replaced" with scenarios {
  set_time_limit(120s)
  names = List.filled_by(7, number => "{number}.stl")
  with_files([], () => {
    pause_at_each_operation(
      prepare: () => {
        for name in names {
          write_file("lab/{name}", small)
          write_file("store/{name}.trp", "old")
        }

        "{pack_and_remove} --force"
      },
      meanwhile: () => {
        names.all(name => read_file_bytes("lab/{name}") is not none)
          or names.all(name => restores("store/{name}.trp", small))
      },
      check: (outcome, is_safe) => { expect outcome.exit_code == 0 and is_safe != false },
      step: 20,
    )
  })
}

// The system may write a removal to the disk at any time.
fn sync_removals() { on_machine(() => io.sync_all(["lab", "lab/a"])) }

test "whatever fails, each crown is still there" with scenarios {
  set_time_limit(120s)
  (other, force) = (file_of(crown(2)), each("", " --force"))
  with_files([("lab/a/b.stl", small), ("lab/c.stl", other)], () => {
    if force != "" { write_file("store/c.stl.trp", archive.pack(small)) }
    _ = simulate(() => run_command(pack_and_remove + force))
    expect is_kept("a/b.stl", small) and is_kept("c.stl", other)

    // The next run may find what this one left unsynced.
    expect run_command(pack_and_remove + force).exit_code == 0
    sync_removals()
    power_loss()
    expect restores("store/a/b.stl.trp", small) and restores("store/c.stl.trp", other)
  })
}

test "whatever fails, each other file is still there" with scenarios {
  set_time_limit(120s)
  force = each("", " --force")
  with_files([("lab/a/b", "order"), ("lab/c", "notes")], () => {
    if force != "" { write_file("store/c", "old") }
    _ = simulate(() => run_command(copy_and_remove + force))
    expect is_kept("a/b", "order") and is_kept("c", "notes")

    // The next run may find what this one left unsynced.
    expect run_command(copy_and_remove + force).exit_code == 0
    sync_removals()
    power_loss()
    expect holds("store/a/b", "order") and holds("store/c", "notes")
  })
}

test "a packed file that someone else left unsynced outlasts a power cut" (seed: u8)
    with scenarios {
  with_files([("lab/a/b.stl", small), ("drive/c", "")], () => {
    on_machine(() => {
      io.make_folders("drive/2027/store/a", durable: false)
      io.save("drive/2027/store/a/b.stl.trp", archive.pack(small), durable: false)
    })

    expect run_command("pack-all --remove lab drive/2027/store").exit_code == 0
    sync_removals()
    main_host().edit_disk(disk => disk.restart(Int(seed)))
    expect restores("drive/2027/store/a/b.stl.trp", small)
  })
}

test "if a call to the disk fails, an original is only gone if the report says so" with scenarios {
  set_time_limit(120s)
  with_files([], () => {
    fail_each_call(
      pack_and_remove,
      prepare: () => {
        on_machine(() => io.remove_tree("store"))
        write_file("lab/a/b.stl", small)
      },
      check: (outcome, has_failed) => {
        if read_file_bytes("lab/a/b.stl") is none {
          expect outcome
            == CommandResult { stdout: "removed a/b.stl\n1 done, 0 same, 0 failed, 0 ignored\n" }
          expect restores("store/a/b.stl.trp", small)
        } else {
          expect outcome.exit_code == 2 and has_failed
        }
      },
    )
  })
}

fn shown(reason: Kept) -> Text { "{reason}" }

test shown {
  :not_held(:packed_file)    => "its packed file doesn't restore it now, so it wasn't removed"
  :not_held(:plain_copy)     => "its copy doesn't have its bytes now, so it wasn't removed"
  :not_durable(:packed_file) => "its packed file's disk can't sync a folder, so it wasn't removed"
  :not_durable(:plain_copy)  => "its copy's disk can't sync a folder, so it wasn't removed"
}
