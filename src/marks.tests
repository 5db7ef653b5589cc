import io
import system { FakeDisk }
import tasks
import server/scenarios { read_file_bytes, run_command, write_file }
import ./archive
import ./machine {
  copy_and_remove, is_kept, names_in, on_machine, pack_and_remove, pause_at_each_operation,
  with_files,
}
import ./samples { crown, digits, file_of, small }

test "two runs at once lose no crown" with scenarios {
  set_time_limit(120s)
  other = file_of(crown(2))
  with_files([("lab/a/b.stl", small), ("lab/c.stl", other)], () => {
    commands = [
      pack_and_remove,
      each("pack-all --remove --force lab store", "unpack-all --force store lab"),
    ]
    outcomes = simulate(only: [], () => tasks.map(commands, command => run_command(command)))
    expect outcomes.all(outcome => outcome.exit_code is 0 | 2)
    expect is_kept("a/b.stl", small) and is_kept("c.stl", other)
  })
}

test "two runs at once lose no other file" with scenarios {
  set_time_limit(120s)
  with_files([("lab/a/b", "order"), ("lab/c", "notes")], () => {
    commands = [
      copy_and_remove,
      each("{copy_and_remove} --force", "unpack-all --copy-others --force store lab"),
    ]
    outcomes = simulate(only: [], () => tasks.map(commands, command => run_command(command)))
    expect outcomes.all(outcome => outcome.exit_code is 0 | 2)
    expect is_kept("a/b", "order") and is_kept("c", "notes")
  })
}

test "two runs in opposite directions don't each remove the other's copy" with scenarios {
  with_files([], () => {
    pause_at_each_operation(
      prepare: () => {
        for folder in ["lab", "store"] { write_file("{folder}/a", "order") }
        copy_and_remove
      },
      meanwhile: () => run_command("pack-all --copy-others --remove store lab"),
      check: (_, _) => { expect is_kept("a", "order") },
    )
  })
}

table Rival         | command: Str {
  moves             | "pack-all --copy-others --remove"
  moves_by_force    | "pack-all --copy-others --remove --force"
  restores_by_force | "unpack-all --copy-others --force"
}

table Route | operands: Str {
  along     | "t/a t/b"
  back      | "t/b t/a"
  back_down | "t/b/d t/a/d"
  onward    | "t/b t/c"
  behind    | "t/c t/a"
  across    | "t/c t/b"
}

// What all the files in t hold, hidden or not, once they're unpacked.
fn all_contents() -> Set<List<u8>> {
  Set.of(names_in("t").filter_map(name => {
    held = try read_file_bytes("t/{name}")
    archive.unpack(held) catch _ { held }
  }))
}

fn start_with(files: [(Text, List<u8>)]) {
  on_machine(() => {
    io.remove_tree("t")
    for folder in ["a", "b", "c"] { io.make_folders("t/{folder}/d") }
  })

  for (path, contents) in files { write_file(path, contents) }
}

test "two runs at once keep each file that they'd keep in turn, and leave no others" (
  rival: Rival,
  route: Route,
  versions: [u8; 2],
  force: Bool,
  is_crown: Bool,
  rival_pauses: Bool,
) with scenarios {
  set_time_limit(120s)
  ours = "pack-all --copy-others --remove{if force { " --force" } else { "" }} t/a t/b"
  theirs = "{rival.command} {route.operands}"
  (first, second) = if rival_pauses { (theirs, ours) } else { (ours, theirs) }
  var files: List<(Text, List<u8>)> = [("t/a/d/x{if is_crown { ".stl" } else { "" }}", small)]
  for index, folder in ["b", "c"] {
    if versions[index] % 4 == 3 { continue }
    held = if versions[index] % 4 < 2 { small } else { digits("{index}".repeat(10)) }
    files.push(
      if is_crown {
        ("t/{folder}/d/x.stl.trp", archive.pack(held))
      } else {
        ("t/{folder}/d/x", held)
      }
    )
  }

  with_files([], () => {
    start_with(files)
    for command in [first, second] { _ = run_command(command) }
    in_turn = all_contents()
    start_with(files)
    for command in [second, first] { _ = run_command(command) }
    kept = in_turn.intersection(all_contents())
    pause_at_each_operation(
      prepare: () => {
        start_with(files)
        first
      },
      meanwhile: () => run_command(second),
      check: (_, _) => {
        expect all_contents().has_all(kept) and not all_contents().is_empty()
        expect names_in("t").all(name => not name.contains("/."))
      },
    )
  })
}

fn open_both() -> (io.Folder, io.Folder) {
  (io.Folder.open_or_create("lab"), io.Folder.open_or_create("store"))
}

test "a reservation only keeps out one that clashes with it, and ends with its folders"
    with Fs, Disk, FileInfo, FileControl = FakeDisk.new() {
  {
    (lab, store) = open_both()
    expect reserve(lab, "é.stl", store, "é.stl.trp")

    (other_lab, other_store) = open_both()
    shelf = io.Folder.open_or_create("shelf")
    expect reserve(other_lab, "é.stl", other_store, "é.stl.trp")
    expect reserve(other_store, "b", other_lab, "b")
    expect not reserve(other_store, each("é.stl.trp", "E\u{301}.STL.trp"), shelf, "c")
    expect not reserve(shelf, "d", other_lab, each("é.stl", "É.stl"))
  }

  (lab, store) = open_both()
  expect reserve(store, "é.stl.trp", lab, "é.stl.trp")
}

test "no reservation is made on a disk without locks"
    with Fs, Disk, FileInfo, FileControl = FakeDisk.new() {
  (lab, store) = open_both()
  Disk.lock.answer_next(:failed(:unsupported))
  expect reserve(lab, "a", store, "a") fails io.Error { reason: :unsupported, .. }
}
