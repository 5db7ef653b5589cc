// These tests run the real main on a simulated machine.
import file_details
import io
import sim
import tasks
import server/scenarios {
  CommandResult, main_host, check_all_or_nothing, check_concurrent, read_file, read_file_bytes,
  run_command, write_file,
}
import ./archive
import ./machine {
  details_of, fail_each_call, holds, mode_of, on_machine, pause_at_each_operation, set_group,
  set_mode, with_files,
}
import ./samples { allowed, crown, digits, file_of, forged, scan, shuffled, small }

// This is long enough to have a header, and what it has there is no count.
const one_crown: Text = "one crown".pad_end(84)

fn with_tool(scene: fn()) { with_files([("a", one_crown), ("b", "another")], scene) }

fn refusal(exit_code: Int, message: Str) -> CommandResult {
  CommandResult { exit_code, stderr: "tripack: {message}\n" }
}

test "a file is packed and restored" with scenarios {
  with_tool(() => {
    expect run_command("pack a packed") == CommandResult {}
    expect run_command("unpack packed restored") == CommandResult {}
    expect read_file("restored") == one_crown and read_file("a") == one_crown
  })
}

test "a file is only replaced with --force, and the input never is" with scenarios {
  with_tool(() => {
    expect run_command("pack a b") == refusal(2, "\"b\": it already exists")
    expect read_file("b") == "another"
    expect run_command("pack --force a ./a")
      == refusal(2, "the output is the same file as the input")
    expect read_file("a") == one_crown
    expect run_command("pack --force a b") == CommandResult {}
    expect read_file_bytes("b") == archive.pack(one_crown)
  })
}

test "a crown isn't packed over itself" with scenarios {
  with_files([("a.stl", digits("0123456789"))], () => {
    expect run_command("pack --force a.stl ./a.stl")
      == refusal(2, "the output is the same file as the input")
    expect holds("a.stl", digits("0123456789"))
  })
}

test "input that's missing, foreign or damaged leaves the output alone" with scenarios {
  with_tool(() => {
    write_file("cut", archive.pack(one_crown)[..20])
    expect run_command("unpack -f x b") == refusal(2, "\"x\": no such file or folder")
    expect run_command("unpack -f a b") == refusal(1, "a: it isn't a packed triangle file")
    expect run_command("unpack -f cut b")
      == refusal(1, "cut: it's damaged: its checksum doesn't match")
    expect read_file("b") == "another"
  })
}

test "whatever fails, the output is the old file or the new one" with scenarios {
  with_tool(() => check_all_or_nothing("pack --force a b"))
}

test "two runs with one output act as if one ran after the other" with scenarios {
  with_tool(
    () => check_concurrent("pack a packed", each("pack --as-is b packed", "unpack packed c"))
  )
}

test "info shows the sizes and the recipe" with scenarios {
  with_tool(() => {
    write_file("crown", file_of(crown(10)))
    expect run_command("pack crown packed") == CommandResult {}
    expect run_command("info packed").stdout == """
      380 triangles, 19,084 bytes packed into 1,978 (9.6 to 1)

      bits per triangle
             1.43  shared corners
            35.54  positions
             2.02  order
             0.19  normals
             0.17  tags

      normals by recipe
              380  (b - a) x (c - a) in single precision, divided by its length

      """
    expect run_command("pack --as-is b stored") == CommandResult {}
    expect run_command("info stored").stdout
      == "21 bytes, stored as it was: it didn't shrink as triangles\n"
    expect run_command("info a") == refusal(1, "a: it isn't a packed triangle file")
  })
}

test "a short note is stored as it was" with scenarios {
  with_files([("note.txt", "shade A2\n")], () => {
    expect run_command("pack --as-is note.txt note.trp") == CommandResult {}
    expect run_command("info note.trp")
      == CommandResult { stdout: "23 bytes, stored as it was: it didn't shrink as triangles\n" }
  })
}

fn with_packed_scan(scene: fn()) {
  with_tool(() => {
    write_file("scan", scan)
    expect run_command("pack scan packed") == CommandResult {}
    scene()
  })
}

test "a scan is packed in version 2, and only restored over a file with --force" with scenarios {
  with_packed_scan(() => {
    expect read_file_bytes("packed").map(packed => packed[4]) == 2
    expect run_command("unpack packed restored") == CommandResult {}
    expect read_file_bytes("restored") == scan
    expect run_command("unpack packed b") == refusal(2, "\"b\": it already exists")
    expect read_file("b") == "another"
    expect run_command("unpack -f packed ./packed")
      == refusal(2, "the output is the same file as the input")
    expect run_command("unpack -f packed b") == CommandResult {}
    expect read_file_bytes("b") == scan
  })
}

fn file_names() -> List<Text> {
  // The fake disk keeps a removed file under a name that starts with NUL.
  main_host().edit_disk(disk => disk.files.keys().filter(name => name[0] != 0).sorted())
}

test "an output that ends with a slash is refused" with scenarios {
  with_packed_scan(() => {
    packed = read_file_bytes("packed")
    for output in ["packed/", "packed//", "./packed/", "b/", "restored/"] {
      for command in ["unpack packed", "unpack -f packed"] {
        expect run_command("{command} {output}").exit_code == 2
      }
    }

    expect run_command("pack -f scan scan/").exit_code == 2
    expect read_file_bytes("packed") == packed and read_file_bytes("scan") == scan
    expect read_file("b") == "another" and file_names() == ["a", "b", "packed", "scan"]
  })
}

test "a scan that turns out to be forged leaves the output alone, and no draft" with scenarios {
  with_packed_scan(() => {
    write_file("packed", forged(read_file_bytes("packed") else panic("it was just packed")))
    expect run_command("unpack -f packed b")
      == refusal(1, "packed: it didn't unpack to the file that was packed")
    expect read_file("b") == "another" and file_names() == ["a", "b", "packed", "scan"]
  })
}

test "whatever fails, a restored scan is the old file or the new one" with scenarios {
  set_time_limit(120s)
  with_packed_scan(() => check_all_or_nothing("unpack --force packed b"))
}

test "two runs that restore a scan to one name act as if one ran after the other" with scenarios {
  set_time_limit(120s)
  with_packed_scan(() => check_concurrent("unpack packed c", each("unpack packed c", "pack a c")))
}

const shuffled_scan: List<u8> = file_of(shuffled(crown(45)))

fn incomplete(detail: Str) -> CommandResult {
  refusal(2, "a: it's incomplete: {detail}. To pack it anyway, use --as-is")
}

test "half a crown is refused, even with --force" with scenarios {
  with_tool(() => {
    write_file("a", file_of(crown(10))[..10_000])
    expect run_command(each("pack a packed", "pack --force a b"))
      == incomplete("it has 198 of the 380 triangles in its header's count")
    expect read_file("b") == "another" and file_names() == ["a", "b"]
  })
}

test "a scan that lacks only its last byte is refused" with scenarios {
  with_tool(() => {
    write_file("a", scan[..scan.size - 1])
    expect run_command("pack a packed")
      == incomplete("it has 8009 of the 8010 triangles in its header's count")
    expect file_names() == ["a", "b"]
  })
}

fn with_count(count: u32, size: Size) -> List<u8> {
  digits = "0123456789".repeat(11)
  concat(["crown".pad_end(80), count.le_bytes(), digits[..size - 84]])
}

test "an incomplete file is packed with --as-is, and comes back" with scenarios {
  (original, detail) = each(
    (with_count(2, 182), "it has 1 of the 2 triangles in its header's count"),
    (with_count(0x0500_0000, 184), "it has 2 of the 83886080 triangles in its header's count"),
    (with_count(1, 84), "it has 0 of the 1 triangles in its header's count"),
    (copy scan[..400_084], "it has 8000 of the 8010 triangles in its header's count"),
    (copy scan[..83], "it's shorter than the 84 bytes of a header"),
    ([], "it's shorter than the 84 bytes of a header"),
  )

  with_tool(() => {
    write_file("a", original)
    expect run_command("pack --force a b") == incomplete(detail) and read_file("b") == "another"
    expect run_command("pack --as-is a b") == refusal(2, "\"b\": it already exists")
    expect run_command("pack --as-is a packed") == CommandResult {}
    expect run_command("info packed").exit_code == 0
    expect run_command("unpack packed restored") == CommandResult {}
    expect read_file_bytes("restored") == original
  })
}

test "a text is packed, and so is a file with all its triangles or more" with scenarios {
  text = """
    solid crown
     facet normal 0 0 1
      outer loop
       vertex 0 0 0
       vertex 1 0 0
       vertex 0 1 0
      endloop
     endfacet
    endsolid crown

    """
  original = each(copy text.bytes, with_count(0, 84), with_count(2, 184), with_count(1, 191))
  with_tool(() => {
    write_file("a", original)
    expect run_command("pack a packed") == CommandResult {}
    expect read_file_bytes("packed") == archive.pack(original)
  })
}

test "a file is refused just if it's short of its header's count" (surplus: i8, cut: u8)
    with scenarios {
  set_time_limit(120s)
  whole = each(scan, shuffled_scan, small)
  var original = copy whole[..whole.size - Int(cut)]
  (found, stated) = ((original.size - 84) / 50, (whole.size - 84) / 50 - Int(surplus) % 8)
  original.store_le32(80, u32(stated))
  with_tool(() => {
    write_file("a", original)
    outcome = run_command("pack --force a b")
    if found < stated {
      expect outcome == incomplete("it has {found} of the {stated} triangles in its header's count")
      expect read_file("b") == "another"
    } else {
      expect outcome == CommandResult {}
      expect read_file_bytes("b").map(packed => archive.restores(packed, original)) == true
    }
  })
}

type Change = rewritten | rewritten_in_the_same_tick | cut_short | added_to

// A rewrite changes the header and every triangle, so that no mixture is the old file or the new.
fn changed(take original: List<u8>, change: Change) -> List<u8> {
  match change {
    :cut_short => original.truncate(original.size - 1_000)
    :added_to => original.grow_by(1_000, 7)
    else => for at in 82..original.size by 50 { original[at] ^= 1 }
  }

  original
}

const still_changing = refusal(2, "\"a\": it has changed since it was read")

type Fate = packed_as_before | packed_as_after | refused

// Says how packing the file a to b went, and fails the test if it went any other way.
fn fate_of(outcome: CommandResult, before: [u8], after: [u8]) -> Fate {
  if outcome == still_changing {
    expect read_file("b") == "another"
    return :refused
  }

  expect outcome == CommandResult {}
  restored = archive.unpack(read_file_bytes("b") else panic("it was just packed"))
  expect restored == before or restored == after
  if restored == before { :packed_as_before } else { :packed_as_after }
}

test "a scan that changes is refused, unless that's before or after it's read" with scenarios {
  set_time_limit(120s)
  before = each(scan, shuffled_scan)
  change = each(Change.all)
  after = changed(before, change)
  with_tool(() => {
    var fates = List<Fate>()
    pause_at_each_operation(
      prepare: () => {
        write_file("a", before)
        write_file("b", "another")
        "pack --force --as-is a b"
      },
      meanwhile: () => main_host().edit_disk(disk => {
        if change is :rewritten_in_the_same_tick {
          disk.files["a"] = after
        } else {
          disk.write_file("a", after)
        }
      }),
      check: (outcome, _) => fates.push(fate_of(outcome, before, after)),
    )

    fates.dedup()
    expect fates == [:packed_as_after, :refused, :packed_as_before]
  })
}

// Packs the file a to b, while another program takes a step at every second call on that file.
// `step` is told how many steps there have been.
fn pack_while(options: Str = "--as-is", step: concurrent fn(Int)) -> CommandResult {
  (outcome, _) = tasks.all(
    () => run_command("pack --force {options} a b"),
    () => {
      var done = 0
      while step_at_next_operation(() => step(done)) { done += 1 }
    },
  )

  outcome
}

// Returns false if there's no next operation. The file is stalled from the end of one pause to the
// start of the next, or the program would run on in between.
fn step_at_next_operation(step: concurrent fn()) -> Bool {
  (_, taken) = sim.pause_at_file_operation(
    1,
    1m,
    () => {
      _ = main_host().edit_disk(disk => disk.stall(none))
      tasks.sleep(1s)
    },
    _ => {
      step()
      expect main_host().edit_disk(disk => disk.stall("a"))
    },
  )

  taken is not none
}

test "a scan that's still being exported is refused" with scenarios {
  with_tool(() => {
    outcome = pack_while(done => write_file("a", scan[..400_000 + 10 * done]))
    expect outcome == still_changing and read_file("b") == "another"
  })
}

test "without --as-is, a scan that's still being exported is refused as incomplete" with scenarios {
  with_tool(() => {
    write_file("a", scan[..400_084])
    outcome = pack_while("", done => write_file("a", scan[..400_084 + done / 2]))
    expect outcome == incomplete("it has 8000 of the 8010 triangles in its header's count")
    expect read_file("b") == "another"
  })
}

test "a scan that's still being rewritten through a mapping is refused" with scenarios {
  with_tool(() => {
    write_file("a", scan)
    outcome = pack_while(done => main_host().edit_disk(disk => {
      edit contents = disk.files.get("a") else panic("it was just written")
      contents[82 + 50 * done] ^= 1
    }))

    expect outcome == still_changing and read_file("b") == "another"
  })
}

test "a scan that's emptied while it's read is refused, even if it stays empty" with scenarios {
  with_tool(() => {
    write_file("a", scan)
    outcome = pack_while(done => if done == 4 { write_file("a", "") })
    expect outcome == still_changing and read_file("b") == "another"
  })
}

test "a file that's being written is refused, even if its bytes are the same so far"
    with scenarios {
  with_tool(() => {
    outcome = pack_while(each("", "--as-is"), _ => {
      main_host().edit_disk(disk => disk.write_file("a", one_crown))
    })

    expect outcome == still_changing and read_file("b") == "another"
  })
}

type Writing = in_place | through_a_mapping | from_empty

// What the file holds after `done` of the `steps` that turn it from `before` into `after`.
fn partly_written(before: [u8], after: [u8], writing: Writing, done: Int, steps: Int) -> List<u8> {
  end = after.size * done / steps
  concat([after[..end], if writing is :from_empty { before[..0] } else { before[end..] }])
}

test "a file that's written in any steps is packed as it was before or after, or refused" (
  writing: Writing,
  start: u8,
  length: u8,
) with scenarios {
  set_time_limit(120s)
  before = each(scan, shuffled_scan, small)
  (after, first, steps) = (changed(before, :rewritten), Int(start) % 16, Int(length) % 24 + 1)
  with_tool(() => {
    write_file("a", before)
    outcome = pack_while(done => {
      if not (first <= done < first + steps) { return }
      write_file("started", "")
      contents = partly_written(before, after, writing, done - first + 1, steps)
      main_host().edit_disk(disk => {
        if writing is :through_a_mapping {
          disk.files["a"] = contents
        } else {
          disk.write_file("a", contents)
        }
      })
    })

    if fate_of(outcome, before, after) is :refused { expect read_file("started") is not none }
  })
}

test "whatever fails, a packed scan is the old file or the new one" with scenarios {
  set_time_limit(120s)
  with_tool(() => {
    write_file("scan", scan)
    check_all_or_nothing("pack --force scan b")
  })
}

// Whichever call to the disk fails, the command writes its usual output to b, or says what failed.
fn expect_all_or_a_refusal(verb: Str, input: Str) {
  (given, command) = (read_file_bytes(input), "{verb} --force {input} b")
  expect run_command(command) == CommandResult {}
  complete = read_file_bytes("b")
  var failed_reads = 0
  fail_each_call(
    command,
    prepare: () => write_file("b", "another"),
    check: (outcome, has_failed) => {
      expect read_file_bytes(input) == given
      if has_failed and outcome == refusal(2, "\"{input}\": the system reported an error") {
        expect read_file("b") == "another"
        failed_reads += 1
      } else if has_failed and outcome == refusal(2, "\"b\": the system reported an error") {
        // The folder is synced after the output has its name.
        expect read_file("b") == "another" or read_file_bytes("b") == complete
      } else {
        expect outcome == CommandResult {} and read_file_bytes("b") == complete
      }
    },
  )

  expect failed_reads > 0
}

test "if a call to the disk fails, a scan is packed as usual or not at all" with scenarios {
  set_time_limit(120s)
  with_tool(() => {
    write_file("scan", each(scan, shuffled_scan))
    expect_all_or_a_refusal("pack", "scan")
  })
}

test "if a call to the disk fails, a scan is restored as usual or not at all" with scenarios {
  set_time_limit(120s)
  with_packed_scan(() => expect_all_or_a_refusal("unpack", "packed"))
}

test "a private crown stays private" with scenarios {
  (given, expected) = each((0o600, 0o600), (0o640, 0o640), (0o666, 0o644), (0o400, 0o600))
  with_tool(() => {
    write_file("a", each(scan, small))
    set_mode("a", given)
    expect run_command("pack a packed") == CommandResult {} and mode_of("packed") == expected
    set_mode("packed", given)
    expect run_command("unpack packed c") == CommandResult {} and mode_of("c") == expected
  })
}

type Target = fresh | replaced | linked | broken_link

// Puts an input in a, and returns a command that writes to b, or through a link to it.
fn prepare(verb: Str, original: [u8], output: Target, old_mode: Int) -> Text {
  on_machine(() => for name in file_names() + ["link"] { io.remove("./{name}") })
  write_file("a", original)
  if verb == "unpack" {
    expect run_command("pack a b") == CommandResult {}
    on_machine(() => io.rename("b", "a"))
  }

  if output is :replaced | :linked {
    write_file("b", "another")
    set_mode("b", old_mode)
  }

  on_machine(() => file_details.make_symlink("b", "link"))
  match output {
    :fresh => "{verb} a b"
    :replaced => "{verb} --force a b"
    :linked | :broken_link => "{verb} --force a link"
  }
}

test "an output has its usual mode, less what the input withholds from its group and others" (
  output: Target,
  modes: [u16; 3],
) with scenarios {
  set_time_limit(120s)
  input_mode = (Int(modes[0]) & 0o777) | 0o400
  (old_mode, umask) = ((Int(modes[1]) & 0o777) | 0o200, Int(modes[2]) & 0o077)
  with_tool(() => {
    main_host().edit_disk(disk => { disk.default_umask = umask })
    command = prepare(each("pack", "unpack"), each(scan, small), output, old_mode)
    set_mode("a", input_mode)
    expect run_command(command) == CommandResult {}
    usual = if output is :replaced | :linked { old_mode } else { 0o666 & ~umask }
    expect mode_of("b") == (usual & (input_mode | 0o700)) and mode_of("a") == input_mode
  })
}

test "at no moment does an output or its draft allow more than the input" with scenarios {
  set_time_limit(120s)
  (verb, original, output) = (each("pack", "unpack"), each(scan, small), each(Target.all))
  with_tool(() => {
    var drafts_seen = 0
    pause_at_each_operation(
      prepare: () => {
        command = prepare(verb, original, output, 0o666)
        set_mode("a", 0o640)
        command
      },
      meanwhile: () => {
        file_names().map(name => (name, mode_of("./{name}"), read_file(name) == "another"))
      },
      check: (outcome, seen) => {
        expect outcome == CommandResult {} and mode_of("b") == 0o640
        for (name, mode, is_old_output) in seen else return {
          expect if is_old_output { mode == 0o666 } else { mode is 0o600 | 0o640 }
          drafts_seen += Int(name.starts_with("."))
        }
      },
    )

    expect drafts_seen > 0
  })
}

test "an output is private if its input was, at either end of the reading" with scenarios {
  (verb, (first, second)) = (each("pack", "unpack"), each((0o600, 0o644), (0o644, 0o600)))
  with_tool(() => {
    command = prepare(verb, small, :fresh, 0)
    set_mode("a", first)
    (outcome, _) =
      sim.pause_at_file_operation(5, 1m, () => run_command(command), _ => set_mode("a", second))
    expect outcome == CommandResult {} and mode_of("b") == 0o600
  })
}

// The file b is anyone's to read, and the command replaces it with something private.
fn prepare_narrowing(original: [u8] = one_crown) -> Text {
  command = prepare(each("pack", "unpack"), original, each(:replaced, :linked), 0o644)
  set_mode("a", 0o600)
  command
}

test "a narrowed output keeps its owner and group, and its other names their mode" with scenarios {
  with_tool(() => {
    command = prepare_narrowing()
    on_machine(() => {
      file_details.chown("b", 5, 6)
      file_details.make_hard_link("b", "twin")
    })

    expect run_command(command) == CommandResult {}
    found = details_of("b") else panic("it was just saved")
    expect (found.user, found.group, found.mode) == (5, 6, 0o600)
    expect read_file("twin") == "another" and mode_of("twin") == 0o644
  })
}

test "an output that's read-only is refused, and keeps its mode" with scenarios {
  with_tool(() => {
    command = prepare_narrowing()
    set_mode("b", 0o444)
    expect run_command(command)
      == refusal(2, "\"{command.cut_last(' ').1 else ""}\": access is denied")
    expect read_file("b") == "another" and mode_of("b") == 0o444 and file_names() == ["a", "b"]
  })
}

test "another user's file in a folder such as /tmp is refused as an output" with scenarios {
  with_tool(() => {
    write_file("/tmp/planted", "another")
    set_mode("/tmp", 0o1777)
    set_mode("/tmp/planted", 0o666)
    on_machine(() => file_details.chown("/tmp/planted", 5, 5))
    set_mode("a", each(0o600, 0o666))
    expect run_command("pack --force a /tmp/planted").exit_code == 2
    expect read_file("/tmp/planted") == "another" and mode_of("/tmp/planted") == 0o666
  })
}

test "an output is refused on a disk that can't keep it private" with scenarios {
  with_tool(() => {
    command = prepare(each("pack", "unpack"), one_crown, each(Target.all), 0o644)
    set_mode("a", 0o600)
    before = (file_names(), read_file("b"), mode_of("b"))
    main_host().edit_disk(disk => { disk.fixed_mode = 0o644 })
    expect run_command(command)
      == refusal(2, "the output's disk can't keep it as private as the input")
    expect (file_names(), read_file("b"), mode_of("b")) == before
  })
}

test "on a disk that ignores modes, only an extra permission to read or write is refused"
    with scenarios {
  (disk_mode, input_mode, is_saved) = each(
    (0o755, 0o644, true),
    (0o777, 0o666, true),
    (0o711, 0o600, true),
    (0o755, 0o640, false),
    (0o777, 0o644, false),
  )

  with_tool(() => {
    command =
      prepare(each("pack", "unpack"), each(scan, with_count(2, 184)), each(Target.all), disk_mode)
    set_mode("a", input_mode)
    main_host().edit_disk(disk => { disk.fixed_mode = disk_mode })
    if is_saved {
      expect run_command(command) == CommandResult {} and mode_of("b") == disk_mode
    } else {
      expect run_command(command)
        == refusal(2, "the output's disk can't keep it as private as the input")
    }
  })
}

test "if a call to the disk fails, the output is as it was or private" with scenarios {
  set_time_limit(120s)
  with_tool(() => {
    command = prepare_narrowing(each(scan, small))
    fail_each_call(
      command,
      prepare: () => {
        write_file("b", "another")
        set_mode("b", 0o644)
      },
      check: (outcome, _) => {
        if read_file("b") == "another" {
          expect outcome.exit_code == 2 and mode_of("b") == 0o644
        } else {
          expect mode_of("b") == 0o600
        }

        expect file_names().all(name => name == "b" or mode_of("./{name}") == 0o600)
      },
    )
  })
}

test "whatever fails, a narrowed output is the old file or the new one" with scenarios {
  with_tool(() => check_all_or_nothing(prepare_narrowing()))
}

test "two runs that replace one output leave a private crown private" with scenarios {
  with_tool(() => {
    output = each(Target.replaced, Target.broken_link)
    pause_at_each_operation(
      prepare: () => {
        command = prepare("pack", one_crown, output, 0o644)
        set_mode("a", 0o600)
        write_file("public", file_of(crown(2)))
        command
      },
      meanwhile: () => run_command("pack --force public b"),
      check: (outcome, other) => {
        expect outcome == CommandResult {}
        if read_file_bytes("b") == archive.pack(one_crown) { expect mode_of("b") == 0o600 }
        if other is not none { expect other == CommandResult {} }
      },
    )
  })
}

test "an output in another group only gets what its input gives everyone" with scenarios {
  (given, expected) = each((0o640, 0o600), (0o664, 0o644), (0o644, 0o644), (0o604, 0o600))
  with_tool(() => {
    main_host().edit_disk(disk => { disk.default_umask = 0o002 })
    command = prepare(each("pack", "unpack"), one_crown, each(Target.all), 0o664)
    set_mode("a", given)
    set_group("a", 1234)
    expect run_command(command) == CommandResult {} and mode_of("b") == expected
    expect details_of("b")?.group == 0
  })
}

test "at no moment can a group use an output or its draft, unless it could use the input" (
  output: Target,
  modes: [u8; 3],
  in_lab: [Bool; 3],
  is_scan: Bool,
) with scenarios {
  set_time_limit(120s)
  [given, old_mode, umask] = modes.map(mode => Int(mode) & 0o077) else panic("there are three")
  [input_group, old_group, new_group] = in_lab.map(is_in => 5 * Int(is_in)) else panic("likewise")
  (verb, is_replaced) = (each("pack", "unpack"), output is :replaced | :linked)
  with_tool(() => {
    main_host().edit_disk(disk => { disk.default_umask = umask })
    set_group(".", new_group)
    set_mode(".", 0o2755)  // So new files get the folder's group.
    pause_at_each_operation(
      prepare: () => {
        command =
          prepare(verb, if is_scan { scan } else { one_crown.bytes }, output, 0o600 | old_mode)
        set_mode("a", 0o600 | given)
        set_group("a", input_group)
        if is_replaced { set_group("b", old_group) }
        command
      },
      meanwhile: () => file_names()
        .filter(name => read_file(name) != "another")
        .filter_map(name => details_of("./{name}")),
      check: (outcome, seen) => {
        group = if is_replaced { old_group } else { new_group }
        usual = if is_replaced { old_mode } else { 0o066 & ~umask }
        expect outcome == CommandResult {}
        expect mode_of("b") == (0o600 | (usual & allowed(given, group == input_group)))
        expect details_of("b")?.group == group
        files = seen else return
        expect files.all(
          file => (file.mode & 0o077 & ~allowed(given, file.group == input_group)) == 0
        )
      },
    )
  })
}
