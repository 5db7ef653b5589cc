import file_details
import io
import server/scenarios { main_host, read_file_bytes, write_file }
import ./machine {
  copy_others, details_of, expect_report, long_ago, mode_of, names_in, on_machine,
  pause_at_each_operation, pause_until, set_mode, with_files,
}
import ./samples { photograph, small }

test "other files are copied there and back, with their bytes, dates and privacy" with scenarios {
  contents = photograph(each(0, 1, 200, 256 * 1024 - 1, 256 * 1024, 256 * 1024 + 1, 600_000))
  with_files([("lab/a/b.jpg", contents), ("lab/c.stl", small), ("lab/d.trp", "foreign")], () => {
    on_machine(() => file_details.set_times("lab/a/b.jpg", long_ago, long_ago))
    set_mode("lab/a/b.jpg", 0o750)
    set_mode("lab/a", 0o710)
    _ = expect_report(copy_others, 0, [
      "copied a/b.jpg",
      "packed c.stl",
      "copied d.trp",
      "3 done, 0 same, 0 failed, 0 ignored",
    ])
    _ = expect_report("unpack-all --copy-others store back", 0, [
      "copied a/b.jpg",
      "unpacked c.stl.trp",
      "copied d.trp",
      "3 done, 0 same, 0 failed, 0 ignored",
    ])
    expect names_in("back") == names_in("lab")
    top: Path = each("store", "back")
    expect read_file_bytes("{top}/a/b.jpg") == contents
    expect details_of("{top}/a/b.jpg")?.modified == long_ago
    expect (mode_of("{top}/a"), mode_of("{top}/a/b.jpg")) == (0o710, 0o640)
  })
}

test "a file that changes while it's copied is refused, and never torn" with scenarios {
  set_time_limit(120s)
  before = photograph(300_000)
  after = each(before.reversed(), copy before[..299_999], before + [0])
  keeps_its_time = each(false, true)
  with_files([], () => {
    var fates = List<Text>()
    pause_at_each_operation(
      prepare: () => {
        write_file("lab/a", before)
        write_file("store/a", "old")
        "{copy_others} --force"
      },
      meanwhile: () => main_host().edit_disk(disk => {
        if keeps_its_time { disk.files["lab/a"] = after } else { disk.write_file("lab/a", after) }
      }),
      check: (outcome, _) => {
        held = read_file_bytes("store/a") else panic("it's never removed")
        if outcome.exit_code == 0 {
          expect held == before or held == after
          fates.push(if held == before { "before" } else { "after" })
        } else {
          expect outcome.stderr.contains("it has changed since it was read") and held == "old".bytes
          fates.push("refused")
        }

        expect names_in("store") == ["a"]
      },
    )

    fates.dedup()
    expect fates == ["after", "refused", "before"]
  })
}

test "a copy is private if its original was, at either end of the reading" with scenarios {
  (first, second) = each((0o644, 0o600), (0o600, 0o644))
  with_files([("lab/a", "notes")], () => {
    pause_until(
      prepare: () => {
        on_machine(() => io.remove_tree("store"))
        set_mode("lab/a", first)
        copy_others
      },
      meanwhile: () => {
        set_mode("lab/a", second)
        main_host().edit_disk(disk => {
          disk.files.any((name, held) => name.starts_with("store/") and held == "notes".bytes)
        })
      },
      is_last: (outcome, is_written) => {
        // Only the first pause after the bytes were written comes between the two looks.
        if is_written == true {
          expect outcome.exit_code == 0 and mode_of("store/a") == 0o600
        }

        is_written == true
      },
    )
  })
}

test "whatever fails, a copy is the old file or the new one" with scenarios {
  with_files([("lab/a", "new"), ("store/a", "old")], () => {
    // A second run may find the copy to be the same. As with a crown, only --remove syncs it then.
    scenarios.check_all_or_nothing("{copy_others} --force", second_run_lasts: false)
  })
}
