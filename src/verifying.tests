import server/scenarios { main_host, run_command, write_file }
import ./archive
import ./machine { expect_report, set_mode, with_files }
import ./samples { forged, packed_scan, small }

test "verify decodes each packed file, at any depth, and changes nothing" with scenarios {
  packed = archive.pack(small)
  with_files([("lab/a.trp", packed), ("lab/b.trp/c/d.TRP", packed_scan)], () => {
    changes = main_host().edit_disk(disk => disk.changes_tried)
    _ = expect_report("verify lab", 0, [
      "ok a.trp",
      "ok b.trp/c/d.TRP",
      "2 done, 0 same, 0 failed, 0 ignored",
    ])
    expect main_host().edit_disk(disk => disk.changes_tried) == changes

    write_file(
      "lab/b.trp/c/d.TRP",
      each(forged(packed), forged(copy packed_scan), copy packed[..50], small),
    )
    _ = expect_report("verify lab", 1, [
      "ok a.trp",
      "failed b.trp/c/d.TRP",
      "1 done, 0 same, 1 failed, 0 ignored",
    ])
  })
}

test "an unreadable subfolder gets one line, and outranks a damaged file" with scenarios {
  with_files(
    [("lab/a/.b", ""), ("lab/a/c.trp", ""), ("lab/a/d.trp", ""), ("lab/a.trp", "")],
    () => {
      set_mode("lab/a", each(0o000, 0o300, 0o600))
      _ = expect_report("verify lab", 2, [
        "failed a",
        "failed a.trp",
        "0 done, 0 same, 2 failed, 0 ignored",
      ])
    },
  )
}

test "there's no report without a readable folder" with scenarios {
  with_files([("lab/a.trp", packed_scan), ("file", "")], () => {
    set_mode("lab", each(0o300, 0o600))
    outcome = run_command("verify {each("lab", "file", "missing")}")
    expect outcome.exit_code == 2 and outcome.stdout == "" and outcome.stderr != ""
  })
}
