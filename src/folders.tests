// These tests run the real main on a simulated machine.
import crc
import file_details
import server/scenarios { CommandResult, main_host, run_command, write_file }
import ./main
import ./samples { crown, file_of }

fn with_files(files: [(Str, [u8])], scene: fn()) {
  scenarios.run(main.main, autostart: false, files: files, scene)
}

fn on_machine<T>(work: fn() -> T fails io.Error) -> T {
  main_host().run_function(() => work() catch e { panic("{e}") })
}

fn set_mode(path: Path, mode: Int) { on_machine(() => file_details.chmod(path, mode)) }

// Runs a command, checks its exit code and its report, and returns its standard error.
fn expect_report(command: Str, exit_code: Int, lines: [Str]) -> Text {
  outcome = run_command(command)
  expect outcome.stdout == lines.join("\n") + "\n" and outcome.exit_code == exit_code
  for line in lines {
    if line.strip_prefix("failed ") is some(path) {
      expect outcome.stderr.contains("tripack: {path}: ")
    }
  }

  if exit_code == 0 { expect outcome.stderr == "" }
  outcome.stderr
}

const small: List<u8> = file_of(crown(3))

// This is just large enough to be packed as a scan.
const scan: List<u8> = file_of(crown(45))

const packed_scan: [u8] = embed "golden/version2_swept.trp"

// Damages a packed file so that only decoding it can tell.
fn forged(take packed: List<u8>) -> List<u8> {
  end = packed.size - 4
  packed[end - 100] ^= 1
  packed.store_le32(end, crc.crc32c(0, packed[..end]))
  packed
}

test "verify decodes each packed file, at any depth, and changes nothing" with scenarios {
  packed = archive.pack(small)
  with_files([("lab/a.trp", packed), ("lab/b.trp/c/d.TRP", packed_scan)], () => {
    changes = main_host().edit_disk(disk => disk.changes_tried)
    _ = expect_report("verify lab", 0, [
      "ok a.trp",
      "ok b.trp/c/d.TRP",
      "2 done, 0 same, 0 failed, 0 ignored",
    ])
    expect main_host().edit_disk(disk => disk.changes_tried) == changes

    write_file(
      "lab/b.trp/c/d.TRP",
      each(forged(packed), forged(copy packed_scan), copy packed[..50], small),
    )
    _ = expect_report("verify lab", 1, [
      "ok a.trp",
      "failed b.trp/c/d.TRP",
      "1 done, 0 same, 1 failed, 0 ignored",
    ])
  })
}

test "other files, links, pipes and hidden names are ignored" with scenarios {
  names = [
    "lab/a.trp", "lab/a.trpx", "lab/.trp", "lab/b/.c.trp", "lab/.d/e.trp", "lab/.d/f.trp",
    "g/h.trp",
  ]
  with_files(names.map(name => (name[..], packed_scan)), () => {
    on_machine(() => {
      file_details.make_symlink("a.trp", "lab/link.trp")
      file_details.make_symlink("../g", "lab/folder")
      file_details.make_pipe("lab/pipe.trp", 0o644)
      io.make_folders("lab/empty")
    })

    _ = expect_report("verify lab", 0, ["ok a.trp", "1 done, 0 same, 0 failed, 7 ignored"])
    _ = expect_report("verify lab/empty", 0, ["0 done, 0 same, 0 failed, 0 ignored"])
    _ = expect_report("verify lab/folder", 0, ["ok h.trp", "1 done, 0 same, 0 failed, 0 ignored"])
  })
}

test "an unreadable subfolder gets one line, and outranks a damaged file" with scenarios {
  with_files(
    [("lab/a/.b", ""), ("lab/a/c.trp", ""), ("lab/a/d.trp", ""), ("lab/a.trp", "")],
    () => {
      set_mode("lab/a", each(0o000, 0o300, 0o600))
      _ = expect_report("verify lab", 2, [
        "failed a",
        "failed a.trp",
        "0 done, 0 same, 2 failed, 0 ignored",
      ])
    },
  )
}

test "there's no report without a readable folder" with scenarios {
  with_files([("lab/a.trp", packed_scan), ("file", "")], () => {
    set_mode("lab", each(0o300, 0o600))
    outcome = run_command("verify {each("lab", "file", "missing")}")
    expect outcome.exit_code == 2 and outcome.stdout == "" and outcome.stderr != ""
  })
}
