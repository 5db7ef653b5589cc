// Helpers for the tests that run the real main on a simulated machine.
import file_details
import io
import system { FileTime }
import unix { Metadata }
import server/scenarios { main_host, read_file_bytes, run_command }
import ./archive
import ./main

pub fn with_files(files: [(Str, [u8])], scene: fn()) {
  scenarios.run(main.main, autostart: false, files: files, scene)
}

pub fn on_machine<T>(work: fn() -> T fails io.Error) -> T {
  main_host().run_function(() => work() catch e { panic("{e}") })
}

pub fn set_mode(path: Path, mode: Int) { on_machine(() => file_details.chmod(path, mode)) }

pub fn set_group(path: Path, group: Int) { on_machine(() => file_details.chown(path, none, group)) }

pub const long_ago = FileTime.from_seconds(1_000_000_000, 123_456_789)

// These two don't follow a link, so one can't pass for the file that a test expects.
pub fn details_of(path: Path) -> Metadata? { on_machine(() => file_details.metadata(path, false)) }
pub fn mode_of(path: Path) -> Int? { details_of(path)?.mode }

pub fn stat_of(path: Path) -> io.Stat? { on_machine(() => io.stat(path)) }

// Every name below a folder, hidden or not.
pub fn names_in(folder: Path) -> List<Text> {
  on_machine(() => io.walk(folder, _ => true)).map(entry => copy entry.name)
}

pub fn restores(path: Str, original: [u8]) -> Bool {
  read_file_bytes(path) is some(packed) and archive.restores(packed, original)
}

pub fn holds(path: Str, contents: [u8]) -> Bool {
  read_file_bytes(path) is some(held) and held == contents
}

// Whether lab/PATH, or its packed file or copy in store, still holds the original.
pub fn is_kept(path: Str, original: [u8]) -> Bool {
  holds("lab/{path}", original)
    or if path.ends_with(".stl") {
      restores("store/{path}.trp", original)
    } else {
      holds("store/{path}", original)
    }
}

pub const pack_and_remove = "pack-all --remove lab store"
pub const copy_others = "pack-all --copy-others lab store"
pub const copy_and_remove = "pack-all --copy-others --remove lab store"

// Runs a command, checks its exit code and its report, and returns its standard error.
pub fn expect_report(command: Str, exit_code: Int, lines: [Str]) -> Text {
  outcome = run_command(command)
  expect outcome.stdout == lines.join("\n") + "\n" and outcome.exit_code == exit_code
  for line in lines {
    if line.strip_prefix("failed ") is some(path) {
      expect outcome.stderr.contains("tripack: {path}: ")
    }
  }

  if exit_code == 0 { expect outcome.stderr == "" }
  outcome.stderr
}
