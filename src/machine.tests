// Helpers for the tests that run the real main on a simulated machine.
import file_details
import io
import sim
import system { FileTime }
import unix { Metadata }
import server/scenarios { CommandResult, main_host, read_file_bytes, run_command }
import ./archive
import ./main

pub fn with_files(files: [(Str, [u8])], scene: fn()) {
  scenarios.run(main.main, autostart: false, files: files, scene)
}

pub fn on_machine<T>(work: fn() -> T fails io.Error) -> T {
  main_host().run_function(() => work() catch e { panic("{e}") })
}

pub fn set_mode(path: Path, mode: Int) { on_machine(() => file_details.chmod(path, mode)) }

pub fn set_group(path: Path, group: Int) { on_machine(() => file_details.chown(path, none, group)) }

pub const long_ago = FileTime.from_seconds(1_000_000_000, 123_456_789)

// These two don't follow a link, so one can't pass for the file that a test expects.
pub fn details_of(path: Path) -> Metadata? { on_machine(() => file_details.metadata(path, false)) }
pub fn mode_of(path: Path) -> Int? { details_of(path)?.mode }

pub fn stat_of(path: Path) -> io.Stat? { on_machine(() => io.stat(path)) }

// Every name below a folder, hidden or not.
pub fn names_in(folder: Path) -> List<Text> {
  on_machine(() => io.walk(folder, _ => true)).map(entry => copy entry.name)
}

pub fn restores(path: Str, original: [u8]) -> Bool {
  read_file_bytes(path) is some(packed) and archive.restores(packed, original)
}

pub fn holds(path: Str, contents: [u8]) -> Bool {
  read_file_bytes(path) is some(held) and held == contents
}

// Whether lab/PATH, or its packed file or copy in store, still holds the original.
pub fn is_kept(path: Str, original: [u8]) -> Bool {
  holds("lab/{path}", original)
    or if path.ends_with(".stl") {
      restores("store/{path}.trp", original)
    } else {
      holds("store/{path}", original)
    }
}

pub const pack_and_remove = "pack-all --remove lab store"
pub const copy_others = "pack-all --copy-others lab store"
pub const copy_and_remove = "pack-all --copy-others --remove lab store"

// Runs a command, checks its exit code and its report, and returns its standard error.
pub fn expect_report(command: Str, exit_code: Int, lines: [Str]) -> Text {
  outcome = run_command(command)
  expect outcome.stdout == lines.join("\n") + "\n" and outcome.exit_code == exit_code
  for line in lines {
    if line.strip_prefix("failed ") is some(path) {
      expect outcome.stderr.contains("tripack: {path}: ")
    }
  }

  if exit_code == 0 { expect outcome.stderr == "" }
  outcome.stderr
}

// Runs a command again and again, and pauses each run at a later file operation to call
// `meanwhile`. Before each, `prepare` sets up the files and returns the command. After each,
// `check` is given both results. The last run ends before its pause, so there the second is none.
pub fn pause_at_each_operation<T>(
  prepare: fn() -> Text,
  meanwhile: concurrent fn() -> T,
  check: fn(CommandResult, T?),
  step: Size = 1,
) {
  pause_until(prepare, meanwhile, (outcome, seen) => {
    check(outcome, seen)
    seen is none
  }, step)
}

// Likewise, but the last run is the one for which `is_last` returns true.
pub fn pause_until<T>(
  prepare: fn() -> Text,
  meanwhile: concurrent fn() -> T,
  is_last: fn(CommandResult, T?) -> Bool,
  step: Size = 1,
) {
  for run in 0..1000 {
    command = prepare()
    (outcome, seen) =
      sim.pause_at_file_operation(1 + run * step, 1m, () => run_command(command), _ => meanwhile())
    if is_last(outcome, seen) { return }
    if seen is none { panic("the run ended first") }
  }

  panic("the command never got to its end")
}

// Runs a command again and again, and fails a later call to the disk each time, even one that only
// reads. `check` is told whether a call failed, which it does in every run but the last.
pub fn fail_each_call(command: Str, prepare: fn(), check: fn(CommandResult, Bool)) {
  for call in 0..1000 {
    prepare()
    main_host().edit_disk(disk => { disk.failing_calls = [call] })
    outcome = run_command(command)
    has_failed = main_host().edit_disk(disk => replace(edit disk.failing_calls, [])) == []
    check(outcome, has_failed)
    if not has_failed { return }
  }

  panic("the command never got to its end")
}
