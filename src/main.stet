// The command line.
import cli
import io
import system
import ./comparing
import ./copies
import ./crowns
import ./damage { Damage }
import ./destinations { Destination }
import ./jobs { Job }
import ./links { LeadsOut }
import ./outputs { Output, OutputIsInput }
import ./permissions { TooOpen }
import ./records { Incomplete }
import ./removal
import ./report { Report }
import ./summary
import ./transfers
import ./v2/crew
import ./verifying

// Packs files of loose triangles, and restores them byte for byte.
type Command =
  | pack(original: cli.File, packed: cli.File, Packing)  // compress a file
  | unpack(packed: cli.File, original: cli.File, Saving)  // restore a packed file
  | info(packed: cli.File)  // show where a packed file's bytes go, and its normals' recipes
  // pack each .tri or .stl file below a folder
  | pack_all(from: cli.File, to: cli.File, PackingAll)
  | unpack_all(from: cli.File, to: cli.File, UnpackingAll)  // restore each one that's packed
  | verify(folder: cli.File)                                // check each .trp file below a folder

data Packing {
  force: Bool,  // replace the output file if it exists
  as_is: Bool,  // pack the file even if it's incomplete
}

data PackingAll {
  force: Bool,        // replace an output file that's different or damaged
  as_is: Bool,        // pack a file even if it's incomplete
  remove: Bool,       // delete each original once its output is safely on the disk
  copy_others: Bool,  // copy the files with other endings too
}

data UnpackingAll {
  force: Bool,        // replace the output file if it exists
  copy_others: Bool,  // copy the files with other endings too
}

data Saving {
  force: Bool,  // replace the output file if it exists
}

Command is cli.Cli
Packing is cli.Cli { force as "-f --force" }
PackingAll is cli.Cli { force as "-f --force" }
UnpackingAll is cli.Cli { force as "-f --force" }
Saving is cli.Cli { force as "-f --force" }

fn Command.input(self) -> cli.File {
  match self {
    :pack(file, _, _) | :unpack(file, _, _) | :info(file) | :verify(file) => file
    :pack_all(folder, _, _) | :unpack_all(folder, _, _) => folder
  }
}

spec fn has_force(command: Command) -> Bool {
  match command {
    :pack(_, _, options) => options.force
    :pack_all(_, _, options) => options.force
    :unpack(_, _, options) => options.force
    :unpack_all(_, _, options) => options.force
    :info(_) | :verify(_) => false
  }
}

fn run(command: Command) -> u8 {
  // Nothing is replaced, packed incomplete or removed unless the command line asks for it.
  claim before crowns.pack(_, output, _, _) { has_force(command) or not output.may_replace }
  claim before crowns.unpack(_, output, _) { has_force(command) or not output.may_replace }
  claim before copies.make(_, output) { has_force(command) or not output.may_replace }
  claim before crowns.pack(_, _, as_is, _) {
    not as_is
      or (command is :pack(_, _, one) and one.as_is)
      or (command is :pack_all(_, _, all) and all.as_is)
  }

  claim before removal.remove(_) { command is :pack_all(_, _, options) and options.remove }

  // A command that's added later can't get round the rules on these.
  claim never uses files except [
    files.read,
    crowns.pack,
    crowns.unpack,
    crowns.finish_alone,
    crowns.finish,
    copies.make,
    comparing.keep_if_copied,
    comparing.keep_if_packed,
    comparing.keep_if_unpacked,
    removal.remove,
    Destination.open,
    Destination.tidy,
  ]

  match command {
    :pack(original, packed, packing) => {
      to = Output { place: :named(packed.path()), may_replace: packing.force }
      crowns.pack(:named(original.path()), to, packing.as_is, () => crew.spread_out())
    }
    :unpack(packed, original, saving) => {
      to = Output { place: :named(original.path()), may_replace: saving.force }
      crowns.unpack(:named(packed.path()), to, (draft, scan) => crowns.finish_alone(draft, scan))
    }
    :info(packed) => io.write_stdout(summary.describe(io.read(packed.path())))
    :pack_all(from, to, packing) => {
      PackingAll { force, as_is, remove, copy_others } = packing
      job = Job {
        direction: :packing,
        from: from.path(),
        to: to.path(),
        force,
        copy_others,
        as_is,
        remove,
      }

      return print(transfers.run(job))
    }
    :unpack_all(from, to, unpacking) => {
      UnpackingAll { force, copy_others } = unpacking
      job = Job { direction: :unpacking, from: from.path(), to: to.path(), force, copy_others }
      return print(transfers.run(job))
    }
    :verify(folder) => return print(verifying.run(folder.path()))
  }

  0
}

fn print(report: Report) -> u8 {
  for complaint in report.complaints() { io.print_error("tripack: {complaint}") }
  io.write_stdout(report.text())
  report.exit_code()
}

pub fn main() -> u8 {
  command = cli.read<Command>("tripack") catch e { return cli.report(e) }
  run(command) catch failure {
    match failure {
      Damage(damage) => {
        io.report(1, "tripack: {command.input()}: {system.unquoted_line(damage.message)}")
      }
      Incomplete(e) => io.report(2, "tripack: {command.input()}: {e}")
      LeadsOut(e) => io.report(2, "tripack: {e}")
      OutputIsInput(e) => io.report(2, "tripack: {e}")
      TooOpen(e) => io.report(2, "tripack: {e}")
      io.Error(e) => io.report(2, "tripack: {e}")
    }
  }
}
