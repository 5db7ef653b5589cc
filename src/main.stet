// The command line, and all reading and writing of files.
import cli
import io
import system
import ./archive
import ./damage { Damage }
import ./summary

// Packs files of loose triangles, and restores them byte for byte.
type Command =
  | pack(original: cli.File, packed: cli.File, Saving)  // compress a file
  | unpack(packed: cli.File, original: cli.File, Saving)  // restore a packed file
  | info(packed: cli.File)  // show where a packed file's bytes go, and its normals' recipes

data Saving {
  force: Bool,  // replace the output file if it exists
}

Command is cli.Cli
Saving is cli.Cli { force as "-f --force" }

type OutputIsInput {}

fn Command.input(self) -> cli.File {
  match self {
    :pack(file, _, _) | :unpack(file, _, _) | :info(file) => file
  }
}

fn run(command: Command) {
  match command {
    :pack(original, packed, saving) => {
      convert(original.path(), packed.path(), saving, bytes => archive.pack(bytes))
    }
    :unpack(packed, original, saving) => {
      convert(packed.path(), original.path(), saving, bytes => archive.unpack(bytes))
    }
    :info(packed) => io.write_stdout(summary.describe(io.read(packed.path())))
  }
}

// The output is worked out in full and then saved in one step, so a failure leaves no part of it.
fn convert<E>(from: Path, to: Path, saving: Saving, transform: fn([u8]) -> List<u8> fails E) {
  // Nothing is replaced without --force, and the input never is.
  claim if not saving.force { io.save never called }
  claim before io.save(path, _, _) { io.is_same_file(from, path) returned false }
  claim never uses files except [io.read, io.is_same_file, io.save, io.save_new, transform]

  input = io.read(from)
  if io.is_same_file(from, to) { fail OutputIsInput {} }
  output = transform(input)
  if saving.force { io.save(to, output) } else { io.save_new(to, output) }
}

fn main() -> u8 {
  command = cli.read<Command>("tripack") catch e { return cli.report(e) }
  run(command) catch failure {
    return match failure {
      Damage(damage) => {
        io.report(1, "tripack: {command.input()}: {system.unquoted_line(damage.message)}")
      }
      OutputIsInput(_) => io.report(2, "tripack: the output is the same file as the input")
      io.Error(e) => io.report(2, "tripack: {e}")
    }
  }

  0
}
