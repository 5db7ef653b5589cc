// What pack-all or unpack-all has been asked to do.
import ./listing

pub const packed_ending = ".trp"

pub data Job {
  direction: Direction,
  from: Path,
  to: Path,
  force: Bool,
  copy_others: Bool,
  as_is: Bool = false,
  remove: Bool = false,
} where direction is :packing or not (as_is or remove)

pub table Direction | endings: [Str] {
  packing           | [".tri", ".stl"]
  unpacking         | [".tri.trp", ".stl.trp"]
}

// An input is only listed for copying with --copy-others.
pub type Action = pack | unpack | make_copy

pub fn Direction.action_on(self, input: Str) -> Action {
  if not listing.has_ending(input, @endings) { return :make_copy }
  match self {
    :packing => :pack
    :unpacking => :unpack
  }
}

pub fn Direction.output_for(self, input: Str) -> Text {
  match @action_on(input) {
    :pack => input + packed_ending
    :unpack => input[..input.size - packed_ending.size]
    :make_copy => input
  }
}
