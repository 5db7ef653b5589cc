// Which files pack-all and unpack-all convert, and what they call their outputs.
import ./listing

pub const packed_ending = ".trp"

pub table Direction | endings: [Str] {
  packing           | [".tri", ".stl"]
  unpacking         | [".tri.trp", ".stl.trp"]
}

// Such an input is only listed with --copy-others.
pub fn Direction.is_other(self, input: Str) -> Bool { not listing.has_ending(input, @endings) }

pub fn Direction.output_for(self, input: Str) -> Text {
  if @is_other(input) { return input }
  match self {
    :packing => input + packed_ending
    :unpacking => input[..input.size - packed_ending.size]
  }
}
