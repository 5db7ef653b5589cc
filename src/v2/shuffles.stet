// Codes where each step of a spiral belongs among its piece's triangles, and its first corner.
//
// Each step picks one of the triangles that are left and one of three corners, in a truncated
// binary code. That's within a tenth of a bit of the least that a shuffled file allows.
import ./bits
import ./spirals { Corners, Step }

// A pick takes at most 18 bits, so this many fit in a window.
const picks_at_once = 64

// Of `count` values, those below `short_count` take `width` bits, and the others one more.
data Code { width: Int, short_count: Int }

inline fn code_for(count: Int) -> Code {
  width = (count | 1).bit_width() - 1
  Code { width, short_count: (2 << width) - count }
}

pub simd fn encode(steps: [Step]) -> List<u8> {
  require steps.size <= spirals.max_triangles

  // `lineup` has the triangles that are left from place i on, and `places` has where each one is.
  var lineup = List.filled_by(steps.size, t => u16(t)), places = copy lineup, writer = bits.Writer()
  for first in 0..steps.size by picks_at_once {
    writer.batch(add => {
      for i in first..min(first + picks_at_once, steps.size) {
        (from, displaced) = (places[steps[i].source], lineup[i])
        (lineup[from], places[displaced]) = (displaced, from)
        pick = 3 * (Int(from) - i) + steps[i].place
        Code { width, short_count } = code_for(3 * (steps.size - i))
        add(
          u64.wrap(pick + Int(pick >= 1 << width) * short_count),
          width + Int(pick >= short_count),
        )
      }
    })
  }

  copy writer.written()
}

pub type Decoder { reader: bits.Reader, lineup: List<u16>, placed: Size = 0 }

pub fn Decoder.new(stream: [u8], count: Size) -> Decoder {
  require count <= spirals.max_triangles

  Decoder { reader: bits.Reader(stream), lineup: List.filled_by(count, t => u16(t)) }
}

// Puts the next `count` steps in their places. `corner` takes a step among those, and a place.
pub inline fn Decoder.place(
  edit self,
  count: Size,
  corner: fn(Int, Int) -> u16,
  edit triangles: [Corners],
) {
  for first in 0..count by picks_at_once {
    window = @reader.window()
    var position = @reader.position & 7
    for step in first..min(first + picks_at_once, count) {
      i = @placed + step
      Code { width, short_count } = code_for(3 * (@lineup.size - i))
      ahead = Int(u32.wrap(bits.peek_at(window, position)))
      low = ahead & ((1 << width) - 1)
      is_long = Int(low >= short_count)
      pick = u32.wrap(low + (is_long & (ahead >> width)) * ((1 << width) - short_count))
      position += width + is_long

      from = i + pick / 3
      source = @lineup[from]
      @lineup[from] = @lineup[i]
      place = Int(pick % 3)
      edit triangle = triangles[source]
      triangle[place] = corner(step, 0)
      triangle[(0b00_10_01 >> (2 * place)) & 3] = corner(step, 1)
      triangle[(0b01_00_10 >> (2 * place)) & 3] = corner(step, 2)
    }

    @reader.position = (@reader.position & ~7) + position
  }

  @placed += count
}

pub fn Decoder.finish(self) { @reader.finish() }
