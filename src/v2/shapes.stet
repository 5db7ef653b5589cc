// Codes the corners of a piece of surface, a run at a time.
import cursor { Cursor }
import ./parallelograms { Offers }
import ./patterns
import ./positions
import ./vertices { Points, Run, RunCount, new_points }

// The triangles aren't arranged as this way of coding them needs.
pub data Misfit {}

// A run's two streams, each of which comes after its size, as a varint.
pub data Strips { patterns: [u8], positions: [u8] }

pub fn parse(edit input: Cursor) -> Strips {
  Strips { patterns: input.length_prefixed(), positions: input.length_prefixed() }
}

// Returns the number of misfits: corners that strips didn't explain, which cost two bytes or so.
pub fn encode(run: Run, points: [u8], edit offers: Offers, edit out: List<u8>) -> Size {
  (pattern_stream, strays) = patterns.encode(run)
  unoffered = offers.collect(run)
  cursor.put_length_prefixed(edit out, pattern_stream)
  cursor.put_length_prefixed(edit out, positions.encode(run, offers, points))
  strays + unoffered
}

// With more misfits than this, version 1 would pack a piece much more tightly.
pub fn most_misfits(triangle_count: Size) -> Size { triangle_count / 6 + 256 }

// Holds the latest run, and the points of all the runs so far.
pub type Decoder {
  pub readonly run: Run = Run {},
  pub readonly points: Points = new_points(),
  pub readonly unused: u16 = 1,
  offers: Offers = Offers(),
}

pub fn Decoder.new() -> Decoder { Decoder {} }

// Starts on another piece.
pub fn Decoder.reset(edit self) { @unused = 1 }

pub fn Decoder.next(edit self, strips: Strips, count: RunCount) {
  patterns.decode(strips.patterns, count, @unused, edit @run)
  _ = @offers.collect(@run)
  positions.decode(strips.positions, @run, @offers, edit @points)
  @unused = @run.end_of_new()
}
