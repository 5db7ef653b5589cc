// Codes the corners of a piece of surface, a run at a time.
import ./parallelograms { Offers }
import ./patterns
import ./positions
import ./vertices { PointBytes, Run, RunCount, new_points }

// `misfits` counts the corners that strips didn't explain, each of which costs two bytes or so.
pub data Coded { patterns: List<u8>, positions: List<u8>, misfits: Size }

pub fn encode(run: Run, points: PointBytes, edit offers: Offers) -> Coded {
  (pattern_stream, strays) = patterns.encode(run)
  unoffered = offers.collect(run)
  Coded {
    patterns: pattern_stream,
    positions: positions.encode(run, offers, points),
    misfits: strays + unoffered,
  }
}

// Holds the latest run, and the points of all the runs so far.
pub type Decoder {
  pub readonly run: Run = Run {},
  pub readonly points: Box<PointBytes> = new_points(),
  pub readonly unused: u16 = 1,
  offers: Offers = Offers(),
}

pub fn Decoder.new() -> Decoder { Decoder {} }

// Starts on another piece.
pub fn Decoder.reset(edit self) { @unused = 1 }

pub fn Decoder.next(edit self, pattern_stream: [u8], position_stream: [u8], count: RunCount) {
  patterns.decode(pattern_stream, count, @unused, edit @run)
  _ = @offers.collect(@run)
  positions.decode(position_stream, @run, @offers, edit @points)
  @unused = @run.end_of_new()
}
