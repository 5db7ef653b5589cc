// Finds, for each new vertex of a run, a shared edge to predict it across.
//
// Each triangle offers its highest vertex the edge that faces it, if a triangle close by in the run
// has that edge too, and only has lower vertices. In a strip there's nearly always such an offer.
import cpu/simd512
import ./vertices { Run, margin, run_size }

// The vertex is predicted at start + end - opposite.
pub data Parallelogram { start: u16, end: u16, opposite: u16 }

pub spec fn Parallelogram.is_before(self, vertex: Int) -> Bool {
  @start < vertex and @end < vertex and @opposite < vertex
}

const lanes = 32

// An offer is a Parallelogram's three fields, from the low bits up. There's one for each new vertex
// of the run, a margin, and last of all a place for offers that are of no use.
const offer_count = 3 * run_size + margin + 1

pub type Offers { offers: List<u64> = List.filled(offer_count, 0) } where offers.size == offer_count

pub fn Offers.new() -> Offers { Offers {} }

// `index` counts from the run's first new vertex.
pub inline fn Offers.at(self, index: Int) -> Parallelogram { unpack(@offers[index]) }

pub inline fn Offers.span(self, first: Int, count: Int) -> [u64] { @offers[first..][..count] }

inline fn pack(start: u16, end: u16, opposite: u16) -> u64 {
  claim unpack(result) == Parallelogram { start, end, opposite }

  u64(start) | (u64(end) << 16) | (u64(opposite) << 32)
}

pub inline fn unpack(offer: u64) -> Parallelogram {
  Parallelogram {
    start: u16.wrap(offer),
    end: u16.wrap(offer >> 16),
    opposite: u16.wrap(offer >> 32),
  }
}

// Returns how many vertices had no offer.
pub simd fn Offers.collect(edit self, run: Run) -> Int {
  // No vertex is predicted from one that the decoder doesn't have yet.
  claim if run.first_new() > 0 and run.end_of_new() - run.first_new() <= 3 * run_size {
    every index in 0..run.end_of_new() - run.first_new() {
      @at(index).is_before(run.first_new() + index)
    }
  }

  simd512.enable()
  first_new = run.first_new()
  new_count = Int(run.end_of_new() - first_new)
  @offers[..new_count + margin].fill(0)
  for first in 0..run.count by lanes {
    var offers = [u64(0); lanes], places = [u16(0); lanes]
    var starts = [u16(0); lanes], ends = [u16(0); lanes], opposites = [u16(0); lanes]
    for k in 0..lanes {
      t = margin + first + k
      (low, middle, high) = sorted(run, t)
      var opposite = across(run, t + 1, low, middle, high, 0)
      opposite = across(run, t - 3, low, middle, high, opposite)
      opposite = across(run, t - 2, low, middle, high, opposite)
      opposite = across(run, t - 1, low, middle, high, opposite)
      is_useful = (opposite != 0) & (middle < high) & (high >= first_new)
      places[k] = if is_useful { high -% first_new } else { u16(offer_count - 1) }
      (starts[k], ends[k], opposites[k]) = (middle, low, opposite)
    }

    for k in 0..lanes { offers[k] = pack(starts[k], ends[k], opposites[k]) }

    for k in 0..min(lanes, run.count - first) { @offers[places[k]] = offers[k] }
  }

  var unoffered = 0
  for first in 0..new_count by lanes {
    var least = u64.max_value()
    for k in 0..lanes { least = min(least, @offers[first + k]) }
    if least != 0 { continue }
    for index in first..min(first + lanes, new_count) {
      if @offers[index] != 0 { continue }
      corner = stand_in(run, first_new + u16(index))
      @offers[index] = pack(corner, corner, corner)
      unoffered += 1
    }
  }

  unoffered
}

// Without an edge, the parallelogram shrinks to the lowest corner of the vertex's first triangle,
// or if that's all new, to the vertex before.
fn stand_in(run: Run, vertex: u16) -> u16 {
  t = run.unused[margin + 1..][..run.count].partition_point(unused => unused <= vertex)
  min(sorted(run, margin + t).0, vertex - 1)
}

inline fn sorted(run: Run, t: Int) -> (u16, u16, u16) {
  (a, b, c) = (run.corners[0][t], run.corners[1][t], run.corners[2][t])
  (min(min(a, b), c), max(min(a, b), min(max(a, b), c)), max(max(a, b), c))
}

// Returns the third vertex of triangle t, if that has the edge and is all below `high`.
inline fn across(run: Run, t: Int, low: u16, middle: u16, high: u16, otherwise: u16) -> u16 {
  (a, b, c) = (run.corners[0][t], run.corners[1][t], run.corners[2][t])
  misses = min(a ^ low, min(b ^ low, c ^ low)) | min(a ^ middle, min(b ^ middle, c ^ middle))
  third = a ^ b ^ c ^ low ^ middle
  if (misses == 0) & (third < high) { third } else { otherwise }
}
