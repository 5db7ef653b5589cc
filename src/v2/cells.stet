// A cell codes the corners of the triangles that a shuffled file has in one part of space. Its
// count, and the size that comes before each stream, are varints.
//
//   the number of triangles
//   the shuffle, which puts the spiral's triangles back in the file's order
//   for each run of the spiral: its patterns and its positions
import cursor
import leb128
import ../damage { Damage }
import ../records { corners_size, record_size }
import ./dealing { Choices }
import ./parallelograms { Offers }
import ./shapes { Misfit, Strips }
import ./shuffles
import ./spirals { Corners, Spiral, max_triangles }
import ./vertices { Points, Run, Welder, margin, new_points, point_size, run_size }

pub data Cell { triangle_count: Size, shuffle: [u8], runs: List<Strips> }

pub fn parse(bytes: [u8]) -> Cell {
  var input = cursor.new(bytes)
  triangle_count = input.varint_size()
  if triangle_count > max_triangles { fail Damage.malformed }
  shuffle = input.length_prefixed()
  runs = List.filled_by(triangle_count.ceil_div(run_size), _ => shapes.parse(edit input))
  if not input.is_at_end() { fail Damage.malformed }
  Cell { triangle_count, shuffle, runs }
}

// `points` has the welder's, in the spiral's order.
pub type Packer {
  welder: Welder = Welder(),
  triangles: List<Corners> = [],
  spiral: Spiral = Spiral(),
  points: Points = new_points(),
  run: Run = Run {},
  offers: Offers = Offers(),
}

pub fn Packer.new() -> Packer { Packer {} }

// Takes the corners of the cell's triangles, in parts.
pub fn Packer.pack(edit self, parts: [[u8]]) -> List<u8> {
  count = parts.sum(part => part.size) / corners_size
  if count > max_triangles { fail Misfit {} }
  @welder.reset()
  @triangles.grow_to(count, [0; 3])
  var done = 0
  for part in parts {
    if not @welder.has_room_for(part.size / corners_size) { fail Misfit {} }
    @welder.weld_corners(part, edit @triangles[done..][..part.size / corners_size])
    done += part.size / corners_size
  }

  @spiral.grow(@triangles[..count], @welder.unused)
  for vertex, source in @spiral.sources {
    @points[vertex * point_size..][..point_size].copy_from(
      @welder.points[Int(source) * point_size..][..point_size]
    )
  }

  var cell = List<u8>(), misfits = 0
  cell.reserve(8 * count)
  leb128.put(edit cell, u64(count))
  cursor.put_length_prefixed(edit cell, shuffles.encode(@spiral.steps))
  for first in 0..count by run_size {
    steps = @spiral.steps[first..].first_items(run_size)
    for t, step in steps {
      for place in 0..3 { @run.corners[place][margin + t] = step.corners[place] }
      @run.unused[margin + t] = step.unused
    }

    @run.end(steps.size, @spiral.steps.get(first + run_size)?.unused else @welder.unused)
    misfits += shapes.encode(@run, @points, edit @offers, edit cell)
  }

  if misfits > shapes.most_misfits(count) { fail Misfit {} }
  cell
}

// A cell's triangles, in the file's order, as the numbers of its points.
pub data Decoded { points: List<u8>, triangles: List<Corners> }

pub fn Cell.decode(self, edit decoder: shapes.Decoder) -> Decoded {
  var triangles = List.filled(@triangle_count, [u16(0); 3])
  var shuffle = shuffles.Decoder(@shuffle, @triangle_count)
  decoder.reset()
  for number, strips in @runs {
    count = min(run_size, @triangle_count - number * run_size)
    decoder.next(strips, count) catch cursor.Error(_) { fail Damage.malformed }
    shuffle.place(count, (t, place) => decoder.run.corners[place][margin + t], edit triangles)
  }

  shuffle.finish()
  Decoded { points: copy decoder.points[..Int(decoder.unused) * point_size], triangles }
}

// Fills in the corners of a run's records, each from the next triangle of its cell.
pub simd fn collect(
  decoded: [Decoded],
  choices: Choices,
  edit cursors: [Size; 256],
  edit triangles: [u8],
) {
  // The points are all over memory, so they're fetched some triangles before they're needed.
  var found = [[u16(0); 3]; 32]
  count = records.count(triangles)
  for first in 0..count by found.size {
    part = choices[first..min(first + found.size, count)]
    for k, choice in part {
      cell = decoded[choice]
      found[k] = cell.triangles.get(cursors[choice]) else fail Damage.malformed
      cursors[choice] += 1
      for vertex in found[k] { cell.points.prefetch(Int(vertex) * point_size) }
    }

    for k, choice in part {
      edit record = triangles[(first + k) * record_size..][..record_size]
      vertices.store_corners(decoded[choice].points, found[k], edit record)
    }
  }
}
