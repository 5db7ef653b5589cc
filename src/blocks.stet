// A block codes a stretch of triangles by itself. Its count, and the size that comes before each
// stream, are varints.
//
//   the number of triangles
//   the topology stream, the geometry stream and the order stream
//   for each run of `run_size` triangles, and for those left over, a normals and a tags stream
//
// The streams are separate so that they can be coded on separate cores.
import cursor
import leb128
import parallel
import ./damage { Damage }
import ./geometry
import ./mesh { next, previous, weld }
import ./normals
import ./order
import ./records { Bits, Triangle, record_size }
import ./tags
import ./topology

// A longer file is cut into several blocks, which keeps every corner's number within a u32.
pub const max_block_size = 1 << 21

// Each run has its own recipe, so a file that two programs made can use both of theirs.
const run_size = 1 << 15

pub fn encode(triangles: [u8]) -> List<u8> {
  count = records.count(triangles)
  (shape_streams, runs) = parallel.both_complete(
    () => encode_shape(triangles),
    () => {
      parallel.filled_by(count.ceil_div(run_size), run => {
        part = triangles.chunk_up_to(run, run_size * record_size)
        [normals.encode(part), tags.encode(part)]
      })
    },
  )

  var block = List<u8>()
  leb128.put(edit block, u64(count))
  for stream in shape_streams { cursor.put_length_prefixed(edit block, stream) }
  for run in runs {
    for stream in run { cursor.put_length_prefixed(edit block, stream) }
  }

  block
}

fn encode_shape(triangles: [u8]) -> [List<u8>; 3] {
  (topology_stream, walk) = topology.encode(weld(triangles))
  (geometry_stream, order_stream) = parallel.both_complete(
    () => geometry.encode(walk.surface, walk.points),
    () => order.encode(walk.surface.across, walk.firsts),
  )

  [topology_stream, geometry_stream, order_stream]
}

pub data RunStreams { triangle_count: Size, normals: [u8], tags: [u8] }

pub data Block {
  triangle_count: Size,
  topology: [u8],
  geometry: [u8],
  order: [u8],
  runs: List<RunStreams>,
}

// Finds a block's streams, without decoding them.
pub fn parse(bytes: [u8]) -> Block {
  var input = cursor.new(bytes), runs = List<RunStreams>()
  triangle_count = input.varint_size()
  if not (1 <= triangle_count <= max_block_size) { fail Damage.malformed }
  topology_stream = input.length_prefixed()
  geometry_stream = input.length_prefixed()
  order_stream = input.length_prefixed()
  for first in 0..triangle_count by run_size {
    runs.push(RunStreams {
      triangle_count: min(run_size, triangle_count - first),
      normals: input.length_prefixed(),
      tags: input.length_prefixed(),
    })
  }

  if not input.is_at_end() { fail Damage.malformed }
  Block {
    triangle_count,
    topology: topology_stream,
    geometry: geometry_stream,
    order: order_stream,
    runs,
  }
}

// The corners of a block's triangles. The fields mean what they do in a Walk and its Surface.
pub type Shape { points: List<Bits>, vertices: List<u32>, firsts: List<u32> }

pub fn Block.decode_shape(self) -> Shape {
  surface = topology.decode(@topology, @triangle_count)
  (points, firsts) = parallel.both_complete(
    () => geometry.decode(@geometry, surface),
    () => order.decode(@order, surface.across),
  )

  Shape { points, vertices: take surface.vertices, firsts }
}

pub fn Block.restore(self, shape: Shape, edit triangles: [u8]) {
  require triangles.size == @triangle_count * record_size

  triangles.parallel_chunks(run_size * record_size, (start, edit part) => {
    first = start / record_size
    run = @runs[first / run_size]
    restore_run(run, shape, shape.firsts[first..][..run.triangle_count], edit part)
  })
}

fn restore_run(run: RunStreams, shape: Shape, firsts: [u32], edit triangles: [u8]) {
  var normal_reader = normals.Reader(run.normals), tag_reader = tags.Reader(run.tags)
  for index, first in firsts {
    // In a shuffled file, each of these lookups would otherwise wait for memory.
    if firsts.get(index + 16) is some(later) { shape.vertices.prefetch(later) }
    if firsts.get(index + 8) is some(soon) {
      for corner in [soon, next(soon), previous(soon)] {
        shape.points.prefetch(shape.vertices[corner])
      }
    }

    corners = [shape.point_at(first), shape.point_at(next(first)), shape.point_at(previous(first))]
    triangle = Triangle { normal: normal_reader.next(corners), corners, tag: tag_reader.next() }
    records.store(edit triangles, index, triangle)
  }

  normal_reader.finish()
  tag_reader.finish()
}

inline fn Shape.point_at(self, corner: u32) -> Bits { @points[@vertices[corner]] }
