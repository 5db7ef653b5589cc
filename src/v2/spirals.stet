// Puts a piece of surface in strips, whatever order its triangles came in.
//
// Each vertex in turn is the pivot, and the triangles that it still lacks are added around it. The
// vertices take their turns in the order that they were reached, so the strips form a spiral. On a
// tangled mesh that only makes the strips worse, and every triangle is still added once.

pub type Corners = [u16; 3]

pub const max_triangles = 1 << 16

// A vertex with more edges than this has the others found from their other ends.
const fan_size = 8

// For each edge that leaves a vertex: where it ends, and then in the low half, its triangle.
type Fan = [u32; fan_size]

// `number` is 0 until the spiral reaches the vertex. Its next triangle has the edge to `open`.
data Vertex { number: u16 = 0, open: u16 = 0 }

// A triangle of the spiral, with its vertices renumbered. It's the piece's triangle `source`,
// starting from that one's corner `place`. `unused` is as in a Run.
pub data Step { corners: Corners, unused: u16, source: u16, place: u16 }

// `sources` has the piece's number for each vertex of the spiral.
pub type Spiral {
  pub readonly steps: List<Step> = [],
  pub readonly sources: List<u16> = [],
  fans: List<Fan> = [],
  edge_counts: List<u8> = [],
  vertices: List<Vertex> = [],
  is_added: List<Bool> = [],
  added: Size = 0,
  unused: u16 = 1,
}

pub fn Spiral.new() -> Spiral { Spiral {} }

// The triangles use every vertex from 1 up to `end`, but not that.
pub simd fn Spiral.grow(edit self, triangles: [Corners], end: u16) {
  require triangles.size <= max_triangles

  @reset(triangles, end)
  var pivot = 1, seed = 0
  while @added < triangles.size {
    if pivot == @unused {
      while @is_added[seed] { seed += 1 }
      @circle_from(triangles, triangles[seed][0], (u32(triangles[seed][1]) << 16) | u32(seed))
      continue
    }

    @fans.prefetch(@sources.get(pivot + 4) else 0)
    @surround(triangles, @sources[pivot])
    pivot += 1
  }

  @sources.truncate(end)
}

fn Spiral.reset(edit self, triangles: [Corners], end: u16) {
  refill(edit @fans, end, [0; fan_size])
  refill(edit @edge_counts, end, 0)
  refill(edit @vertices, end, Vertex {})
  refill(edit @sources, Int(end) + 1, 0)
  refill(edit @is_added, triangles.size, false)
  refill(edit @steps, triangles.size, Step { corners: [0; 3], unused: 0, source: 0, place: 0 })
  (@added, @unused) = (0, 1)
  for t, corners in triangles {
    for place in 0..3 {
      edit count = @edge_counts[corners[place]]
      @fans[corners[place]][count % fan_size] = (u32(corners[(place + 1) % 3]) << 16) | u32.wrap(t)
      count = count +% 1
    }
  }
}

inline fn refill<T: Copy + Owned>(edit list: List<T>, size: Size, value: T) {
  from value

  list.clear()
  list.grow_by(size, value)
}

inline fn Spiral.surround(edit self, triangles: [Corners], pivot: u16) {
  fan = @fans[pivot]
  if not @circle(triangles, pivot, edge_to(fan, @vertices[pivot].open)) {
    @fill_gaps(triangles, pivot)
  }
}

// Returns 0 if the fan has no such edge.
inline fn edge_to(fan: Fan, end: u16) -> u32 {
  var found = u32(0)
  for k in 0..fan_size {
    found = max(found, if fan[k] >> 16 == u32(end) { fan[k] } else { 0 })
  }

  found
}

// Adds triangles around the pivot, from this edge's on. Returns true if it stopped at one that had
// been added, and false if it came to a border.
inline fn Spiral.circle(edit self, triangles: [Corners], pivot: u16, first_edge: u32) -> Bool {
  var edge = first_edge
  while edge != 0 {
    (near, source) = (u16.wrap(edge >> 16), u16.wrap(edge))
    if @is_added[source] { return true }
    @is_added[source] = true
    [a, b, c] = triangles[source]
    far = a ^ b ^ c ^ pivot ^ near
    place = u16((a != pivot) | (b != near)) *% (1 + u16((b != pivot) | (c != near)))
    unused = @unused
    corners = [@number(pivot), @number(near), @number(far)]
    @steps[@added] = Step { corners, unused, source, place }
    @added += 1
    @vertices[far].open = near
    edge = edge_to(@fans[pivot], far)
  }

  false
}

simd fn Spiral.circle_from(edit self, triangles: [Corners], pivot: u16, edge: u32) {
  _ = @circle(triangles, pivot, edge)
}

// At a border, a pivot's triangles may lie on both sides of those that it has. Each stretch of them
// is added from its start: an edge that no other missing triangle leads to.
fn Spiral.fill_gaps(edit self, triangles: [Corners], pivot: u16) {
  loop {
    var missing = [u32(0); fan_size], led_to = [u16(0); fan_size]
    for k, edge in @fans[pivot] {
      if edge == 0 or @is_added[u16.wrap(edge)] { continue }
      [a, b, c] = triangles[u16.wrap(edge)]
      (missing[k], led_to[k]) = (edge, a ^ b ^ c ^ pivot ^ u16.wrap(edge >> 16))
    }

    any = missing.first_where(edge => edge != 0) else return
    start = missing.first_where(edge => edge != 0 and not led_to.has(u16.wrap(edge >> 16))) else any
    @circle_from(triangles, pivot, start)
  }
}

// Numbers the vertex if it's new. That's too hard to foresee for a branch.
inline fn Spiral.number(edit self, vertex: u16) -> u16 {
  known = @vertices[vertex].number
  number = known | (@unused *% u16(known == 0))
  @vertices[vertex].number = number
  @sources[@unused] = vertex
  @unused = @unused +% u16(known == 0)
  number
}
