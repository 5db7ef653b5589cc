// A surface that grows by a triangle at a time. The packer and the unpacker each grow one by the
// same steps, so both always know which edge comes next, and which vertices lie beside it.
//
// The edges that have a triangle on only one side form loops, called the border. Nearly every new
// triangle is attached to one of them, the gate, and its third corner, the tip, is nearly always a
// new vertex or the gate's neighbor on the border.
//
//                  tip
//                 /   \
//     left --- start - end --- right
//                 gate
//
// A border that's linked wrongly, as it may be on a tangled mesh, only makes those guesses worse.
import ./mesh { absent, next }

// Triangles are numbered in the order that they were added, and vertices in the order that they
// were first used. `across` gives the edge that each edge has been glued to, or `absent`.
pub data Surface { vertices: List<u32>, across: List<u32>, vertex_count: Size }

type Link { before: u32, after: u32 }

type Vertex {
  triangle_count: u8 = 0,     // This is only a hint for guessing, so it stops at 255.
  border_edge: u32 = absent,  // An edge that starts here, and was on the border when last seen.
}

pub type Growing {
  pub readonly vertices: List<u32>,
  across: List<u32>,
  links: List<Link>,
  is_settled: List<Bool>,  // Whether each edge has been glued, or has nothing beyond it.
  known: List<Vertex> = [],
  pub readonly corner_count: u32 = 0,
  gate: u32 = 0,
  first_unsettled: u32 = 0,
}

pub fn Growing.new(triangle_count: Size) -> Growing {
  corners = 3 * triangle_count
  Growing {
    vertices: List.filled(corners, absent),
    across: List.filled(corners, absent),
    links: List.filled(corners, Link { before: absent, after: absent }),
    is_settled: List.filled(corners, false),
  }
}

pub fn Growing.finish(take self) -> Surface {
  Surface { vertex_count: @known.size, vertices: take @vertices, across: take @across }
}

pub inline fn Growing.is_complete(self) -> Bool { @corner_count == @vertices.size }
pub inline fn Growing.vertex_count(self) -> u32 { u32(@known.size) }
pub inline fn Growing.triangles_at(self, vertex: u32) -> u8 { @known[vertex].triangle_count }

pub inline fn Growing.start(self, edge: u32) -> u32 { @vertices[edge] }
pub inline fn Growing.end(self, edge: u32) -> u32 { @vertices[next(edge)] }
pub inline fn Growing.left(self, gate: u32) -> u32 { @start(@links[gate].before) }
pub inline fn Growing.right(self, gate: u32) -> u32 { @end(@links[gate].after) }

pub inline fn Growing.add_vertex(edit self) -> u32 {
  @known.push(Vertex {})
  u32(@known.size - 1)
}

// Returns the edge to try next, or none if the whole border is settled. The gates circle one vertex
// until it's surrounded and then move to the next, so the surface grows in a spiral.
pub inline fn Growing.next_gate(edit self) -> u32? {
  if @gate < @corner_count and not @is_settled[@gate] { return @gate }
  while @first_unsettled < @corner_count and @is_settled[@first_unsettled] { @first_unsettled += 1 }
  if @first_unsettled < @corner_count { @first_unsettled } else { none }
}

// Records that no triangle is to be attached at the gate.
pub inline fn Growing.pass(edit self, gate: u32) { @is_settled[gate] = true }

// Starts a new piece of surface, with a triangle that's attached to nothing.
pub fn Growing.seed(edit self, corners: [u32; 3]) {
  first = @add_triangle(corners)
  for edge in first..first + 3 { @link(edge, next(edge)) }
  @gate = first
}

// Adds the triangle (end, start, tip), so that its first edge is glued to the gate.
pub inline fn Growing.attach(edit self, gate: u32, tip: u32) {
  Link { before, after } = @links[gate]
  is_beside = tip == @left(gate) or tip == @right(gate)
  touched = @known[tip].border_edge

  base = @add_triangle([@end(gate), @start(gate), tip])
  (to_tip, from_tip) = (base + 1, base + 2)
  @glue(gate, base)
  @link(before, to_tip)
  @link(to_tip, from_tip)
  @link(from_tip, after)

  // A tip that touches the border somewhere else splits a loop in two, or joins two loops.
  if not is_beside and touched != absent and @across[touched] == absent {
    @link(@links[touched].before, from_tip)
    @link(to_tip, touched)
  }

  @zip(@links[to_tip].before, to_tip)
  @zip(from_tip, @links[from_tip].after)
  @gate = if @is_settled[from_tip] { to_tip } else { from_tip }
}

// Returns the triangle's first corner.
inline fn Growing.add_triangle(edit self, corners: [u32; 3]) -> u32 {
  first = @corner_count
  for place in 0..3 {
    @vertices[first + place] = corners[place]
    edit vertex = @known[corners[place]]
    vertex.triangle_count = vertex.triangle_count.saturating_add(1)
  }

  @corner_count += 3
  first
}

// Takes two consecutive edges off the border, if the second only goes back along the first.
inline fn Growing.zip(edit self, first: u32, second: u32) {
  if @start(first) != @end(second) or @across[first] != absent or @across[second] != absent {
    return
  }

  @glue(first, second)
  @link(@links[first].before, @links[second].after)
}

inline fn Growing.glue(edit self, first: u32, second: u32) {
  @across[first] = second
  @across[second] = first
  @is_settled[first] = true
  @is_settled[second] = true
}

inline fn Growing.link(edit self, first: u32, second: u32) {
  @links[first].after = second
  @links[second].before = first
  @known[@vertices[second]].border_edge = second
}
