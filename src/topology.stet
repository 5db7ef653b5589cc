// Codes which vertices each triangle uses, as the steps that grow the mesh's surface.
//
// The steps follow the surface and not the file, so they cost the same however the file's
// triangles are ordered, and nearly every new vertex has a shared edge to be predicted across.
import ./damage { Damage }
import ./mesh { Mesh, absent, next, previous }
import ./models { Numbers, Symbols, add_difference, difference }
import ./range_coder { Decoder, Encoder, Odds }
import ./records { Bits }
import ./surface { Growing, Surface }

// What lies beyond a gate: a triangle with one of four kinds of tip, or none.
type Step = new_vertex | right | left | other_vertex | nothing

// A mesh, renumbered in the order that its surface grew. `firsts` has an entry for each triangle of
// the file, in the file's order: the corner of the surface that the file gives first.
pub data Walk { surface: Surface, points: List<Bits>, firsts: List<u32> }

// Most vertices end up with about six triangles. So the numbers that the gate's two ends have so
// far say much about the next step.
const counts_told_apart = 8
const context_count = counts_told_apart * counts_told_apart * 5

type Model {
  steps: List<[Odds; 4]> = List.filled(context_count, [Odds(); 4]),
  last_step: Step = :nothing,
  seed_is_new: Odds = Odds(),
  vertex_offsets: Numbers = Numbers(),
  last_named: u32 = 0,
}

inline fn Model.context(self, growing: Growing, gate: u32) -> Int {
  at_start = min(Int(growing.triangles_at(growing.start(gate))), counts_told_apart) - 1
  at_end = min(Int(growing.triangles_at(growing.end(gate))), counts_told_apart) - 1
  (Int(@last_step) * counts_told_apart + at_start) * counts_told_apart + at_end
}

// A step is written by asking about each in turn, commonest first.
inline fn Model.write_step(edit self, edit encoder: Encoder, context: Int, step: Step) {
  @last_step = step
  for asked, edit odds in @steps[context] {
    encoder.bit(edit odds, asked == Int(step))
    if asked == Int(step) { return }
  }
}

inline fn Model.read_step(edit self, edit decoder: Decoder, context: Int) -> Step {
  var asked = 0
  while asked < 4 and not decoder.bit(edit @steps[context][asked]) { asked += 1 }
  @last_step = Step.all[asked]
  @last_step
}

// Where two parts of the border meet, the vertices that have to be named are close together.
fn Model.write_vertex(edit self, edit encoder: Encoder, vertex: u32) {
  @vertex_offsets.write(edit encoder, difference(vertex, @last_named))
  @last_named = vertex
}

fn Model.read_vertex(edit self, edit decoder: Decoder, vertex_count: u32) -> u32 {
  @last_named = add_difference(@last_named, @vertex_offsets.read(edit decoder))
  if @last_named >= vertex_count { fail Damage.malformed }
  @last_named
}

type Walker {
  mesh: read Mesh,
  encoder: Encoder = Encoder(),
  model: Model = Model {},
  growing: Growing,
  points: List<Bits> = [],
  renumbered: List<u32>,  // The surface's number for each vertex of the mesh, or `absent`.
  sources: List<u32>,     // The mesh's number for each corner of the surface.
  firsts: List<u32>,      // This is `absent` for a triangle that hasn't been reached.
}

pub fn encode(mesh: Mesh) -> (List<u8>, Walk) {
  triangle_count = mesh.vertices.size / 3
  paired = mesh.pair_edges()
  var walker = Walker {
    mesh,
    growing: Growing(triangle_count),
    renumbered: List.filled(mesh.points.size, absent),
    sources: List.filled(mesh.vertices.size, absent),
    firsts: List.filled(triangle_count, absent),
  }

  for triangle in 0..triangle_count {
    if walker.firsts[triangle] != absent { continue }
    walker.seed(u32(3 * triangle))
    while not walker.growing.is_complete() {
      gate = walker.growing.next_gate() else break
      walker.cross(gate, paired[walker.sources[gate]])
    }
  }

  Walker { encoder, growing, points, firsts, .. } = take walker
  (encoder.finish(), Walk { surface: growing.finish(), points, firsts })
}

fn Walker.seed(edit self, first: u32) {
  var corners = [absent; 3]
  for place in 0..3 {
    vertex = @mesh.vertices[first + place]
    is_new = @renumbered[vertex] == absent
    @encoder.bit(edit @model.seed_is_new, is_new)
    if is_new {
      @add_vertex(vertex)
    } else {
      @model.write_vertex(edit @encoder, @renumbered[vertex])
    }

    corners[place] = @renumbered[vertex]
  }

  @reach(first)
  @growing.seed(corners)
}

// `beyond` is the mesh's edge on the other side of the gate, or `absent`.
inline fn Walker.cross(edit self, gate: u32, beyond: u32) {
  context = @model.context(@growing, gate)
  if beyond == absent or @firsts[beyond / 3] != absent {
    @model.write_step(edit @encoder, context, :nothing)
    @growing.pass(gate)
    return
  }

  vertex = @mesh.vertices[previous(beyond)]
  step = step_to(@renumbered[vertex], @growing, gate)
  @model.write_step(edit @encoder, context, step)
  if step is :new_vertex { @add_vertex(vertex) }
  if step is :other_vertex { @model.write_vertex(edit @encoder, @renumbered[vertex]) }
  @reach(beyond)
  @growing.attach(gate, @renumbered[vertex])
}

inline fn step_to(tip: u32, growing: Growing, gate: u32) -> Step {
  if tip == absent { return :new_vertex }
  if tip == growing.right(gate) { return :right }
  if tip == growing.left(gate) { return :left }
  :other_vertex
}

inline fn Walker.add_vertex(edit self, vertex: u32) {
  @renumbered[vertex] = @growing.add_vertex()
  @points.push(@mesh.points[vertex])
}

// Records that the surface's next triangle is the mesh's one that has this corner, starting there.
inline fn Walker.reach(edit self, corner: u32) {
  base = @growing.corner_count
  @sources[base] = corner
  @sources[base + 1] = next(corner)
  @sources[base + 2] = previous(corner)
  @firsts[corner / 3] = base + (3 - corner % 3) % 3
}

pub fn decode(stream: [u8], triangle_count: Size) -> Surface {
  var decoder = Decoder(stream), model = Model {}, growing = Growing(triangle_count)
  while not growing.is_complete() {
    gate = growing.next_gate() else {
      read_seed(edit decoder, edit model, edit growing)
      continue
    }

    tip = match model.read_step(edit decoder, model.context(growing, gate)) {
      :new_vertex => growing.add_vertex()
      :right => growing.right(gate)
      :left => growing.left(gate)
      :other_vertex => model.read_vertex(edit decoder, growing.vertex_count())
      :nothing => {
        growing.pass(gate)
        continue
      }
    }

    growing.attach(gate, tip)
  }

  decoder.finish()
  growing.finish()
}

fn read_seed(edit decoder: Decoder, edit model: Model, edit growing: Growing) {
  var corners = [absent; 3]
  for edit corner in corners {
    corner = if decoder.bit(edit model.seed_is_new) {
      growing.add_vertex()
    } else {
      model.read_vertex(edit decoder, growing.vertex_count())
    }
  }

  growing.seed(corners)
}
