// Codes the order of a file's triangles, and which corner comes first in each.
//
// The surface is already known, and most programs write a triangle soon after one that's close to
// it. So a triangle is usually named by a route: how far back in the file that one is, the edge to
// leave it by, and a bend for each triangle on the way. Any other is picked from those that are
// left, which is as short as a shuffled file allows.
import ./damage { Damage }
import ./mesh { absent, next, previous }
import ./models { Numbers, Symbols, add_difference, difference }
import ./range_coder { Decoder, Encoder }

// Each triangle begins with a lead. A lead from 1 to `max_near` is the distance back to where a
// route starts, and these are the others.
const next_in_line = 0
const max_near = 13
const far_start = 14  // The distance follows, as its change since the last far one.
const any_left = 15
const lead_count = 16

const max_bends = 2

// The triangles that have been placed, in the file's order, and then those that are left.
type Lineup {
  across: [u32],
  firsts: List<u32>,     // The first corner of each triangle in the line.
  positions: List<u32>,  // Where each triangle of the surface is in the line.
  placed: u32 = 0,
}

fn Lineup.new(across: [u32]) -> Lineup {
  count = across.size / 3
  Lineup {
    across,
    firsts: List.filled_by(count, triangle => u32(3 * triangle)),
    positions: List.filled_by(count, triangle => u32(triangle)),
  }
}

inline fn Lineup.left_count(self) -> Int { @firsts.size - @placed }

inline fn Lineup.place(edit self, first: u32) {
  (from, displaced) = (@positions[first / 3], @firsts[@placed])
  @firsts[from] = displaced
  @positions[displaced / 3] = from
  @firsts[@placed] = first
  @positions[first / 3] = @placed
  @placed += 1
}

// Whether the edge has a triangle across it that has yet to be placed.
inline fn Lineup.is_open(self, edge: u32) -> Bool {
  @across[edge] != absent and @positions[@across[edge] / 3] >= @placed
}

// Returns a bit for each edge of a triangle, from `first` on, that's set if the edge is open.
inline fn Lineup.open_sides(self, first: u32) -> Int {
  Int(@is_open(first)) | (Int(@is_open(next(first))) << 1) | (Int(@is_open(previous(first))) << 2)
}

// How far back in the file a corner's triangle is. It's 0 or less if that hasn't been placed.
inline fn Lineup.distance_to(self, corner: u32) -> Int { Int(@placed) - @positions[corner / 3] }

// Counts the steps around a triangle between two of its corners.
inline fn turns(from: u32, to: u32) -> Int { (3 + Int(to) - from) % 3 }

inline fn turned(from: u32, steps: Int) -> u32 {
  match steps {
    0 => from
    1 => next(from)
    2 => previous(from)
    else => fail Damage.malformed
  }
}

type Model {
  leads: List<Symbols<lead_count>> = List.filled(lead_count * 8, Symbols.new()),
  far_changes: Numbers = Numbers(),
  exits: List<Symbols<4>> = List.filled(lead_count * 8 * 3, Symbols.new()),
  bends: List<Symbols<4>> = List.filled(lead_count * 3 * (max_bends + 1), Symbols.new()),
  entries: List<Symbols<4>> = List.filled(lead_count * 3 * (max_bends + 1) * 3, Symbols.new()),
  lead: Int = next_in_line,  // These are the latest of each that was coded.
  far: u32 = 0,
  exit: Int = 0,
  bend_count: Int = 0,
  entry: Int = 0,
}

inline fn Model.lead_code(self, lineup: Lineup) -> edit Symbols<lead_count> {
  sides = if lineup.placed == 0 { 0 } else { lineup.open_sides(lineup.firsts[lineup.placed - 1]) }
  @leads[@lead * 8 + sides]
}

// The exit is the edge by which a route leaves its start, counted from that one's first corner.
inline fn Model.exit_code(self, open_sides: Int) -> edit Symbols<4> {
  @exits[(@lead * 8 + open_sides) * 3 + @exit]
}

// A bend is the edge by which a route leaves a triangle, counted from the one that it came in by.
// A bend of 0 ends the route.
inline fn Model.bend_code(self) -> edit Symbols<4> { @bends[@route_so_far()] }

// The entry is the triangle's first corner, counted from the edge by which it was reached.
inline fn Model.entry_code(self) -> edit Symbols<4> { @entries[@route_so_far() * 3 + @entry] }

inline fn Model.route_so_far(self) -> Int { (@lead * 3 + @exit) * (max_bends + 1) + @bend_count }

// Returns a corner of a triangle that was picked from those left. A neighbor's distance is noted
// all the same, or a file whose neighbors are all far back would never find a route worth taking.
inline fn Model.picked(edit self, lineup: Lineup, pick: u32) -> u32 {
  // These lookups are all over memory. Half of the triangles are still where they started.
  lineup.across.prefetch(3 * (lineup.placed + pick))
  corner = lineup.firsts[lineup.placed + pick]
  lineup.positions.prefetch(corner / 3)
  for edge in [corner, next(corner), previous(corner)] {
    other = lineup.across[edge]
    if other != absent and lineup.distance_to(other) > 0 { @far = u32(lineup.distance_to(other)) }
  }

  corner
}

// `across` is a surface's, and `firsts` has one corner of each of its triangles.
pub fn encode(across: [u32], firsts: [u32]) -> List<u8> {
  var encoder = Encoder(), model = Model {}, lineup = Lineup(across)
  for first in firsts {
    reached = match cheapest_route(lineup, first, model.far) {
      some(route) => write_route(edit encoder, edit model, lineup, route)
      none => write_pick(edit encoder, edit model, lineup, first)
    }

    entry = turns(reached, first)
    model.entry_code().write(edit encoder, entry)
    model.entry = entry
    lineup.place(first)
  }

  encoder.finish()
}

// `exit` is an edge of a triangle that has been placed. `bends` has two bits for each, with the
// first bend lowest.
data Route { exit: u32, bends: Int }

// Searches outward from a triangle, and returns none if a pick looks cheaper than any route. The
// costs are rough counts of bits, and the decoder doesn't depend on them.
inline fn cheapest_route(lineup: Lineup, first: u32, far: u32) -> Route? {
  var best: Route? = none, best_cost = lineup.left_count().bit_width()
  var queue = [Route { exit: absent, bends: 0 }; 3 << (max_bends + 1)], done = 0, queued = 3
  for side, edge in [first, next(first), previous(first)] { queue[side].exit = lineup.across[edge] }
  while done < queued {
    route = queue[done]
    done += 1
    bend_count = (route.bends.bit_width() + 1) / 2
    if 3 * bend_count + 1 >= best_cost { break }
    if route.exit == absent { continue }
    distance = lineup.distance_to(route.exit)
    if distance > 0 {
      cost = 3 * bend_count + start_cost(u32(distance), far)
      if cost < best_cost { (best, best_cost) = (route, cost) }
    } else if bend_count < max_bends {
      queue[queued] = Route {
        exit: lineup.across[previous(route.exit)],
        bends: 4 * route.bends + 1,
      }

      queue[queued + 1] = Route {
        exit: lineup.across[next(route.exit)],
        bends: 4 * route.bends + 2,
      }

      queued += 2
    }
  }

  best
}

inline fn start_cost(distance: u32, far: u32) -> Int {
  if distance <= max_near {
    distance.bit_width()
  } else {
    5 + difference(distance, far).bit_width()
  }
}

// This and `write_pick` return the corner that `read_triangle` will.
inline fn write_route(
  edit encoder: Encoder,
  edit model: Model,
  lineup: Lineup,
  route: Route,
) -> u32 {
  distance = u32(lineup.distance_to(route.exit))
  write_lead(edit encoder, edit model, lineup, min(Int(distance), far_start))
  if distance > max_near {
    model.far_changes.write(edit encoder, difference(distance, model.far))
    model.far = distance
  }

  start = lineup.firsts[lineup.placed - distance]
  exit = turns(start, route.exit)
  model.exit_code(lineup.open_sides(start)).write(edit encoder, exit)
  model.exit = exit
  var reached = lineup.across[route.exit]
  loop {
    bend = (route.bends >> (2 * model.bend_count)) & 3
    model.bend_code().write(edit encoder, bend)
    if bend == 0 { return reached }
    reached = lineup.across[if bend == 1 { next(reached) } else { previous(reached) }]
    model.bend_count += 1
  }
}

inline fn write_pick(edit encoder: Encoder, edit model: Model, lineup: Lineup, first: u32) -> u32 {
  pick = lineup.positions[first / 3] - lineup.placed
  write_lead(edit encoder, edit model, lineup, if pick == 0 { next_in_line } else { any_left })
  if pick > 0 { encoder.uniform(pick, lineup.left_count()) }
  model.picked(lineup, pick)
}

inline fn write_lead(edit encoder: Encoder, edit model: Model, lineup: Lineup, lead: Int) {
  model.lead_code(lineup).write(edit encoder, lead)
  (model.lead, model.bend_count) = (lead, 0)
}

pub fn decode(stream: [u8], across: [u32]) -> List<u32> {
  var decoder = Decoder(stream), model = Model {}, lineup = Lineup(across)
  while lineup.left_count() > 0 {
    reached = read_triangle(edit decoder, edit model, lineup)
    model.entry = model.entry_code().read(edit decoder)
    lineup.place(turned(reached, model.entry))
  }

  decoder.finish()
  take lineup.firsts
}

// Returns a corner of the next triangle, which is one that hasn't been placed.
inline fn read_triangle(edit decoder: Decoder, edit model: Model, lineup: Lineup) -> u32 {
  lead = model.lead_code(lineup).read(edit decoder)
  (model.lead, model.bend_count) = (lead, 0)
  if lead == next_in_line { return model.picked(lineup, 0) }
  if lead == any_left {
    return model.picked(lineup, decoder.uniform(lineup.left_count()))
  }

  if lead == far_start {
    model.far = add_difference(model.far, model.far_changes.read(edit decoder))
  }

  distance = if lead == far_start { model.far } else { u32(lead) }
  if not (1 <= distance <= lineup.placed) { fail Damage.malformed }

  start = lineup.firsts[lineup.placed - distance]
  model.exit = model.exit_code(lineup.open_sides(start)).read(edit decoder)
  var edge = turned(start, model.exit)
  loop {
    if not lineup.is_open(edge) { fail Damage.malformed }
    bend = model.bend_code().read(edit decoder)
    if bend == 0 { return lineup.across[edge] }
    if model.bend_count == max_bends { fail Damage.malformed }
    edge = turned(lineup.across[edge], bend)
    model.bend_count += 1
  }
}
