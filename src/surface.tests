fn seeded(triangle_count: Size) -> Growing {
  var growing = Growing(triangle_count)
  corners = [growing.add_vertex(), growing.add_vertex(), growing.add_vertex()]
  growing.seed(corners)
  growing
}

fn Growing.gate_now(edit self) -> u32 { @next_gate() else panic("the border is settled") }

test "a tetrahedron closes up, by one new vertex and two neighbors" {
  var growing = seeded(4)
  apex = growing.add_vertex()
  growing.attach(0, apex)
  for _ in 0..2 {
    gate = growing.gate_now()
    growing.attach(gate, growing.right(gate))
  }

  expect growing.is_complete() and growing.next_gate() is none
  surface = growing.finish()
  expect surface.vertices == [0, 1, 2, 1, 0, 3, 1, 3, 2, 2, 3, 0]
  expect surface.across == [3, 8, 11, 0, 10, 6, 5, 9, 1, 7, 4, 2]
}

test "each edge of a lone triangle is offered once" {
  var growing = seeded(2)
  for edge in 0..3 {
    expect growing.next_gate() == u32(edge)
    growing.pass(u32(edge))
  }

  expect growing.next_gate() is none
}

test "a tip that touches the border further on splits it in two" {
  // This is a fan around vertex 1, whose border is 0, 3, 4, 5, 1, 2.
  var growing = seeded(5)
  for _ in 0..3 {
    gate = growing.gate_now()
    tip = growing.add_vertex()
    growing.attach(gate, tip)
  }

  growing.attach(growing.gate_now(), 3)
  (to_tip, from_tip) = (u32(13), u32(14))
  expect growing.left(to_tip) == 4 and growing.right(to_tip) == 4
  expect growing.left(from_tip) == 0 and growing.right(from_tip) == 2
}
