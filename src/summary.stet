// What the info command prints.
import ./archive
import ./layout { Layout }
import ./normals
import ./records { header_size, record_size }
import ./v2/scans { Scan }
import ./v2/shapes { Strips }

// The bytes that each kind of stream takes, and how many triangles each recipe is used for.
type Tally {
  count: Int = 0,
  tail: Int,
  shared_corners: Int = 0,
  positions: Int = 0,
  order: Int = 0,
  normals: Int = 0,
  tags: Int = 0,
  users: Map<Text, Int> = Map(),
}

pub fn describe(packed: [u8]) -> Text {
  match archive.parts_of(packed) {
    :stored =>
      "{packed.size.with_commas()} bytes, stored as it was: it didn't shrink as triangles\n"
    :triangles(layout) => tally_layout(layout).text(packed.size)
    :scan(scan) => tally_scan(scan).text(packed.size)
  }
}

fn tally_layout(layout: Layout) -> Tally {
  var tally = Tally { tail: layout.tail.size }
  for block in layout.blocks {
    tally.shared_corners += block.topology.size
    tally.positions += block.geometry.size
    tally.order += block.order.size
    for run in block.runs { tally.add_run(run.triangle_count, run.normals, run.tags) }
  }

  tally
}

fn tally_scan(scan: Scan) -> Tally {
  var tally = Tally { tail: scan.tail.size }
  for cell in scan.cells {
    tally.order += cell.shuffle.size
    for strips in cell.runs { tally.add_strips(strips) }
  }

  for block in scan.blocks {
    for run in block.runs {
      match run.corners {
        :strips(strips) => tally.add_strips(strips)
        :choices(_, stream) => tally.order += stream.size
      }

      tally.add_run(run.triangle_count, run.normals, run.tags)
    }
  }

  tally
}

fn Tally.add_strips(edit self, strips: Strips) {
  @shared_corners += strips.patterns.size
  @positions += strips.positions.size
}

fn Tally.add_run(edit self, count: Int, normal_stream: [u8], tag_stream: [u8]) {
  @count += count
  @normals += normal_stream.size
  @tags += tag_stream.size
  @users.get_or_insert(normals.recipe_of(normal_stream).description(), 0) += count
}

fn Tally.text(self, packed_size: Int) -> Text {
  original_size = header_size + @count * record_size + @tail
  ratio = F64(original_size) / F64(packed_size)
  var text = "{@count.with_noun("triangle", "triangles")}, "
  text.add("{original_size.with_commas()} bytes packed into {packed_size.with_commas()} ")
  text.add("({ratio.to_fixed(1)} to 1)\n\nbits per triangle\n")

  sizes = [
    ("shared corners", @shared_corners),
    ("positions", @positions),
    ("order", @order),
    ("normals", @normals),
    ("tags", @tags),
  ]

  for (name, size) in sizes {
    text.add("{(F64(8 * size) / F64(@count)).to_fixed(2).pad_start(11)}  {name}\n")
  }

  text.add("\nnormals by recipe\n")
  for recipe, user_count in @users {
    text.add("{user_count.with_commas().pad_start(11)}  {recipe}\n")
  }

  text
}
