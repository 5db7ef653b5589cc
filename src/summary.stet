// What the info command prints.
import ./archive
import ./normals
import ./records { record_size }

pub fn describe(packed: [u8]) -> Text {
  layout = archive.layout_of(packed)
    else return "{packed.size.with_commas()} bytes, stored as it was: it didn't shrink as triangles\n"

  count = layout.blocks.sum(block => block.triangle_count)
  original_size = layout.header.size + count * record_size + layout.tail.size
  ratio = F64(original_size) / F64(packed.size)
  var text = "{count.with_noun("triangle", "triangles")}, "
  text.add("{original_size.with_commas()} bytes packed into {packed.size.with_commas()} ")
  text.add("({ratio.to_fixed(1)} to 1)\n\nbits per triangle\n")

  runs = layout.blocks.flat_map(block => copy block.runs)
  sizes = [
    ("shared corners", layout.blocks.sum(block => block.topology.size)),
    ("positions", layout.blocks.sum(block => block.geometry.size)),
    ("order", layout.blocks.sum(block => block.order.size)),
    ("normals", runs.sum(run => run.normals.size)),
    ("tags", runs.sum(run => run.tags.size)),
  ]

  for (name, size) in sizes {
    text.add("{(F64(8 * size) / F64(count)).to_fixed(2).pad_start(11)}  {name}\n")
  }

  var users = Map<Text, Int>()
  for run in runs {
    users.get_or_insert(normals.recipe_of(run.normals).description(), 0) += run.triangle_count
  }

  text.add("\nnormals by recipe\n")
  for recipe, user_count in users {
    text.add("{user_count.with_commas().pad_start(11)}  {recipe}\n")
  }

  text
}
