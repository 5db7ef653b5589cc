import system { Disk, FakeDisk }

// An access list that lets user 77 read and write, as far as the mask allows.
fn list_with(mask: Int, others: Int) -> List<u8> {
  var list = List<u8>()
  list.put_le32(2)
  for (tag, rights) in [(1, 6), (2, 6), (4, 4), (0x10, mask), (0x20, others)] {
    list.put_le16(u16(tag))
    list.put_le16(u16(rights))
    list.put_le32(if tag == 2 { 77 } else { u32.max_value() })
  }

  list
}

// Setting a list also sets the mode.
test "an access list is only set with its group and others shut out"
    with Fs, Disk, FileInfo, FileControl = FakeDisk.new() {
  (replaced, draft) = (io.create_new("old", none), io.create_new("draft", none))
  file_details.set_metadata(replaced, mode: 0o664)

  // The fake disk has no access lists.
  FileInfo.read_attributes.answer_next(:ok([copy access_lists.attribute.bytes]))
  FileInfo.get_attribute.answer_next(:ok(list_with(6, 4)))
  FileControl.set_attribute.answer_next(:done)
  inherit(draft.handle, :named("old"), Privacy { withheld: 0o037 })
  expect FileControl.set_attribute.calls.map(call => copy call.args.data) == [list_with(0, 0)]
  expect file_details.metadata_of(draft).mode == 0o640
}

test "a refusal to set a mode is only overlooked on a disk that ignores modes"
    with Fs, Disk, FileInfo, FileControl = FakeDisk.new() {
  ignores_modes = each(true, false)
  if ignores_modes { Fs.fixed_mode = 0o755 }
  io.save("old", "")
  io.save_private("draft", "")
  draft = io.open_to_write("draft")
  FileControl.chmod_in.answer_next(:failed(:denied))
  is_overlooked = {
    inherit(draft.handle, :named("old"), Privacy { withheld: 0o033 })
    true
  } catch _ {
    false
  }

  expect is_overlooked == ignores_modes
}
