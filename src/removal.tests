fn shown(reason: Kept) -> Text { "{reason}" }

test shown {
  :not_held(:packed_file)    => "its packed file doesn't restore it now, so it wasn't removed"
  :not_held(:plain_copy)     => "its copy doesn't have its bytes now, so it wasn't removed"
  :not_durable(:packed_file) => "its packed file's disk can't sync a folder, so it wasn't removed"
  :not_durable(:plain_copy)  => "its copy's disk can't sync a folder, so it wasn't removed"
}
