import system { FakeDisk }
import unix { FileControl, FileInfo }

fn open_both() -> (io.Folder, io.Folder) {
  (io.Folder.open_or_create("lab"), io.Folder.open_or_create("store"))
}

test "a reservation only keeps out one that clashes with it, and ends with its folders"
    with Fs, Disk, FileInfo, FileControl = FakeDisk.new() {
  {
    (lab, store) = open_both()
    expect reserve(lab, "é.stl", store, "é.stl.trp")

    (other_lab, other_store) = open_both()
    shelf = io.Folder.open_or_create("shelf")
    expect reserve(other_lab, "é.stl", other_store, "é.stl.trp")
    expect reserve(other_store, "b", other_lab, "b")
    expect not reserve(other_store, each("é.stl.trp", "E\u{301}.STL.trp"), shelf, "c")
    expect not reserve(shelf, "d", other_lab, each("é.stl", "É.stl"))
  }

  (lab, store) = open_both()
  expect reserve(store, "é.stl.trp", lab, "é.stl.trp")
}

test "there's none on a disk without locks" with Fs, Disk, FileInfo, FileControl = FakeDisk.new() {
  (lab, store) = open_both()
  Disk.lock.answer_next(:failed(:unsupported))
  expect reserve(lab, "a", store, "a") fails io.Error { reason: :unsupported, .. }
}
