import system { FakeDisk }
import unix { FileControl, FileInfo }

test "a file whose mode can't be narrowed may only be too executable"
    with Fs, Disk, FileInfo, FileControl = FakeDisk.new() {
  Fs.fixed_mode = 0o755
  io.save("old", "")
  for _ in 0..2 { FileControl.chmod_in.answer_next(:failed(:denied)) }
  expect narrow(io.open_to_write("old"), 0o033) succeeds
  expect narrow(io.open_to_write("old"), 0o037) fails io.Error { reason: :denied, .. }
}
