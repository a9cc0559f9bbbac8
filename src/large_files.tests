import system { FakeDisk }

with Fs, Disk, FileInfo, FileControl = FakeDisk.new()

test "a file is read the same in pieces as whole" {
  size = each(0, 5, piece_size, piece_size * pieces_at_once + 3)
  bytes = List.filled_by(251, at => u8(at)).repeat(size / 251 + 1)[..size].list()
  Fs.files["file"] = bytes
  expect read_if_large("file", 0, size) == bytes and read("file", size) == bytes
}

test "failures are those of a plain read" {
  Fs.files["file"] = [1, 2, 3]
  expect read("file", 2, min_bytes: 0) fails io.Error { reason: :too_large, .. }
  expect read("other", 2, min_bytes: 0) fails io.Error { reason: :missing, .. }
}
