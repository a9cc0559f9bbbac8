// Reads a large file on all cores, which takes little more than half as long.
import cores
import io

// A piece fits in a core's cache.
const piece_size = 256 << 10
const pieces_at_once = 16

// Like `io.read`, which is left to deal with all but a large, regular file that holds still.
pub fn read(path: Path, max_bytes: Size, min_bytes: Size = 16 << 20) -> List<u8> {
  claim if succeeds { result.size <= max_bytes }

  whole = read_if_large(path, min_bytes, max_bytes) catch _ { none }
  whole else io.read(path, max_bytes)
}

fn read_if_large(path: Path, min_bytes: Size, max_bytes: Size) -> List<u8>? {
  stat = try io.stat(path)
  if stat.kind is not :file or not (min_bytes <= stat.size <= max_bytes) { return none }
  file = io.open(path)
  file.fail_if_changed(() => {
    if file.size() != stat.size { return none }
    var bytes = List.filled(stat.size, u8(0))
    for start in 0..stat.size by piece_size * pieces_at_once {
      edit part = bytes[start..].first_items(piece_size * pieces_at_once)
      places = List.filled_by(part.size.ceil_div(piece_size), index => start + index * piece_size)
      pieces = cores.map(places, at => {
        file.read_exact(at, min(piece_size, stat.size - at)) else fail file.error(:changed)
      })

      part.parallel_chunks(piece_size, (at, edit chunk) => chunk.copy_from(pieces[at / piece_size]))
    }

    bytes
  })
}
