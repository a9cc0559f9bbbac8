// A file as the machine sees it.

// The machine's positions have 32 bits.
pub const max_size = 0xffff_ffff

// The bytes from start up to, but not including, end.
pub data Span { start: Size, end: Size } where start <= end

pub fn Span.size(self) -> Size { @end - @start }

pub fn Span.overlaps(self, other: Span) -> Bool { max(@start, other.start) < min(@end, other.end) }

pub fn Span.joined_with(self, other: Span) -> Span {
  Span { start: min(@start, other.start), end: max(@end, other.end) }
}

// A new value for one byte of a file.
pub data Patch { at: Size, byte: u8 }

// Bytes to take out of a file, and patches to those that stay. The patches are in order, and are
// placed as they are once the cut has been made.
pub type Change { pub readonly cut: Span, pub readonly patches: List<Patch> }

// Takes patches as they're placed before the cut. Of two for the same byte, the later one counts.
pub fn Change.new(cut: Span, take patches: List<Patch> = []) -> Change {
  var placed = patches
  placed.retain(patch => not (cut.start <= patch.at < cut.end))
  for edit patch in placed {
    if patch.at >= cut.end { patch.at -= cut.size() }
  }

  placed.reverse()
  placed.sort_by_int(patch => patch.at)
  placed.dedup_by(patch => patch.at)
  Change { cut, patches: placed }
}

// Returns how many bytes at the start of the file are left as they were.
pub fn Change.unchanged(self) -> Size { min(@cut.start, @patches.first()?.at else @cut.start) }

// Returns how far the change moves these bytes, or none if it cuts or patches any of them.
pub fn Change.shift_of(self, span: Span) -> Int? {
  shift = if span.start >= @cut.end {
    -@cut.size()
  } else if span.end <= @cut.start {
    0
  } else {
    return none
  }

  next = @patches.get(@patches.partition_point(patch => patch.at < span.start + shift))
  if next is some(patch) and patch.at < span.end + shift { none } else { shift }
}

pub fn Change.apply(self, edit bytes: List<u8>) {
  require @cut.end <= bytes.size
  claim bytes.size == (old bytes).size - @cut.size()

  close_gap(edit bytes[@cut.start..], @cut.size())
  bytes.truncate(bytes.size - @cut.size())
  for patch in @patches { bytes[patch.at] = patch.byte }
}

// Moves the bytes that come after a gap to its start. If it's wide, all cores can do that at once.
fn close_gap(edit bytes: [u8], gap: Size, piece_size: Size = 1 << 19) {
  require gap <= bytes.size, piece_size > 0

  if gap < 4 * piece_size {
    bytes.copy_items(gap, 0, bytes.size - gap)
    return
  }

  for from in gap..bytes.size by gap {
    size = min(gap, bytes.size - from)
    copy_in_pieces(bytes[from..from + size], edit bytes[from - gap..from][..size], piece_size)
  }
}

fn copy_in_pieces(from: [u8], edit to: [u8], piece_size: Size) {
  require from.size == to.size, piece_size > 0

  to.parallel_chunks(piece_size, (at, edit piece) => piece.copy_from(from[at..at + piece.size]))
}

// A file with a change, which is tried without copying or editing anything. Positions up to the cut
// are indexes in `head`, and the rest are indexes in `tail`, which is as long as the whole input.
pub type Input { head: [u8], tail: [u8], patches: [Patch] } where head.size <= tail.size <= max_size

pub fn Input.whole(bytes: [u8]) -> Input {
  require bytes.size <= max_size

  Input { head: bytes, tail: bytes, patches: no_patches }
}

const no_patches: List<Patch> = []

pub fn Input.changed(bytes: [u8], change: Change) -> Input {
  require change.cut.end <= bytes.size <= max_size

  Input {
    head: bytes[..change.cut.start],
    tail: bytes[change.cut.size()..],
    patches: change.patches,
  }
}

pub fn Input.size(self) -> Size { @tail.size }

// Returns the patches that are at this position or after it.
fn Input.patches_from(self, at: Size) -> [Patch] {
  @patches[@patches.partition_point(patch => patch.at < at)..]
}

pub fn Input.byte(self, at: Size) -> u8 {
  require at < @size()

  if not @patches.is_empty() and @patches_from(at).first() is some(patch) and patch.at == at {
    return patch.byte
  }

  if at < @head.size { @head[at] } else { @tail[at] }
}

// Fills `to` with the bytes that begin at `at`.
pub fn Input.copy_to(self, at: Size, edit to: [u8]) {
  require at + to.size <= @size()

  end = at + to.size
  seam = @head.size.clamp(at, end)
  if at < seam { to[..seam - at].copy_from(@head[at..seam]) }
  to[seam - at..].copy_from(@tail[seam..end])
  for patch in @patches_from(at) {
    if not (at <= patch.at < end) { break }
    to[patch.at - at] = patch.byte
  }
}

// A part of an input that has no patch or cut in it. Its positions are those from `start` to the
// end of `bytes`, and are indexes in `bytes`.
pub data Stretch { start: Size, bytes: [u8] }

// Returns the stretch that begins at or before this position, and goes on as far as it can.
pub fn Input.stretch_at(self, at: Size) -> Stretch {
  var start = if at < @head.size { 0 } else { @head.size }
  bytes = if at < @head.size { @head } else { @tail }
  before = @patches.partition_point(patch => patch.at < at)
  if before > 0 { start = max(start, @patches[before - 1].at + 1) }
  Stretch { start, bytes: bytes.first_items(@patches.get(before)?.at else bytes.size) }
}
