// A file as the machine sees it.

// The machine's positions have 32 bits.
pub const max_size = 0xffff_ffff

// The bytes from start up to, but not including, end.
pub data Span { start: Size, end: Size } where start <= end

pub fn Span.size(self) -> Size { @end - @start }

// Whether a file of this size has these bytes, and there's at least one.
pub spec fn Span.is_cut_of(self, file_size: Int) -> Bool { @start < @end <= file_size }

pub fn Span.overlaps(self, other: Span) -> Bool { max(@start, other.start) < min(@end, other.end) }

// Returns where a position is once this has been cut. One in the cut goes to where that was.
pub fn Span.moved(self, at: Size) -> Size {
  if at < @end { min(at, @start) } else { at - @size() }
}

pub fn Span.joined_with(self, other: Span) -> Span {
  Span { start: min(@start, other.start), end: max(@end, other.end) }
}

// A new value for one byte of a file.
pub data Patch { at: Size, byte: u8 }

// What these patches put in place of a byte. Of two for the same place, the later one counts.
pub spec fn patched_byte(patches: [Patch], at: Int, original: u8) -> u8 {
  claim if (every patch in patches { patch.at != at }) { result == original }
  claim every i in 0..patches.size {
    if patches[i].at == at and (every j in i + 1..patches.size { patches[j].at != at }) {
      result == patches[i].byte
    }
  }

  last = patches.last() else return original
  if last.at == at { last.byte } else { patched_byte(patches[..patches.size - 1], at, original) }
}

pub spec fn patched(bytes: [u8], patches: [Patch]) -> [u8] {
  claim result.size == bytes.size
  claim every at in 0..bytes.size { result[at] == patched_byte(patches, at, bytes[at]) }

  range_list(0, bytes.size).map(at => patched_byte(patches, at, bytes[at]))
}

proof fn later_patches_miss(patches: [Patch], count: Int, at: Int, original: u8) {
  require 0 <= count <= patches.size, every i in count..patches.size { patches[i].at != at }
  claim patched_byte(patches, at, original) == patched_byte(patches[..count], at, original)
}

spec fn are_in_order(patches: [Patch]) -> Bool {
  every j in 0..patches.size {
    every i in 0..j { patches[i].at < patches[j].at }
  }
}

// Bytes to take out of a file, and patches to those that stay, which are placed as they are once
// the cut has been made.
pub type Change { pub readonly cut: Span, pub readonly patches: List<Patch> }
  claim are_in_order(@patches)

// Whether a file of this size has the bytes that the change cuts and patches.
pub spec fn Change.fits(self, file_size: Int) -> Bool {
  @cut.end <= file_size and every patch in @patches { patch.at < file_size - @cut.size() }
}

// The same, for a change that has to cut at least one byte.
pub spec fn Change.is_for(self, file_size: Int) -> Bool {
  @cut.is_cut_of(file_size) and @fits(file_size)
}

// The file that a change makes of these bytes.
pub spec fn changed(bytes: [u8], change: Change) -> [u8] {
  if change.cut.end > bytes.size { return bytes }
  patched(bytes[..change.cut.start] + bytes[change.cut.end..], change.patches)
}

// The cut of a change that only patches. It's empty, and is at the file's end so that `unchanged`
// reaches the first patch, which lets a trial start from the latest snapshot that it can.
pub fn no_cut(file_size: Size) -> Span { Span { start: file_size, end: file_size } }

pub spec fn bare(cut: Span) -> Change { Change { cut, patches: [] } }

// Takes patches as they're placed before the cut.
pub fn Change.new(cut: Span, take patches: List<Patch> = []) -> Change {
  claim result.cut == cut
  claim if (old patches).is_empty() { result == bare(cut) }

  // It keeps just the patches that miss the cut, on the same bytes. If two are for the same byte,
  // the later one counts, though that's only tested.
  claim every placed in result.patches {
    any patch in old patches { is_moved(patch, cut, placed) }
  }

  claim every patch in old patches {
    cut.start <= patch.at < cut.end
      or any placed in result.patches { placed.at == moved(patch.at, cut) }
  }

  var placed = patches
  placed.retain(patch => not (cut.start <= patch.at < cut.end))
  for edit patch in placed {
    if patch.at >= cut.end { patch.at -= cut.size() }
  }

  Change { cut, patches: last_of_each(placed) }
}

spec fn moved(at: Int, cut: Span) -> Int {
  if at < cut.start { at } else { at - (cut.end - cut.start) }
}

spec fn is_moved(patch: Patch, cut: Span, placed: Patch) -> Bool {
  not (cut.start <= patch.at < cut.end)
    and placed.at == moved(patch.at, cut)
    and placed.byte == patch.byte
}

fn last_of_each(take patches: List<Patch>) -> List<Patch> {
  claim are_in_order(result)
  claim every kept in result { (old patches).has(kept) }
  claim every patch in old patches {
    any kept in result { kept.at == patch.at }
  }

  patches.reverse()
  patches.sort_by_int(patch => patch.at)
  proof each_place_is_kept(patches)
  patches.dedup_by(patch => patch.at)
  patches
}

proof fn each_place_is_kept(patches: [Patch]) {
  spec kept = patches.deduped_by(patch => patch.at)
  claim every patch in patches {
    any one in kept { one.at == patch.at }
  }

  claim patches.is_empty() or kept[kept.size - 1].at == patches[patches.size - 1].at

  if not patches.is_empty() { each_place_is_kept(patches[..patches.size - 1]) }
}

// Returns how many bytes at the start of the file are left as they were.
pub fn Change.unchanged(self) -> Size {
  claim result <= @cut.start and every patch in @patches { result <= patch.at }

  min(@cut.start, @patches.first()?.at else @cut.start)
}

pub proof fn start_is_unchanged(bytes: [u8], change: Change) {
  require change.cut.end <= bytes.size
  claim changed(bytes, change)[..change.unchanged()] == bytes[..change.unchanged()]
}

// Returns how far the change moves these bytes, or none if it cuts or patches any of them.
pub fn Change.shift_of(self, span: Span) -> Int? {
  claim if result is some(shift) {
    shift == (if span.start >= @cut.end { -@cut.size() } else { 0 })
      and (span.start >= @cut.end or span.end <= @cut.start)
      and every patch in @patches { not (span.start + shift <= patch.at < span.end + shift) }
  }

  shift = if span.start >= @cut.end {
    -@cut.size()
  } else if span.end <= @cut.start {
    0
  } else {
    return none
  }

  next = @patches.get(@patches.partition_point(patch => patch.at < span.start + shift))
  if next is some(patch) and patch.at < span.end + shift { none } else { shift }
}

pub fn Change.apply(self, edit bytes: List<u8>) {
  require @cut.end <= bytes.size
  proved require @fits(bytes.size)
  claim never panics
  claim bytes.size == (old bytes).size - @cut.size()
  claim bytes == changed(old bytes, self)
  claim bytes[..@unchanged()] == (old bytes)[..@unchanged()]

  close_gap(edit bytes[@cut.start..], @cut.size())
  bytes.truncate(bytes.size - @cut.size())
  for patch in @patches { bytes[patch.at] = patch.byte }
}

// Moves the bytes that come after a gap to its start. If it's wide, all cores can do that at once.
fn close_gap(edit bytes: [u8], gap: Size, piece_size: Size = 1 << 19) {
  require gap <= bytes.size, piece_size > 0
  claim bytes[..bytes.size - gap] == (old bytes)[gap..]

  if gap < 4 * piece_size {
    bytes.copy_items(gap, 0, bytes.size - gap)
    return
  }

  for from in gap..bytes.size by gap {
    size = min(gap, bytes.size - from)
    copy_in_pieces(bytes[from..from + size], edit bytes[from - gap..from][..size], piece_size)
  }
}

fn copy_in_pieces(from: [u8], edit to: [u8], piece_size: Size) {
  require from.size == to.size, piece_size > 0
  claim to == from

  to.parallel_chunks(piece_size, (at, edit piece) => piece.copy_from(from[at..at + piece.size]))
}

// A file with a change, which is tried without copying or editing anything. Positions up to the cut
// are indexes in `head`, and the rest are indexes in `tail`, which is as long as the whole input.
pub type Input { head: [u8], tail: [u8], patches: [Patch] } where head.size <= tail.size <= max_size
  claim are_in_order(@patches)

// The file that the reader sees.
pub spec fn Input.contents(self) -> [u8] {
  opaque

  claim result.size == @tail.size

  patched(@head + @tail[@head.size..], @patches)
}

pub fn Input.whole(bytes: [u8]) -> Input {
  require bytes.size <= max_size
  claim result.contents() == bytes

  Input { head: bytes, tail: bytes, patches: no_patches }
}

const no_patches: List<Patch> = []

pub fn Input.changed(bytes: [u8], change: Change) -> Input {
  require change.cut.end <= bytes.size <= max_size
  claim result.contents() == changed(bytes, change)

  Input {
    head: bytes[..change.cut.start],
    tail: bytes[change.cut.size()..],
    patches: change.patches,
  }
}

pub fn Input.size(self) -> Size {
  claim result == @contents().size

  @tail.size
}

// Returns the patches that are at this position or after it.
fn Input.patches_from(self, at: Size) -> [Patch] {
  @patches[@patches.partition_point(patch => patch.at < at)..]
}

pub fn Input.byte(self, at: Size) -> u8 {
  require at < @size()
  claim result == @contents()[at]

  if not @patches.is_empty() and @patches_from(at).first() is some(patch) and patch.at == at {
    return patch.byte
  }

  if at < @head.size { @head[at] } else { @tail[at] }
}

// Fills `to` with the bytes that begin at `at`.
pub fn Input.copy_to(self, at: Size, edit to: [u8]) {
  require at + to.size <= @size()
  claim to == @contents()[at..at + to.size]

  end = at + to.size
  seam = @head.size.clamp(at, end)
  if at < seam { to[..seam - at].copy_from(@head[at..seam]) }
  to[seam - at..].copy_from(@tail[seam..end])
  spec plain = @head + @tail[@head.size..]
  ahead = @patches_from(at)
  spec passed = @patches.size - ahead.size
  for done, patch in ahead {
    invariant every i in 0..to.size {
      to[i] == patched_byte(@patches[..passed + done], at + i, plain[at + i])
    }

    if not (at <= patch.at < end) {
      prove every i in 0..to.size { to[i] == patched_byte(@patches, at + i, plain[at + i]) } by {
        later_patches_miss(@patches, passed + done, at + i, plain[at + i])
      }

      break
    }

    to[patch.at - at] = patch.byte
  }
}

// A part of an input that has no patch or cut in it. Its positions are those from `start` to the
// end of `bytes`, and are indexes in `bytes`.
pub data Stretch { start: Size, bytes: [u8] }

// Returns the stretch that begins at or before this position, and goes on as far as it can.
pub fn Input.stretch_at(self, at: Size) -> Stretch {
  claim result.start <= at and result.bytes.size <= @contents().size
  claim every i in result.start..result.bytes.size { result.bytes[i] == @contents()[i] }

  var start = if at < @head.size { 0 } else { @head.size }
  bytes = if at < @head.size { @head } else { @tail }
  before = @patches.partition_point(patch => patch.at < at)
  if before > 0 { start = max(start, @patches[before - 1].at + 1) }
  Stretch { start, bytes: bytes.first_items(@patches.get(before)?.at else bytes.size) }
}
