// The changes that a sweep tries, in order, as it slides a window back over the file.
import ./input { Change, Span }
import ./lengths
import ./mender { Mender }
import ./proposals
import ./tracer { Notes }

pub type Style =
  | coarse    // The window moves by half its size, and the trace suggests cuts inside it.
  | fine      // The window itself is tried at every offset.
  | bare      // The same, but with no lengths adjusted and no checksums put right.
  | distinct  // Like `bare`, but skips a cut that would give the same file as the one a byte later.

pub fn Style.is_plain(self) -> Bool { self is :bare | :distinct }

// The most that are planned for one cut.
pub const max_changes = 2 * (lengths.max_choices + 1)

// The changes that are planned at one time may lower this many bytes of fields. With the choices
// for each cut, and the work of making them, that's about 200 MB.
const max_patches_at_once = 1_250_000

// What's left of a sweep. The notes were taken when it began.
pub type Sweep {
  notes: read Notes,
  window_size: Size,
  style: Style,
  pub readonly end: Size,
  made: List<Span> = [],
} where end <= notes.marks.size() and window_size > if style is :coarse { 1 } else { 0 }

pub fn Sweep.new(notes: Notes, file_size: Size, window_size: Size, style: Style) -> Sweep {
  require file_size == notes.marks.size(), window_size > if style is :coarse { 1 } else { 0 }
  claim result.end == file_size and result.first_size() == file_size
  claim if style.is_plain() and window_size == 1 { result.tries_each_byte(file_size) }

  Sweep { notes, window_size, style, end: file_size }
}

// How long the file was when the sweep began.
pub spec fn Sweep.first_size(self) -> Int { @notes.marks.size() }

// Whether the sweep is of plain deletions, one for each byte of a file, from the last to the first.
pub spec fn Sweep.tries_each_byte(self, file_size: Int) -> Bool {
  @style.is_plain() and @window_size == 1 and @end == file_size
}

// What `cuts_in` and `changes_for` return. What the trace suggests is only a guess, so it isn't
// spelled out.
pub spec fn Sweep.planned_cuts(self, index: Int) -> [Span] {
  opaque

  if not (0 <= index < @window_count()) { return [] }
  end = max(@end - index * @stride(), 0)
  @guessed_cuts(index) else [Span { start: max(end - @window_size, 0), end }]
}

pub spec fn Sweep.planned_changes(self, cut: Span, bytes: [u8], mender: read Mender?) -> [Change] {
  opaque

  if bytes.size > input.max_size { return [] }
  @adjusted_changes(cut, bytes, mender) else [input.bare(cut)]
}

fn Sweep.stride(self) -> Size {
  if @style is :coarse { @window_size / 2 } else { 1 }
}

// Returns how many windows are left if no more cuts are made. The last begins the file.
pub fn Sweep.window_count(self) -> Size {
  claim result <= @end and if @tries_each_byte(@end) { result == @end }
  claim every index in 0..result { index * @stride() < @end }

  if @end == 0 { 0 } else { 1 + max(@end - @window_size, 0).ceil_div(@stride()) }
}

// How many cuts' changes there's room for at one time.
pub fn Sweep.room_in_cuts(self, mender: read Mender?) -> Size {
  lowered = @notes.views.sum(view => Int(view.max_patches))
  patches = if @style.is_plain() {
    0
  } else {
    changes_per_choice(mender) * lowered + (mender?.max_patches else 0)
  }

  max_patches_at_once / max(patches, 1)
}

// Each choice of lengths to lower may be planned twice: as it is, and with checksums put right.
fn changes_per_choice(mender: read Mender?) -> Size {
  if mender is none { 1 } else { 2 }
}

pub fn Sweep.room_in_windows(self, mender: read Mender?) -> Size {
  @room_in_cuts(mender) / if @style is :coarse { proposals.max_cuts } else { 1 }
}

pub fn Sweep.window(self, index: Size) -> Span {
  proved require index < @window_count()

  end = @end - index * @stride()
  Span { start: max(end - @window_size, 0), end }
}

pub fn Sweep.cuts_in(self, index: Size) -> List<Span> {
  proved require index < @window_count()
  claim never panics
  claim result.size <= proposals.max_cuts
  claim result == @planned_cuts(index) and every cut in result { cut.is_cut_of(@end) }

  @guessed_cuts(index) else [@window(index)]
}

fn Sweep.guessed_cuts(self, index: Size) -> List<Span>? {
  proved require index < @window_count()
  claim if result is some(cuts) {
    cuts.size <= proposals.max_cuts and every cut in cuts { cut.is_cut_of(@end) }
  }

  if @style is :coarse { proposals.for_window(@notes, @window(index)) } else { none }
}

// Returns a cut with each likely choice of its lengths and their copies adjusted, and then with
// none. If one of those spoils any checksums, then the next is the same with them put right.
pub fn Sweep.changes_for(self, cut: Span, bytes: [u8], mender: read Mender?) -> List<Change> {
  require bytes.size <= input.max_size
  claim never panics
  claim result == @planned_changes(cut, bytes, mender) and result.size <= max_changes
  claim if cut.is_cut_of(bytes.size) {
    every change in result { change.is_for(bytes.size) }
  }

  @adjusted_changes(cut, bytes, mender) else [Change(cut)]
}

fn Sweep.adjusted_changes(self, cut: Span, bytes: [u8], mender: read Mender?) -> List<Change>? {
  require bytes.size <= input.max_size
  claim if result is some(changes) and cut.is_cut_of(bytes.size) {
    every change in changes { change.is_for(bytes.size) }
  }

  claim (result?.size else 0) <= max_changes
  claim (result is none) == (@style is :bare or (@style is :distinct and not is_repeat(cut, bytes)))
  claim if @style is :distinct and is_repeat(cut, bytes) { result == [] }

  if @style is :distinct and is_repeat(cut, bytes) { return [] }
  if @style.is_plain() { return none }
  var choices = lengths.likely_choices(@notes.views, cut, @made, changes_per_choice(mender))
  var changes = List<Change>()
  choices.push([])
  for choice in choices {
    var patches = lengths.patches_for(choice, bytes)
    if mender is some(known) { patches.append(known.copies_of(cut, patches, bytes)) }
    mended = mender?.mended(cut, patches, bytes)
    changes.push(Change(cut, patches))
    if take mended is some(change) { changes.push(change) }
  }

  changes
}

fn is_repeat(cut: Span, bytes: [u8]) -> Bool {
  cut.end < bytes.size and bytes[cut.start] == bytes[cut.end]
}

// Goes on from just before a cut that has been made.
pub fn Sweep.pass(edit self, cut: Span) {
  proved require cut.start <= @first_size()

  @made.push(cut)
  @end = cut.start
}
