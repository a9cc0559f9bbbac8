// The changes that a sweep tries, in order, as it slides a window back over the file.
import ./input { Change, Span }
import ./lengths
import ./proposals
import ./tracer { Notes }

pub type Style =
  | coarse  // The window moves by half its size, and the trace suggests cuts inside it.
  | fine    // The window itself is tried at every offset.
  | bare    // The same, but with no lengths adjusted.

// What's left of a sweep. The notes were taken when it began.
pub type Sweep {
  notes: read Notes,
  window_size: Size,
  style: Style,
  end: Size,
  made: List<Span> = [],
}

pub fn Sweep.new(notes: Notes, window_size: Size, style: Style) -> Sweep {
  require window_size > if style is :coarse { 1 } else { 0 }

  Sweep { notes, window_size, style, end: notes.marks.size() }
}

fn Sweep.stride(self) -> Size {
  if @style is :coarse { @window_size / 2 } else { 1 }
}

// Returns how many windows are left if no more cuts are made. The last begins the file.
pub fn Sweep.window_count(self) -> Size {
  if @end == 0 { 0 } else { 1 + max(@end - @window_size, 0).ceil_div(@stride()) }
}

pub fn Sweep.window(self, index: Size) -> Span {
  end = @end - index * @stride()
  Span { start: max(end - @window_size, 0), end }
}

pub fn Sweep.cuts_in(self, index: Size) -> List<Span> {
  window = @window(index)
  if @style is :coarse { proposals.for_window(@notes, window) } else { [window] }
}

// Adds a cut with all of its lengths adjusted, then all but the innermost, which may be what causes
// the crash, and then none.
pub fn Sweep.add_changes(self, cut: Span, bytes: [u8], edit changes: List<Change>) {
  if @style is not :bare {
    adjustments = @notes.lengths.adjustments(cut, @made)
    for left_out in 0..min(adjustments.size, 2) {
      changes.push(Change(cut, lengths.patches_for(adjustments[left_out..], bytes)))
    }
  }

  changes.push(Change(cut))
}

// Goes on from just before a cut that has been made.
pub fn Sweep.pass(edit self, cut: Span) {
  @made.push(cut)
  @end = cut.start
}
