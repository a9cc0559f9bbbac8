// Picks the cuts in a window that follow the file's structure, as a trace shows it. A cut that's
// made blindly usually leaves the reader in the middle of a record.
import ./input { Span }
import ./lengths { Length, Lengths }
import ./tracer { Notes }

// How many sites' records to try in one window.
const max_record_cuts = 3

pub const max_cuts = max_record_cuts + 2 * lengths.max_views + 2

// Returns the cuts to try, likeliest first. None goes past the window's end, and the last is the
// window itself. Those of under a quarter of its size are left for a smaller window.
pub fn for_window(notes: Notes, window: Span) -> List<Span> {
  require window.start < window.end <= notes.marks.size()
  claim result.size <= max_cuts and every cut in result { cut.is_cut_of(window.end) }

  min_size = (window.size() + 3) / 4
  var cuts = List<Span>()
  for cut in whole_records(notes, window, min_size) { cuts.push_unique(cut) }
  var guesses: List<Span?> = [notes.marks.longest_unread(window, min_size)]
  for view in notes.views {
    guesses.push(whole_units(view, window))
    guesses.push(whole_rows(view, window))
  }

  for cut in guesses {
    if cut is some(span) and span.size() >= min_size and span != window { cuts.push_unique(span) }
  }

  cuts.push_unique(window)
  cuts
}

// Returns cuts from a site's first read in the window to its last. The earliest sites come first,
// since the reader meets a record's header before its contents.
fn whole_records(notes: Notes, window: Span, min_size: Size) -> List<Span> {
  claim result.size <= max_record_cuts
  claim every span in result { span.size() >= min_size and span.end <= window.end }

  extents = notes.borders.extents(window) + notes.marks.extents(window)
  extents.filter(span => span.size() >= min_size).first_items(max_record_cuts)
}

// Returns the largest part of the window that is a whole number of some count's items. Of two that
// are as large, it's the inner count's.
fn whole_units(view: Lengths, window: Span) -> Span? {
  claim if result is some(span) { span.end <= window.end }

  var best: Span? = none, best_start = u32(0)
  view.each_measuring(window, length => {
    unit = Int(length.unit)
    start = length.start + max(window.start - length.start, 0).round_up(unit)
    end = length.start + (min(window.end, length.end) - length.start).round_down(unit)
    if start < end and (end - start, length.start) >= (best?.size() else 0, best_start) {
      (best, best_start) = (Span { start, end }, length.start)
    }
  })

  best
}

// If the innermost field is used again for each row, as a width is, then there are whole rows
// between its first use in the window and its last.
fn whole_rows(view: Lengths, window: Span) -> Span? {
  claim if result is some(span) { span.end <= window.end }

  var innermost: Length? = none
  view.each_measuring(window, length => {
    if length.start >= (innermost?.start else 0) { innermost = length }
  })

  last = try innermost
  var start = last.start
  view.each_measuring(window, length => {
    if length.field == last.field and length.start >= window.start {
      start = min(start, length.start)
    }
  })

  if start < last.start <= window.end { Span { start, end: last.start } } else { none }
}
