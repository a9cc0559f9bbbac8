// Watches a run, and notes which bytes the reader reads, and which act as lengths or checksums.
import parallel
import ./borders { Borders }
import ./checksums
import ./clues { Clue, Notebook }
import ./compiled { Code }
import ./copies
import ./crash { Run, Setup }
import ./derived { Derived }
import ./finder { Finder }
import ./input { Input }
import ./lengths { Lengths, Views }
import ./listing { Listing }
import ./machine { Machine, Steps }
import ./marks { Marker, Marks }
import ./origin { View }
import ./relevance
import ./runs
import ./snapshots { Snapshots }

// One core gathers clues in some of these batches, while another studies the rest.
const batch_count = 8
const work_per_batch = 16_384

// The views share these, and each may have three quarters of those that are left. At 20 bytes each,
// they leave room in 500 MB for sorting them, or for planning cuts.
const max_lengths = 8_000_000

// There are lengths for each view that finds different ones. Most readers need only one.
pub data Notes {
  run: Run,
  marks: Marks,
  views: Views,
  derived: Derived,

  // A search adds these, if there are checksums.
  borders: Borders = Borders(),
}

pub fn trace(setup: Setup, bytes: [u8]) -> Listing {
  require bytes.size <= input.max_size
  claim never panics
  claim terminates
  claim result.run.tells_of(setup.end_on(bytes), setup.caller_count)
  claim listing.are_in(result.checksums, setup.reader.code.size)

  (notes, _) = trace_with_snapshots(setup, bytes)
  Notes { run, marks: marked, views, derived: found, .. } = take notes
  listing.of(run, marked, views, found)
}

// The marks, the lengths and the checksums don't depend on each other, so each has a run and a core
// of its own.
pub fn trace_with_snapshots(
  setup: Setup,
  bytes: [u8],
  earlier: read Derived? = none,
) -> (Notes, Snapshots) {
  require bytes.size <= input.max_size
  claim result.0.run.tells_of(setup.end_on(bytes), setup.caller_count)
  claim result.1.are_of(setup.reader, bytes) and result.0.marks.size() == bytes.size
  claim checksums.are_in(result.0.derived.sums.all, setup.reader.code.size)
  claim copies.are_in(result.0.derived.copies.all, setup.reader.code.size)

  (found, ((run, marked, saved), sums)) = parallel.both_complete(
    () => find_lengths(setup, bytes),
    () => parallel.both_complete(
      () => mark_reads(setup, bytes),
      () => checksums.find(setup, bytes, earlier?.sums),
    ),
  )

  copied = copies.find(setup, bytes, found, sums, earlier?.copies)
  (Notes { run, marks: marked, views: found, derived: Derived { sums, copies: copied } }, saved)
}

fn mark_reads(setup: Setup, bytes: [u8]) -> (Run, Marks, Snapshots) {
  require bytes.size <= input.max_size
  claim result.0.tells_of(setup.end_on(bytes), setup.caller_count)
  claim result.2.are_of(setup.reader, bytes) and result.1.size() == bytes.size

  var marker = Marker(bytes.size, setup.reader.memory_size)
  (saved, stopped, outcome) =
    Snapshots.of_run(compiled.compile(setup.reader), bytes, setup.max_steps, edit marker)
  (Run.of(stopped, outcome, setup.caller_count), marker.finish(), saved)
}

fn find_lengths(setup: Setup, bytes: [u8]) -> Views {
  require bytes.size <= input.max_size

  relevant = relevance.of(setup.reader)
  if not relevant.is_watched.has(true) { return [Lengths([], bytes)] }
  code = compiled.compile(setup.reader, watched: relevant.is_watched)
  var found = List<Lengths>(), most_factors = 1, most_terms = 1, room: Size = max_lengths
  for view in View.all {
    if not view.is_needed(most_factors, most_terms) { continue }
    var length_finder = Finder(setup.reader, relevant, bytes, view)
    (in_view, terms) = find_in_view(code, bytes, setup.max_steps, room * 3 / 4, edit length_finder)
    if not found.has(in_view) {
      room -= in_view.count()
      found.push(in_view)
    }

    most_factors = max(most_factors, length_finder.most_factors)
    most_terms = max(most_terms, terms)
  }

  found
}

// Also returns the most fields that were added up to make a length.
fn find_in_view(
  code: Code,
  bytes: [u8],
  max_steps: Steps,
  max_count: Size,
  edit length_finder: Finder,
) -> (Lengths, Size) {
  require bytes.size <= input.max_size
  claim result.0.count() <= max_count

  var running = Machine(code.reader)

  // The box keeps it off the cache lines that the other core writes, which saves a quarter of the
  // time.
  var notebook = Box.of(Notebook(bytes, max_count)), has_ended = false
  var batches = List.filled(batch_count, List<Clue>())
  _ = batches.pipeline(
    Int.max_value(),
    (_, edit batch) => {
      invariant has_ended or runs.fits(code.reader, running.state())

      if has_ended { return false }
      batch.clear()
      swap(edit batch, edit length_finder.clues)
      outcome = running.run_fast_watched(
        code,
        Input.whole(bytes),
        max_steps,
        work_per_batch,
        edit length_finder,
      )
      has_ended = outcome is not none
      swap(edit batch, edit length_finder.clues)
      true
    },
    (_, edit batch) => notebook.study(batch),
  )

  most_terms = notebook.most_terms
  (notebook.finish(), most_terms)
}
