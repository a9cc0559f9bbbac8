// Watches a run, and notes which bytes the reader reads and which act as lengths.
import parallel
import ./compiled
import ./crash { Run, Setup }
import ./finder { Finder }
import ./input { Input }
import ./lengths { Lengths }
import ./machine { Machine, Outcome }
import ./marks { Marker, Marks }
import ./relevance
import ./snapshots { Snapshots }

pub data Notes { run: Run, marks: Marks, lengths: Lengths }

pub fn trace(setup: Setup, bytes: [u8]) -> Notes { trace_with_snapshots(setup, bytes).0 }

// The marks and the lengths don't depend on each other, so each has a run and a core of its own.
pub fn trace_with_snapshots(setup: Setup, bytes: [u8]) -> (Notes, Snapshots) {
  (found, (run, marked, saved)) =
    parallel.both_complete(() => find_lengths(setup, bytes), () => mark_reads(setup, bytes))
  (Notes { run, marks: marked, lengths: found }, saved)
}

fn mark_reads(setup: Setup, bytes: [u8]) -> (Run, Marks, Snapshots) {
  code = compiled.compile(setup.reader)
  var marker = Marker(bytes.size, setup.reader.memory_size), running = Machine(setup.reader)
  var outcome = Outcome.halted
  saved = Snapshots.of_run(setup.reader, edit running, (edit state, work) => {
    outcome = state.run_fast_watched(code, Input.whole(bytes), setup.max_steps, work, edit marker)
      else return false
    true
  })

  (Run.of(running, outcome, setup.caller_count), marker.finish(), saved)
}

fn find_lengths(setup: Setup, bytes: [u8]) -> Lengths {
  relevant = relevance.of(setup.reader)
  if not relevant.is_watched.has(true) { return Lengths([]) }
  code = compiled.compile(setup.reader, watched: relevant.is_watched)
  var length_finder = Finder(setup.reader, relevant, bytes), running = Machine(setup.reader)
  _ = running.run_fast_watched(
    code,
    Input.whole(bytes),
    setup.max_steps,
    machine.no_pause,
    edit length_finder,
  )
  length_finder.finish()
}
