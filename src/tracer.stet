// Watches a run, and notes which bytes the reader reads and which act as lengths.
import parallel
import ./compiled
import ./crash { Run, Setup }
import ./finder { Finder }
import ./input { Input }
import ./lengths { Lengths }
import ./machine { Machine }
import ./marks { Marker, Marks }
import ./relevance

pub data Notes { run: Run, marks: Marks, lengths: Lengths }

// The marks and the lengths don't depend on each other, so each has a run and a core of its own.
pub fn trace(setup: Setup, bytes: [u8]) -> Notes {
  (found, (run, marked)) =
    parallel.both_complete(() => find_lengths(setup, bytes), () => mark_reads(setup, bytes))
  Notes { run, marks: marked, lengths: found }
}

fn mark_reads(setup: Setup, bytes: [u8]) -> (Run, Marks) {
  code = compiled.compile(setup.reader)
  var marker = Marker(bytes.size, setup.reader.memory_size), running = Machine(setup.reader)
  outcome = running.run_to_end(code, Input.whole(bytes), setup.max_steps, edit marker)
  (Run.of(running, outcome, setup.caller_count), marker.finish())
}

fn find_lengths(setup: Setup, bytes: [u8]) -> Lengths {
  relevant = relevance.of(setup.reader)
  if not relevant.is_watched.has(true) { return Lengths([]) }
  code = compiled.compile(setup.reader, watched: relevant.is_watched)
  var length_finder = Finder(setup.reader, relevant, bytes), running = Machine(setup.reader)
  _ = running.run_to_end(code, Input.whole(bytes), setup.max_steps, edit length_finder)
  length_finder.finish()
}
