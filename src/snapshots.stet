// Saves a trial from repeating the part of the run that comes before its first changed byte.
import ./input { Input }
import ./machine { Machine, Outcome, Steps }
import ./program { Program }

// About this many are kept, evenly spread over the run.
const wanted_count = 1024

// Moments in the reader's run on one input, the base, in order. The first is the run's start, which
// suits any input.
pub type Snapshots { moments: List<Machine> }

pub fn Snapshots.new(reader: Program) -> Snapshots { Snapshots { moments: [Machine(reader)] } }

// Returns how many steps to leave between snapshots. A shorter stretch is quicker to run again than
// to save.
pub fn spacing_for(reader: Program, base_steps: Int) -> Int {
  max(base_steps / wanted_count, 64 + reader.memory_size / 16)
}

pub data Trial { stopped: Machine, outcome: Outcome, steps_skipped: Int }

// Runs the reader on an input whose first `unchanged` bytes are the base's. For as long as it has
// looked no further, this is the base's run too, so that's when new snapshots are taken.
pub fn Snapshots.resume(
  edit self,
  reader: Program,
  input: Input,
  unchanged: Size,
  step_limit: Steps,
  spacing: Int,
) -> Trial {
  require unchanged <= input.size(), spacing > 0

  // A run from the start would have reached its limit before any later snapshot.
  var count = @moments.partition_point(moment => {
    moment.horizon <= unchanged and moment.steps <= step_limit
  })

  var running = copy @moments[count - 1]
  steps_skipped = running.steps
  while running.horizon <= unchanged {
    outcome = running.run(reader, input, min(running.steps + spacing, step_limit))
    if outcome is not :out_of_steps or running.steps >= step_limit {
      return Trial { stopped: running, outcome, steps_skipped }
    }

    if running.horizon <= unchanged {
      @moments.insert(count, running)
      count += 1
    }
  }

  outcome = running.run_unless_stuck(reader, input, step_limit)
  Trial { stopped: running, outcome, steps_skipped }
}

// Call this when the base is replaced by an input that shares only its first `unchanged` bytes.
pub fn Snapshots.forget_after(edit self, unchanged: Size) {
  @moments.truncate(@moments.partition_point(moment => moment.horizon <= unchanged))
}
