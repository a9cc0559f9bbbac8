// Saves a trial from repeating the part of the run that comes before its first changed byte.
import ./compiled { Code }
import ./input { Input }
import ./machine { Machine, Outcome, Steps }
import ./model
import ./program { Program }
import ./runs
import ./watcher { Watcher }

// About this many are kept, evenly spread over the run.
const wanted_count = 1024

// Fewer are taken along with a trace if the reader has much memory, to stay within this many bytes.
const traced_bytes = 8 << 20

// Moments in the reader's run on one input, the base, in order. The first is the run's start, which
// suits any input.
pub type Snapshots {
  moments: List<Machine>,

  // The next moment is known to depend on at least this many bytes.
  next_horizon: Int = 0,
}
  claim begins_at_start(@moments)

spec fn begins_at_start(moments: [Machine]) -> Bool {
  moments.first() is some(first) and first.horizon == 0 and first.steps == 0
}

// Whether a run may start from any of these moments, on an input that's the base up to its horizon.
pub spec fn Snapshots.are_of(self, reader: Program, base: [u8]) -> Bool {
  every moment in @moments { moment.follows(model.start(reader), reader, base) }
}

pub fn Snapshots.new(reader: Program) -> Snapshots { Snapshots { moments: [Machine(reader)] } }

// Returns how many steps to leave between snapshots. A shorter stretch is quicker to run again than
// to save.
pub fn spacing_for(reader: Program, base_steps: Steps) -> Steps {
  claim result > 0

  max(base_steps / wanted_count, 64 + reader.memory_size / 16)
}

// Makes a whole run, and takes snapshots of it. Also returns the machine that has stopped, and how.
// The run's length isn't known in advance, so whenever there are too many, every second one goes.
pub fn Snapshots.of_run<W: Watcher>(
  code: Code,
  base: [u8],
  step_limit: Steps,
  edit onlooker: W,
) -> (Snapshots, Machine, Outcome) {
  spec start = model.start(code.reader)

  require base.size <= input.max_size
  proved require onlooker.has_followed(code, base, start)

  claim result.0.are_of(code.reader, base)
  claim result.1.end(result.2) == model.end_of(code.reader, base, step_limit, start)

  reader = code.reader
  max_count = min(wanted_count, traced_bytes / (reader.memory_size + 1)).round_up(2)
  var running = Machine(reader)
  var moments: List<Machine> = [running]
  var spacing = spacing_for(reader, 0)
  loop {
    invariant every moment in moments { moment.follows(start, reader, base) }
    invariant begins_at_start(moments)
    decreases machine.most_steps - running.steps

    spec before = running
    paused = running.run_fast_watched(code, Input.whole(base), step_limit, spacing, edit onlooker)
    if paused is some(outcome) { return (Snapshots { moments }, running, outcome) }
    proof machine.follows_on(before, running, start, reader, base)
    moments.push(running)
    if moments.size > max_count {
      for index in 1..moments.size.ceil_div(2) { moments.swap(index, 2 * index) }
      moments.truncate(moments.size.ceil_div(2))
      spacing += min(spacing, machine.no_pause - spacing)
    }
  }
}

// Takes any missing snapshots that suit an input whose first `unchanged` bytes are the base's.
pub fn Snapshots.extend(
  edit self,
  code: Code,
  base: [u8],
  unchanged: Size,
  step_limit: Steps,
  spacing: Steps,
) {
  require spacing > 0, base.size <= input.max_size
  proved require @are_of(code.reader, base)
  claim @are_of(code.reader, base)

  while @next_horizon <= unchanged {
    decreases if @next_horizon <= unchanged {
      1 + machine.most_steps - (@moments.last()?.steps else 0)
    } else {
      0
    }

    var running = copy @moments[@moments.size - 1]
    if spacing >= step_limit - running.steps { return }
    next_steps = running.steps + spacing
    if running.run_fast(code, Input.whole(base), next_steps, machine.no_pause) != :out_of_steps {
      @next_horizon = Int.max_value()
    } else {
      @next_horizon = running.horizon
      if running.horizon <= unchanged { @moments.push(running) }
    }
  }
}

pub spec fn Snapshots.has(self, moment: Machine) -> Bool { @moments.has(moment) }

// Returns the last moment that's also in the run on an input with the same first `unchanged` bytes.
pub fn Snapshots.latest(self, unchanged: Size, step_limit: Steps) -> read Machine {
  claim @has(result) and result.horizon <= unchanged

  // A run from the start would have reached its limit before any later snapshot.
  count = @moments.partition_point(moment => {
    moment.horizon <= unchanged and moment.steps <= step_limit
  })

  @moments[count - 1]
}

// Returns no more than about this many, evenly spread, and ending with the last.
pub fn Snapshots.some_moments(self, count: Size) -> List<read Machine> {
  require count > 0
  claim every moment in result { @has(moment) }

  var picked = List<read Machine>()
  stride = @moments.size.ceil_div(count)
  for index in (@moments.size - 1) % stride..@moments.size by stride {
    picked.push(@moments[index])
  }

  picked
}

// Call this when the base is replaced by an input that shares only its first `unchanged` bytes.
pub fn Snapshots.forget_after(edit self, unchanged: Size) {
  claim @are_within(old self, unchanged)

  @moments.retain(moment => moment.horizon <= unchanged)
  @next_horizon = 0
}

pub spec fn Snapshots.are_within(self, all: Snapshots, unchanged: Int) -> Bool {
  every moment in @moments { all.has(moment) and moment.horizon <= unchanged }
}

pub proof fn outlast_change(
  before: Snapshots,
  after: Snapshots,
  reader: Program,
  base: [u8],
  new_base: [u8],
  unchanged: Int,
) {
  require before.are_of(reader, base), after.are_within(before, unchanged)
  require runs.look_alike(base, new_base, unchanged)
  claim after.are_of(reader, new_base)
}
