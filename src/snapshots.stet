// Saves a trial from repeating the part of the run that comes before its first changed byte.
import ./compiled { Code }
import ./input { Input }
import ./machine { Machine, Steps }
import ./program { Program }

// About this many are kept, evenly spread over the run.
const wanted_count = 1024

// Fewer are taken along with a trace if the reader has much memory, to stay within this many bytes.
const traced_bytes = 8 << 20

// Moments in the reader's run on one input, the base, in order. The first is the run's start, which
// suits any input.
pub type Snapshots {
  moments: List<Machine>,

  // The next moment is known to depend on at least this many bytes.
  next_horizon: Int = 0,
}

pub fn Snapshots.new(reader: Program) -> Snapshots { Snapshots { moments: [Machine(reader)] } }

// Returns how many steps to leave between snapshots. A shorter stretch is quicker to run again than
// to save.
pub fn spacing_for(reader: Program, base_steps: Int) -> Int {
  max(base_steps / wanted_count, 64 + reader.memory_size / 16)
}

// Takes snapshots of a whole run, given a function that does some work of it and says if it ended.
// The run's length isn't known in advance, so whenever there are too many, every second one goes.
pub inline fn Snapshots.of_run(
  reader: Program,
  edit running: Machine,
  advance: fn(edit Machine, Steps) -> Bool,
) -> Snapshots {
  max_count = min(wanted_count, traced_bytes / (reader.memory_size + 1)).round_up(2)
  var moments: List<Machine> = [running], spacing = spacing_for(reader, 0)
  while not advance(edit running, spacing) {
    moments.push(running)
    if moments.size > max_count {
      for index in 1..moments.size.ceil_div(2) { moments.swap(index, 2 * index) }
      moments.truncate(moments.size.ceil_div(2))
      spacing *= 2
    }
  }

  Snapshots { moments }
}

// Takes any missing snapshots that suit an input whose first `unchanged` bytes are the base's.
pub fn Snapshots.extend(
  edit self,
  code: Code,
  base: [u8],
  unchanged: Size,
  step_limit: Steps,
  spacing: Int,
) {
  require spacing > 0

  while @next_horizon <= unchanged {
    var running = copy @moments[@moments.size - 1]
    next_steps = running.steps + spacing
    if next_steps >= step_limit { return }
    if running.run_fast(code, Input.whole(base), next_steps, machine.no_pause) != :out_of_steps {
      @next_horizon = Int.max_value()
    } else {
      @next_horizon = running.horizon
      if running.horizon <= unchanged { @moments.push(running) }
    }
  }
}

// Returns the last moment that's also in the run on an input with the same first `unchanged` bytes.
pub fn Snapshots.latest(self, unchanged: Size, step_limit: Steps) -> read Machine {
  // A run from the start would have reached its limit before any later snapshot.
  count = @moments.partition_point(moment => {
    moment.horizon <= unchanged and moment.steps <= step_limit
  })

  @moments[count - 1]
}

// Returns no more than about this many, evenly spread, and ending with the last.
pub fn Snapshots.some_moments(self, count: Size) -> List<read Machine> {
  var picked = List<read Machine>()
  stride = @moments.size.ceil_div(count)
  for index in (@moments.size - 1) % stride..@moments.size by stride {
    picked.push(@moments[index])
  }

  picked
}

// Call this when the base is replaced by an input that shares only its first `unchanged` bytes.
pub fn Snapshots.forget_after(edit self, unchanged: Size) {
  @moments.truncate(@moments.partition_point(moment => moment.horizon <= unchanged))
  @next_horizon = 0
}
