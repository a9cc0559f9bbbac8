// The legs that are known for the best input. They outlast a cut, apart from those that it touches.
import parallel
import ./compiled { Code }
import ./input { Change, Input, Span }
import ./leg { Leg }
import ./machine { Machine, Steps }
import ./snapshots { Snapshots }
import ./surveyor

// A run is divided into about this many. A trial has to run two or three of them for itself.
const wanted_count = 512

// How much work to spend on finding a read for a leg to start at.
const work_to_read = 4096

// A leg, and how far the bytes that it reads have moved since it was surveyed.
type Placed { part: Leg, moved_by: Int = 0 }

fn Placed.position(self) -> Int { @part.start.position + @moved_by }

fn Placed.span(self) -> Span {
  Span { start: @part.span.start + @moved_by, end: @part.span.end + @moved_by }
}

// These are in order of the position that they start at.
pub type Legs { all: List<Placed> = [] }

pub fn Legs.new() -> Legs { Legs {} }

// Divides the run on these bytes at some of its snapshots, and surveys the parts on all cores.
pub fn Legs.of_run(code: Code, bytes: [u8], saved: Snapshots, run_steps: Steps) -> Legs {
  var starts = List<Machine>()
  for moment in saved.some_moments(wanted_count) {
    // A leg starts at a read, since a trial can be stopped there by the end of its input.
    var start = copy moment
    if start.run_fast(code, Input.whole(bytes), run_steps, work_to_read, Int(moment.position) + 1)
          is none
        and start.steps > (starts.last()?.steps else -1) {
      starts.push(start)
    }
  }

  var all = parallel.filled_by(max(starts.size - 1, 0), index => {
    Placed { part: surveyor.survey(code, bytes, starts[index], starts[index + 1].steps) }
  })

  all.sort_by_int(placed => placed.position())
  Legs { all }
}

// Call this when a change is made to the bytes.
pub fn Legs.follow(edit self, change: Change) {
  @all.retain(placed => change.shift_of(placed.span()) is not none)
  for edit placed in @all {
    if placed.position() >= change.cut.end { placed.moved_by -= change.cut.size() }
  }
}

// Takes a trial of this change over as many legs as it can, from just where it is. Returns the
// position that the next leg starts at, which is where to stop and try again.
pub fn Legs.leap(
  self,
  edit running: Machine,
  change: Change,
  input_size: Size,
  step_limit: Steps,
) -> Size {
  cut = change.cut
  loop {
    position = running.position + if running.position < cut.start { 0 } else { cut.size() }
    var index = @all.partition_point(placed => placed.position() < position), has_leapt = false
    while not has_leapt and @all.get(index) is some(placed) and placed.position() == position {
      has_leapt = change.shift_of(placed.span()) == running.position - position
        and placed.part.leap(edit running, input_size, step_limit)
      index += 1
    }

    if has_leapt { continue }
    next = (@all.get(index) else return machine.no_fence).position()
    if next < cut.start { return next }
    after_cut = @all.get(max(index, @all.partition_point(placed => placed.position() < cut.end)))
    return (after_cut else return machine.no_fence).position() - cut.size()
  }
}
