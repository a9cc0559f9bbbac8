// The legs that are known for the best input. They outlast a cut, apart from those that it touches.
import parallel
import ./compiled { Code }
import ./input { Change, Input, Span }
import ./leg { Leg }
import ./machine { Machine, Steps }
import ./model
import ./program { Program }
import ./runs
import ./snapshots { Snapshots }
import ./surveyor

// A run is divided into about this many. A trial has to run two or three of them for itself.
const wanted_count = 512

// How much work to spend on finding a read for a leg to start at.
const work_to_read = 4096

// A leg, and how far the bytes that it reads have moved since it was surveyed.
type Placed { part: Leg, moved_by: Int = 0 } where -part.span.start <= moved_by <= 0

fn Placed.position(self) -> Int { @part.start.position + @moved_by }

fn Placed.span(self) -> Span {
  Span { start: @part.span.start + @moved_by, end: @part.span.end + @moved_by }
}

spec fn Placed.is_of(self, reader: Program, file: [u8]) -> Bool {
  opaque

  @part.is_true_of(reader)
    and @part.is_within(reader.memory_size)
    and leg.has_span(file, @part.base, @part.span.start, @part.span.end, @moved_by)
}

proof fn leg_outlasts(placed: Placed, moved: Placed, reader: Program, bytes: [u8], change: Change) {
  require placed.is_of(reader, bytes), change.cut.end <= bytes.size, moved.part == placed.part
  require is_moved_by(placed, change, moved.moved_by - placed.moved_by)
  claim moved.is_of(reader, input.changed(bytes, change))
}

// Whether a change only moves the bytes that a leg reads, and by this much.
spec fn is_moved_by(placed: Placed, change: Change, shift: Int) -> Bool {
  (start, end) = (placed.part.span.start + placed.moved_by, placed.part.span.end + placed.moved_by)
  ((start >= change.cut.end and shift == -change.cut.size())
      or (end <= change.cut.start and shift == 0))
    and every patch in change.patches { not (start + shift <= patch.at < end + shift) }
}

// These are in order of the position that they start at.
pub type Legs { all: List<Placed> = [] }

// Whether each leg is true of this reader, and the file still has its bytes.
pub spec fn Legs.are_of(self, reader: Program, file: [u8]) -> Bool {
  every placed in @all { placed.is_of(reader, file) }
}

pub fn Legs.new() -> Legs { Legs {} }

// Divides the run on these bytes at some of its snapshots, and surveys the parts on all cores.
pub fn Legs.of_run(code: Code, bytes: [u8], saved: Snapshots, run_steps: Steps) -> Legs {
  require bytes.size <= input.max_size
  proved require saved.are_of(code.reader, bytes)
  claim never panics
  claim result.are_of(code.reader, bytes)

  spec first = model.start(code.reader)
  var starts = List<Machine>()
  for moment in saved.some_moments(wanted_count) {
    invariant every start in starts { start.follows(first, code.reader, bytes) }
    invariant every start in starts { start.address < code.reader.code.size }
    invariant every index, start in starts {
      start.steps < (starts.get(index + 1)?.steps else run_steps)
    }

    // A leg starts at a read, since a trial can be stopped there by the end of its input.
    var start = copy moment
    if start.run_fast(code, Input.whole(bytes), run_steps, work_to_read, Int(moment.position) + 1)
          is none
        and start.address < code.reader.code.size
        and (starts.last()?.steps else -1) < start.steps < run_steps {
      starts.push(start)
    }
  }

  var all = parallel.filled_by(max(starts.size - 1, 0), index => {
    proof run_lasts(code.reader, bytes, starts[index], starts[index + 1])
    Placed { part: surveyor.survey(code, bytes, starts[index], starts[index + 1].steps) }
  })

  all.sort_by_int(placed => placed.position())
  Legs { all }
}

proof fn run_lasts(reader: Program, bytes: [u8], start: Machine, end: Machine) {
  spec first = model.start(reader)

  require start.follows(first, reader, bytes), end.follows(first, reader, bytes)
  require end.address < reader.code.size

  claim runs.fits(reader, start.state())
  claim model.end_of(reader, bytes, end.steps, start.state()) is none
}

// Call this when a change is made to the bytes.
pub fn Legs.follow(edit self, change: Change) {
  claim @are_moved(old self, change)

  for placed in @all.take() {
    shift = change.shift_of(placed.span()) else continue
    @all.push(Placed { ..placed, moved_by: placed.moved_by + shift })
  }
}

pub spec fn Legs.are_moved(self, before: Legs, change: Change) -> Bool {
  every moved in @all {
    any placed in before.all {
      moved.part == placed.part and is_moved_by(placed, change, moved.moved_by - placed.moved_by)
    }
  }
}

pub proof fn outlast_change(
  before: Legs,
  after: Legs,
  reader: Program,
  bytes: [u8],
  change: Change,
) {
  require before.are_of(reader, bytes),
    after.are_moved(before, change),
    change.cut.end <= bytes.size
  claim after.are_of(reader, input.changed(bytes, change))
}

// The bytes that a trial's change is made to, and the reader that it runs.
pub spec data Base { reader: Program, bytes: [u8] }

// Whether these legs may be used in a trial of this change.
pub spec fn Legs.suit(self, base: Base, change: Change, file: [u8]) -> Bool {
  @are_of(base.reader, base.bytes)
    and change.cut.end <= base.bytes.size
    and file == input.changed(base.bytes, change)
}

// Takes a trial of this change over as many legs as it can, from just where it is. Returns the
// position that the next leg starts at, which is where to stop and try again.
pub fn Legs.leap(
  self,
  edit running: Machine,
  change: Change,
  changed: Input,
  step_limit: Steps,
  base: ProofOnly<Base>,
) -> Int {
  spec first = (old running).state()
  spec file = changed.contents()

  proved require @suit(base, change, file) and runs.fits(base.reader, running.state())

  claim running.follows(first, base.reader, file)
  claim running.horizon >= old running.horizon and running.steps >= old running.steps

  cut = change.cut
  loop {
    invariant running.follows(first, base.reader, file) and running.memory.size == first.memory.size
    decreases machine.most_steps - running.steps

    spec steps_before = running.steps
    position = running.position + if running.position < cut.start { 0 } else { cut.size() }
    var index = @all.partition_point(placed => placed.position() < position), has_leapt = false
    while not has_leapt and @all.get(index) is some(placed) and placed.position() == position {
      invariant if has_leapt { running.steps > steps_before } else { running.steps == steps_before }

      spec before = running
      has_leapt = change.shift_of(placed.span()) == running.position - position
        and placed.part.leap(edit running, changed, step_limit)
      proof if has_leapt {
        moved = Placed { ..placed, moved_by: before.position - placed.part.start.position }
        leg_outlasts(placed, moved, base.reader, base.bytes, change)
        machine.follows_on(before, running, first, base.reader, file)
      }

      index += 1
    }

    if has_leapt { continue }
    next = (@all.get(index) else return machine.no_fence).position()
    if next < cut.start { return next }
    after_cut = @all.get(max(index, @all.partition_point(placed => placed.position() < cut.end)))
    return (after_cut else return machine.no_fence).position() - cut.size()
  }
}
