// A run of the reader on a changed input, which can be made a little at a time.
import ./compiled { Code }
import ./input { Change, Input }
import ./legs { Legs }
import ./machine { Machine, Outcome, StepCount, Steps }
import ./model { State }
import ./program { Program }
import ./runs

const work_between_looks = 4096

// The legs of the run on some bytes, and the change to those that's being tried.
pub data Route { known: read Legs, change: read Change, base: ProofOnly<legs.Base> }

pub type Trial {
  pub readonly machine: Machine,

  // By starting from a snapshot, or by leaping over legs.
  pub readonly steps_skipped: StepCount,

  // An earlier state to compare with, and how many times the reader has been looked at.
  earlier: Machine? = none,
  look_count: Int = 0,
}
  claim @steps_skipped <= @machine.steps and 0 <= @look_count <= @machine.steps

// Whether the trial is where a run on this file may go on from.
pub spec fn Trial.is_of(self, reader: Program, file: [u8]) -> Bool {
  @machine.follows(model.start(reader), reader, file)
    and if @earlier is some(state) { state.follows(model.start(reader), reader, file) }
}

// Whether the trial is of this input, and its route was made for that too.
pub spec fn Trial.may_take(self, route: Route?, code: Code, input: Input) -> Bool {
  @is_of(code.reader, input.contents())
    and if route is some(Route { known, change, base }) {
      base.reader == code.reader and known.suit(base, change, input.contents())
    }
}

// A run that's back in an earlier state would have to end both sooner and later than it does.
proof fn circle_never_ends(
  reader: Program,
  file: [u8],
  earlier: Machine,
  later: Machine,
  step_limit: Int,
) {
  spec start = model.start(reader)

  require earlier.follows(start, reader, file), later.follows(start, reader, file)
  require earlier.steps < later.steps,
    earlier.state() == State { ..later.state(), steps: earlier.steps }

  claim model.end_of(reader, file, step_limit, start) is none

  // Both states end as the start does, yet the earlier one would get there in fewer steps.
  runs.ends_alike(reader, file, start, earlier.state(), earlier.horizon, file, step_limit)
  runs.ends_alike(reader, file, start, later.state(), later.horizon, file, step_limit)
  runs.sooner_ends_alike(reader, file, step_limit, later.state(), later.steps - earlier.steps)
}

pub fn Trial.new(snapshot: Machine) -> Trial {
  Trial { machine: snapshot, steps_skipped: snapshot.steps }
}

pub fn Trial.steps_run(self) -> Int { @machine.steps - @steps_skipped }

// Like `Machine.run_fast`, but gives up as soon as the reader is seen to be back in an earlier
// state, since it would then only use up its steps. It looks by Brent's method.
pub fn Trial.advance(
  edit self,
  code: Code,
  input: Input,
  step_limit: Steps,
  budget: Steps,
  route: Route? = none,
) -> Outcome? {
  spec reader = code.reader
  spec file = input.contents()
  spec start = model.start(reader)

  proved require @may_take(route, code, input)

  claim never panics
  claim terminates
  claim if result is none { @is_of(reader, file) and @machine.steps > old @machine.steps }
  claim if result is some(outcome) {
    @machine.end(outcome) == model.end_of(reader, file, step_limit, start)
  }

  if budget < work_between_looks {
    return @run(code, input, step_limit, budget, machine.no_fence)
  }

  for round in 0..budget / work_between_looks {
    invariant @is_of(reader, file) and @machine.steps >= old @machine.steps + round

    var fence = machine.no_fence
    if route is some(Route { known, change, base }) {
      spec before = @machine
      steps_before = @machine.steps
      next_leg = known.leap(edit @machine, change, input, step_limit, base)
      fence = next_leg.clamp(Int(@machine.position) + 1, machine.no_fence)
      proof machine.follows_on(before, @machine, start, reader, file)
      @steps_skipped += @machine.steps - steps_before
    }

    outcome = @run(code, input, step_limit, work_between_looks, fence)
    if outcome is not none { return outcome }
    if @earlier is some(state) and state.steps < @machine.steps and @machine.will_act_like(state) {
      proof circle_never_ends(reader, file, state, @machine, step_limit)
      return :out_of_steps
    }

    @look_count += 1
    if @look_count.is_power_of_two() { @earlier = @machine }
  }

  none
}

inline fn Trial.run(
  edit self,
  code: Code,
  input: Input,
  step_limit: Steps,
  budget: Steps,
  fence: Size,
) -> Outcome? {
  spec reader = code.reader
  spec file = input.contents()
  spec start = model.start(reader)

  require @machine.position < fence
  proved require @is_of(reader, file)

  claim @steps_skipped == old @steps_skipped and @look_count == old @look_count
  claim match result {
    some(outcome) => @machine.end(outcome) == model.end_of(reader, file, step_limit, start)
    none => @is_of(reader, file) and @machine.steps > old @machine.steps
  }

  outcome = @machine.run_fast(code, input, step_limit, budget, fence)

  outcome
}

pub fn Trial.finish(
  edit self,
  code: Code,
  input: Input,
  step_limit: Steps,
  route: Route? = none,
) -> Outcome {
  proved require @may_take(route, code, input)
  claim @machine.end(result)
    == model.end_of(code.reader, input.contents(), step_limit, model.start(code.reader))

  loop {
    decreases machine.most_steps - @machine.steps

    if @advance(code, input, step_limit, machine.no_pause, route) is some(outcome) {
      return outcome
    }
  }
}
