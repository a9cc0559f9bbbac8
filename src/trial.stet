// A run of the reader on a changed input, which can be made a little at a time.
import ./compiled { Code }
import ./input { Change, Input }
import ./legs { Legs }
import ./machine { Machine, Outcome, Steps }

const work_between_looks = 4096

// The legs of the run on some bytes, and the change to those that's being tried.
pub data Route { known: read Legs, change: read Change, base: ProofOnly<legs.Base> }

pub type Trial {
  pub readonly machine: Machine,

  // By starting from a snapshot, or by leaping over legs.
  pub readonly steps_skipped: Int,

  // An earlier state to compare with, and how many times the reader has been looked at.
  earlier: Machine? = none,
  look_count: Int = 0,
}

pub fn Trial.new(snapshot: Machine) -> Trial {
  Trial { machine: snapshot, steps_skipped: snapshot.steps }
}

pub fn Trial.steps_run(self) -> Int { @machine.steps - @steps_skipped }

// Like `Machine.run_fast`, but gives up as soon as the reader is seen to be back in an earlier
// state, since it would then only use up its steps. It looks by Brent's method.
pub fn Trial.advance(
  edit self,
  code: Code,
  input: Input,
  step_limit: Steps,
  budget: Steps,
  route: Route? = none,
) -> Outcome? {
  if budget < work_between_looks { return @machine.run_fast(code, input, step_limit, budget) }
  for _ in 0..budget / work_between_looks {
    var fence = machine.no_fence
    if route is some(Route { known, change, base }) {
      steps_before = @machine.steps
      fence = known.leap(edit @machine, change, input, step_limit, base)
      @steps_skipped += @machine.steps - steps_before
    }

    outcome = @machine.run_fast(code, input, step_limit, work_between_looks, fence)
    if outcome is not none { return outcome }
    if @earlier is some(state) and @machine.will_act_like(state) { return :out_of_steps }
    @look_count += 1
    if @look_count.is_power_of_two() { @earlier = @machine }
  }

  none
}

pub fn Trial.finish(
  edit self,
  code: Code,
  input: Input,
  step_limit: Steps,
  route: Route? = none,
) -> Outcome {
  @advance(code, input, step_limit, machine.no_pause, route)
    else panic("no step limit is that high")
}
