// Why a judge finds the change that goals.stet asks for.
part of judge

pub spec fn Judge.goal(self) -> Goal {
  Goal {
    reader: @code.reader,
    bytes: @bytes,
    mender: @mender,
    crash: @crash,
    caller_count: @caller_count,
    step_limit: @step_limit,
  }
}

// Whether the shortcuts were made for this reader and these bytes.
pub spec fn Shortcuts.are_of(self, reader: Program, bytes: [u8]) -> Bool {
  @saved.are_of(reader, bytes) and @known.are_of(reader, bytes)
}

pub spec fn Judge.has_found(self, finding: Finding, change: Change?) -> Bool {
  if finding.is_unsettled {
    @watches_for_hang
  } else {
    finding.kept?.change == change and @goal().is_true(finding.kept)
  }
}

spec fn Judge.is_true_of(self, change: Change, attempt: Trial, outcome: Outcome?) -> Bool {
  change.is_for(@bytes.size) and match outcome {
    some(ending) => attempt.machine.end(ending) == @goal().end_with(change)
    none => attempt.is_of(@code.reader, input.changed(@bytes, change))
  }
}

spec fn Judge.can_try(self, changes: [Change]) -> Bool {
  changes.size <= u32.max_value() and every change in changes { change.is_for(@bytes.size) }
}

const changes_per_window = proposals.max_cuts * sweep.max_changes

// This goes down whenever a trial is run.
spec fn Running.steps_left(self) -> Int {
  if @outcome is none { 1 + machine.most_steps - @attempt.machine.steps } else { 0 }
}

spec fn Judge.are_true(self, running: [Running]) -> Bool {
  every one in running { @is_true_of(one.change, one.attempt, one.outcome) }
}

spec fn Judge.first_running(self, running: [Running]) -> Change? {
  last = try running.last()
  @first_running(running[..running.size - 1])
    else (if @goal().is_met_by(last.change) { last.change } else { none })
}

proof fn first_running_stays(court: Judge, running: [Running], count: Int) {
  require 0 <= count <= running.size
  claim if court.first_running(running[..count]) is some(change) {
    court.first_running(running) == change
  }
}

proof fn same_changes_are_judged_alike(court: Judge, before: [Running], after: [Running]) {
  require before.size == after.size,
    every i in 0..before.size { before[i].change == after[i].change }
  claim court.first_running(before) == court.first_running(after)

  if before.size > 0 {
    same_changes_are_judged_alike(court, before[..before.size - 1], after[..after.size - 1])
  }
}

// Whether every good change before `count` is among the undecided, which are in order.
spec fn Judge.has_all_good(self, undecided: [Size], changes: [Change], count: Int) -> Bool {
  count <= changes.size
    and (every index in undecided { index < count })
    and (every j in 0..undecided.size {
      every i in 0..j { undecided[i] < undecided[j] }
    })
    and every index in 0..count {
      if @goal().is_met_by(changes[index]) {
        any one in undecided { one == index }
      }
    }
}

// A snapshot of the run on the bytes suits any change that leaves what it has looked at alone.
proof fn moment_suits(court: Judge, saved: Snapshots, moment: Machine, change: Change) {
  require saved.are_of(court.code.reader, court.bytes),
    saved.has(moment),
    moment.horizon <= change.unchanged()
  claim moment.follows(
    model.start(court.code.reader),
    court.code.reader,
    input.changed(court.bytes, change),
  )

  // The changed file is the same as far as the snapshot has looked.
  if change.cut.end <= court.bytes.size { input.start_is_unchanged(court.bytes, change) }
}

proof fn crowd_refuses_rightly(court: Judge, ending: crowd.Ending, start: Machine, change: Change) {
  spec (reader, file) = (court.code.reader, input.changed(court.bytes, change))

  require start.follows(model.start(reader), reader, file)
  require ending.is_true_of(reader, file, start.state(), court.crowd_limit)
  require match ending.outcome {
    :halted => true
    :out_of_steps => court.crowd_limit == court.step_limit
    :faulted(_) => not crash.is_crash(
      End { outcome: ending.outcome, address: ending.address, calls: ending.calls, steps: 0 },
      court.crash,
      court.caller_count,
    )
  }

  claim not court.goal().is_met_by(change)

  runs.ends_alike(
    reader,
    file,
    model.start(reader),
    start.state(),
    start.horizon,
    file,
    court.step_limit,
  )
  unfold ending.is_true_of(reader, file, start.state(), court.crowd_limit)
  unfold court.goal().is_met_by(change)
  limit = runs.Case { bytes: file, step_limit: court.step_limit }
  prove model.end_of(reader, file, limit.step_limit, start.state()) == court.goal().end_with(change)
}
