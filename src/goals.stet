// Which change a sweep has to keep, said with no shortcuts at all. None of this is built.
import ./crash { Crash }
import ./input { Change, Span }
import ./judge
import ./mender { Mender }
import ./model { End }
import ./program { Program }
import ./sweep { Sweep }

// A change to these bytes has to give this crash, within this many steps.
pub spec data Goal {
  reader: Program,
  bytes: [u8],
  mender: read Mender?,
  crash: Crash,
  caller_count: Size,
  step_limit: Int,
}

// How the reader ends on the changed bytes, when it's run from its first instruction.
pub spec fn Goal.end_with(self, change: Change) -> End? {
  model.end_of(@reader, input.changed(@bytes, change), @step_limit, model.start(@reader))
}

pub spec fn Goal.is_met_on(self, file: [u8]) -> Bool {
  crash.is_crash(
    model.end_of(@reader, file, @step_limit, model.start(@reader)),
    @crash,
    @caller_count,
  )
}

pub spec fn Goal.is_met_by(self, change: Change) -> Bool {
  opaque

  crash.is_crash(@end_with(change), @crash, @caller_count)
}

pub spec fn Goal.first_good(self, changes: [Change]) -> Change? {
  claim if result is some(change) { @is_met_by(change) }
  claim (result is none) == every change in changes { not @is_met_by(change) }

  last = try changes.last()
  @first_good(changes[..changes.size - 1]) else (if @is_met_by(last) { last } else { none })
}

pub spec fn Goal.first_for_cuts(self, plan: Sweep, cuts: [Span]) -> Change? {
  claim if result is some(change) { @is_met_by(change) }

  last = try cuts.last()
  @first_for_cuts(plan, cuts[..cuts.size - 1])
    else @first_good(plan.planned_changes(last, @bytes, @mender))
}

// The first change that keeps the crash, of those that a sweep plans for these windows.
pub spec fn Goal.verdict(self, plan: Sweep, first: Int, end: Int) -> Change? {
  decreases end - first
  claim if result is some(change) { @is_met_by(change) }

  if end <= first { return none }
  @verdict(plan, first, end - 1) else @first_for_cuts(plan, plan.planned_cuts(end - 1))
}

pub spec fn Goal.is_true(self, kept: judge.Kept?) -> Bool {
  if kept is some(one) {
    one.change.is_for(@bytes.size) and @end_with(one.change)?.steps == one.steps
  }
}

pub proof fn first_good_of_both(goal: Goal, first: [Change], second: [Change]) {
  claim goal.first_good(first + second) == (goal.first_good(first) else goal.first_good(second))

  if second.size > 0 { first_good_of_both(goal, first, second[..second.size - 1]) }
}

pub proof fn first_good_is_at(goal: Goal, changes: [Change], index: Int) {
  require 0 <= index < changes.size, goal.is_met_by(changes[index])
  require every earlier in 0..index { not goal.is_met_by(changes[earlier]) }
  claim goal.first_good(changes) == changes[index]

  if index < changes.size - 1 { first_good_is_at(goal, changes[..changes.size - 1], index) }
}

pub proof fn first_for_cuts_stays(goal: Goal, plan: Sweep, cuts: [Span], count: Int) {
  require 0 <= count <= cuts.size
  claim if goal.first_for_cuts(plan, cuts[..count]) is some(change) {
    goal.first_for_cuts(plan, cuts) == change
  }
}

pub proof fn verdicts_join(goal: Goal, plan: Sweep, first: Int, middle: Int, end: Int) {
  require first <= middle <= end
  decreases end - middle
  claim goal.verdict(plan, first, end)
    == (goal.verdict(plan, first, middle) else goal.verdict(plan, middle, end))

  if middle < end { verdicts_join(goal, plan, first, middle, end - 1) }
}

// A sweep of single bytes only finds nothing if no byte can go.
pub proof fn each_byte_is_tried(goal: Goal, plan: Sweep, count: Int) {
  spec size = goal.bytes.size

  require plan.tries_each_byte(size), 0 <= count <= size, size <= input.max_size
  decreases count

  claim if goal.verdict(plan, 0, count) is some(change) { change.cut.size() == 1 }
  claim if goal.verdict(plan, 0, count) is none {
    every at in size - count..size { not goal.is_met_on(goal.bytes.without(at)) }
  }

  if count == 0 { return }
  each_byte_is_tried(goal, plan, count - 1)
  at = size - count
  cut = Span { start: at, end: at + 1 }
  changes = plan.planned_changes(cut, goal.bytes, goal.mender)

  // A sweep may skip a byte that's the same as the next, which gives the same file.
  prove changes == [input.bare(cut)]
    or (changes == [] and at + 1 < size and goal.bytes[at] == goal.bytes[at + 1])
  prove input.changed(goal.bytes, input.bare(cut)) == goal.bytes.without(at)
}
