// Finds the first of a sweep's changes that keeps the crash. Later ones are tried at the same time,
// on the guess that the earlier ones will be refused, so the answer is the same on any number of
// cores.
part proofs/judge

import parallel
import ./compiled { Code }
import ./crash { Crash }
import ./crowd
import ./goals { Goal }
import ./input { Change, Input }
import ./legs { Legs }
import ./machine { FaultKind, Machine, Outcome, Steps }
import ./mender { Mender }
import ./model { End }
import ./program { Program }
import ./proposals
import ./rows
import ./runs
import ./snapshots { Snapshots }
import ./sweep { Sweep }
import ./trial { Route, Trial }

// A trial that's still going after this much work is worth a core of its own.
const short_work = 50_000

// How much work the cores do between looks at which trials are still wanted.
const round_work = 400_000

// The work that a trial in a batch gets at first, and that a sample gets before a crowd is run.
const glance_work = 200
const sample_work = 2000

// Passes of a loop are made so quickly that the steps can outgrow an Int.
pub data Effort { cuts_tried: Int = 0, steps_run: i128 = 0, steps_skipped: i128 = 0 }

pub fn Effort.add(edit self, more: Effort) {
  @cuts_tried = @cuts_tried.saturating_add(more.cuts_tried)
  @steps_run = @steps_run.checked_add(more.steps_run) else i128.max_value()
  @steps_skipped = @steps_skipped.checked_add(more.steps_skipped) else i128.max_value()
}

// A change that keeps the crash, and how long the reader then takes. Only this module can make one.
pub type Kept { pub readonly change: Change, pub readonly steps: Int }

pub data Finding {
  kept: Kept? = none,
  effort: Effort = Effort {},

  // The search stopped early, at a trial that has used up its steps or, in a batch, that may do so.
  is_unsettled: Bool = false,
}

fn Finding.count(edit self, attempt: Trial) {
  @effort.add(Effort {
    cuts_tried: 1,
    steps_run: attempt.steps_run(),
    steps_skipped: attempt.steps_skipped,
  })
}

// What's known of the run on the best input. A search may add to it.
pub data Shortcuts {
  saved: Snapshots,
  known: Legs = Legs(),

  // Surveying the legs costs about as much as a trace, so it's done once at most for each.
  may_survey: Bool = true,
}

// All that a trial needs, apart from the shortcuts.
pub data Judge {
  code: read Code,
  bytes: [u8],
  mender: read Mender?,
  crash: read Crash,
  steps_to_crash: Steps,
  caller_count: Size,
  step_limit: Steps,

  // A crowd can't tell that it's stuck, so it may be stopped sooner.
  crowd_limit: Steps,

  // Whether to stop at the first trial that uses up its steps. The cores of a batch can't stop each
  // other, so a batch then runs nothing past `crowd_limit`.
  watches_for_hang: Bool,
  core_count: Size,
} where bytes.size <= input.max_size and core_count > 0

fn Judge.route(self, change: Change, help: Shortcuts) -> Route {
  Route {
    known: help.known,
    change,
    base: proof_only(legs.Base { reader: @code.reader, bytes: @bytes }),
  }
}

// Returns a trial that starts from the last snapshot that suits a change.
fn Judge.begin(self, change: Change, help: Shortcuts) -> Trial {
  proved require help.are_of(@code.reader, @bytes) and change.is_for(@bytes.size)
  claim @is_true_of(change, result, none)

  moment = help.saved.latest(change.unchanged(), @step_limit)
  proof moment_suits(self, help.saved, moment, change)
  Trial(moment)
}

fn Judge.advance(
  self,
  change: Change,
  edit attempt: Trial,
  budget: Steps,
  help: Shortcuts,
) -> Outcome? {
  proved require help.are_of(@code.reader, @bytes) and @is_true_of(change, attempt, none)
  claim @is_true_of(change, attempt, result)
  claim if result is none { attempt.machine.steps > (old attempt).machine.steps }

  route = @route(change, help)
  attempt.advance(@code, Input.changed(@bytes, change), @step_limit, budget, route)
}

fn Judge.keeps(self, attempt: Trial, outcome: Outcome) -> Bool {
  claim result == crash.is_crash(attempt.machine.end(outcome), @crash, @caller_count)

  outcome is :faulted(kind) and @is_the_crash(kind, attempt.machine.address, attempt.machine.calls)
}

fn Judge.is_the_crash(self, kind: FaultKind, address: u32, calls: [u32]) -> Bool {
  kind == @crash.kind
    and address == @crash.address
    and calls.last_items(@caller_count) == @crash.callers
}

type Running { change: Change, attempt: Trial, outcome: Outcome? = none }

// This suits windows of which one is likely to have a good cut. Changes are planned one at a time,
// and only those whose trials turn out to be long are run side by side.
pub fn Judge.search_in_turn(
  self,
  plan: Sweep,
  first: Size,
  end: Size,
  edit help: Shortcuts,
  spacing: Steps,
) -> Finding {
  require spacing > 0
  proved require help.are_of(@code.reader, @bytes)
  proved require plan.end <= @bytes.size and end <= plan.window_count()
  claim help.are_of(@code.reader, @bytes) and @has_found(result, @goal().verdict(plan, first, end))

  var finding = Finding {}, running = List<Running>()
  for index in first..end {
    invariant @first_running(running) == @goal().verdict(plan, first, index)

    spec before_window = @goal().verdict(plan, first, index)
    cuts = plan.cuts_in(index)
    for cuts_done, cut in cuts {
      invariant help.are_of(@code.reader, @bytes) and @are_true(running) and finding.kept is none
      invariant @first_running(running)
        == (before_window else @goal().first_for_cuts(plan, cuts[..cuts_done]))

      spec before_cut = @first_running(running)
      changes = plan.changes_for(cut, @bytes, @mender)
      spec planned = changes
      for done, change in take changes {
        invariant @first_running(running) == (before_cut else @goal().first_good(planned[..done]))

        help.saved.extend(@code, @bytes, change.unchanged(), @step_limit, spacing)
        var attempt = @begin(change, help)
        outcome = @advance(change, edit attempt, short_work, help)
        running.push(Running { change, attempt, outcome })
        @run_down(edit running, @core_count - 1, edit finding, edit help)
        if finding.is_unsettled { return finding }
        if finding.kept is not none {
          proof {
            goals.first_good_of_both(@goal(), planned[..done + 1], planned[done + 1..])
            goals.first_for_cuts_stays(@goal(), plan, cuts, cuts_done + 1)
            goals.verdicts_join(@goal(), plan, first, index + 1, end)
          }

          return finding
        }
      }
    }
  }

  @run_down(edit running, 0, edit finding, edit help)
  finding
}

// Runs trials until no more than `most` are left. Once a change is kept, later ones are dropped,
// and earlier ones are run to their ends, since they'd take its place.
fn Judge.run_down(
  self,
  edit running: List<Running>,
  most: Size,
  edit finding: Finding,
  edit help: Shortcuts,
) {
  proved require help.are_of(@code.reader, @bytes) and @are_true(running) and finding.kept is none
  proved require not finding.is_unsettled
  spec wanted = @first_running(old running)
  claim help.are_of(@code.reader, @bytes) and @are_true(running)
  claim if finding.kept is none and not finding.is_unsettled {
    @first_running(running) == wanted and running.size <= most
  } else {
    @has_found(finding, wanted)
  }

  loop {
    invariant help.are_of(@code.reader, @bytes)
      and @are_true(running)
      and @goal().is_true(finding.kept)
    invariant (@first_running(running) else finding.kept?.change) == wanted
    invariant not finding.is_unsettled
    decreases (running.size, running.first()?.steps_left() else 0)

    @drop_ended(edit running, edit finding)
    if finding.is_unsettled { return }
    if running.size <= (if finding.kept is none { most } else { 0 }) { return }
    if help.may_survey and running.any(one => one.attempt.steps_run() > @steps_to_crash / 16) {
      help.known = Legs.of_run(@code, @bytes, help.saved, @steps_to_crash)
      help.may_survey = false
    }

    spec before = running
    running.parallel_each((_, edit one) => {
      invariant running.size == before.size and @are_true(running)
      invariant every i in 0..running.size { running[i].change == before[i].change }

      one.outcome = @advance(one.change, edit one.attempt, round_work, help)
    })

    proof same_changes_are_judged_alike(self, before, running)
  }
}

// Takes the trials that have ended off the list. If one keeps the crash, so are all after it.
fn Judge.drop_ended(self, edit running: List<Running>, edit finding: Finding) {
  proved require @are_true(running) and @goal().is_true(finding.kept)
  claim @are_true(running) and @goal().is_true(finding.kept)
  claim (@first_running(running) else finding.kept?.change)
    == (@first_running(old running) else (old finding).kept?.change)
  claim running.size < (old running).size or running == old running
  claim every one in running { one.outcome is none }
  claim if finding.is_unsettled { @watches_for_hang or (old finding).is_unsettled }

  spec all = running
  for done, one in running.take() {
    invariant @first_running(running) == @first_running(all[..done])
    invariant running.size < done or running == all[..done]

    prove all[..done + 1][..done] == all[..done]
    outcome = one.outcome else {
      running.push(one)
      continue
    }

    finding.count(one.attempt)
    if @watches_for_hang and outcome is :out_of_steps { finding.is_unsettled = true }
    if @keeps(one.attempt, outcome) {
      proof first_running_stays(self, all, done + 1)
      finding.kept = Kept { change: one.change, steps: one.attempt.machine.steps }
      break
    }
  }
}

// This suits windows that are all likely to be refused. Each core plans and tries batches of them.
pub fn Judge.search_in_batches(
  self,
  plan: Sweep,
  first: Size,
  end: Size,
  help: Shortcuts,
) -> Finding {
  proved require help.are_of(@code.reader, @bytes)
  proved require plan.end <= @bytes.size and end <= plan.window_count()
  require first < end
  claim @has_found(result, @goal().verdict(plan, first, end))

  batch_size = min((end - first).ceil_div(@core_count), rows.max_lanes)
  findings = parallel.filled_by((end - first).ceil_div(batch_size), batch => {
    start = first + batch * batch_size
    @search_batch(plan, start, min(start + batch_size, end), help)
  })

  var total = Finding {}
  for batch, finding in take findings {
    invariant @has_found(total, @goal().verdict(plan, first, min(first + batch * batch_size, end)))

    proof goals.verdicts_join(
      @goal(),
      plan,
      first,
      first + batch * batch_size,
      min(first + batch * batch_size + batch_size, end),
    )
    total.effort.add(finding.effort)
    if total.kept is none and not total.is_unsettled {
      (total.kept, total.is_unsettled) = (finding.kept, finding.is_unsettled)
    }
  }

  total
}

fn Judge.search_batch(self, plan: Sweep, first: Size, end: Size, help: Shortcuts) -> Finding {
  proved require help.are_of(@code.reader, @bytes)
  proved require plan.end <= @bytes.size and end <= min(plan.window_count(), first + rows.max_lanes)
  claim @has_found(result, @goal().verdict(plan, first, end))

  var changes = List<Change>()
  for index in first..end {
    invariant @goal().first_good(changes) == @goal().verdict(plan, first, index)
    invariant @can_try(changes) and changes.size <= (index - first) * changes_per_window

    cuts = plan.cuts_in(index)
    for done, cut in cuts {
      invariant @goal().first_good(changes)
        == (@goal().verdict(plan, first, index) else @goal().first_for_cuts(plan, cuts[..done]))
      invariant changes.size <= (index - first) * changes_per_window + done * sweep.max_changes

      more = plan.changes_for(cut, @bytes, @mender)
      proof goals.first_good_of_both(@goal(), changes, more)
      changes.append(more)
    }
  }

  @search_changes(changes, help)
}

fn Judge.search_changes(self, changes: [Change], help: Shortcuts) -> Finding {
  proved require help.are_of(@code.reader, @bytes) and @can_try(changes)
  claim @has_found(result, @goal().first_good(changes))

  // Most trials are over at once. The rest are left until a crowd has had a go at them.
  var finding = Finding {}, undecided = List<Size>()
  spec var count = changes.size
  for index, change in changes {
    invariant @has_all_good(undecided, changes, index)
      and finding.kept is none
      and count == changes.size

    var attempt = @begin(change, help)
    outcome = @unless_watched_for(@advance(change, edit attempt, glance_work, help)) else {
      undecided.push(index)
      continue
    }

    finding.count(attempt)
    if @keeps(attempt, outcome) {
      finding.kept = Kept { change, steps: attempt.machine.steps }
      spec count = index
      break
    }
  }

  spec at_a_glance = finding.kept

  while @refuse_as_crowd(changes, edit undecided, help, edit finding.effort, proof_only(count)) {
    invariant @has_all_good(undecided, changes, count) and finding.kept == at_a_glance
    decreases undecided.size
  }

  for done, index in undecided {
    invariant finding.kept == at_a_glance
      and every earlier in 0..done { not @goal().is_met_by(changes[undecided[earlier]]) }

    change = changes[index]
    var attempt = @begin(change, help)
    ending = @finish_in_batch(change, edit attempt, help)
    finding.count(attempt)
    outcome = ending else return Finding { effort: finding.effort, is_unsettled: true }
    if @keeps(attempt, outcome) {
      proof goals.first_good_is_at(@goal(), changes, index)
      finding.kept = Kept { change, steps: attempt.machine.steps }
      return finding
    }
  }

  proof if count < changes.size { goals.first_good_is_at(@goal(), changes, count) }
  finding
}

fn Judge.unless_watched_for(self, outcome: Outcome?) -> Outcome? {
  if @watches_for_hang and outcome is some(:out_of_steps) { none } else { outcome }
}

// Returns none for a trial that has to be run in turn.
fn Judge.finish_in_batch(self, change: Change, edit attempt: Trial, help: Shortcuts) -> Outcome? {
  proved require help.are_of(@code.reader, @bytes) and @is_true_of(change, attempt, none)
  claim if result is none { @watches_for_hang } else { @is_true_of(change, attempt, result) }

  if not @watches_for_hang {
    return attempt.finish(@code, Input.changed(@bytes, change), @step_limit, @route(change, help))
  }

  while attempt.machine.steps <= @crowd_limit {
    decreases machine.most_steps - attempt.machine.steps

    outcome = @advance(change, edit attempt, round_work, help)
    if outcome is not none { return @unless_watched_for(outcome) }
  }

  none
}

// Runs some of the undecided changes as a crowd, and returns whether it took any off the list.
// A crowd only ever refuses. If it crashes in the right way, its members are each tried alone.
fn Judge.refuse_as_crowd(
  self,
  changes: [Change],
  edit undecided: List<Size>,
  help: Shortcuts,
  edit effort: Effort,
  count: ProofOnly<Int>,
) -> Bool {
  proved require help.are_of(@code.reader, @bytes) and @can_try(changes)
  proved require @has_all_good(undecided, changes, count)
  claim @has_all_good(undecided, changes, count)
  claim if result { undecided.size < (old undecided).size }

  if undecided.size < crowd.min_lanes { return false }
  sample = changes[undecided[undecided.size / 2]]
  members = undecided
    .filter(index => changes[index].cut.size() == sample.cut.size())
    .first_items(rows.max_lanes)
  if members.size < crowd.min_lanes or not @is_hard_work(sample, help) { return false }

  var unchanged = sample.unchanged()
  for done, member in members {
    invariant every one in members[..done] {
      one < changes.size and unchanged <= changes[one].unchanged()
    }

    unchanged = min(unchanged, changes[member].unchanged())
  }

  start = help.saved.latest(unchanged, @crowd_limit)
  ending = crowd.run(@code, @bytes, changes, members, start, @crowd_limit) else return false
  is_refused = match ending.outcome {
    :halted => true
    :out_of_steps => @crowd_limit == @step_limit and not @watches_for_hang
    :faulted(kind) => not @is_the_crash(kind, ending.address, ending.calls)
  }

  if not is_refused { return false }
  prove every member in ending.members {
    member < changes.size and not @goal().is_met_by(changes[member])
  } by {
    moment_suits(self, help.saved, start, changes[member])
    crowd_refuses_rightly(self, ending, start, changes[member])
  }

  (refused, size_before) = (Set.of(ending.members), undecided.size)
  undecided.retain(index => not refused.has(index))
  effort.add(Effort {
    cuts_tried: refused.size,
    steps_run: i128(refused.size) * (ending.steps - start.steps),
    steps_skipped: i128(refused.size) * start.steps,
  })

  undecided.size < size_before
}

// A crowd can't skip a loop's passes, so it's no help with trials that are short or mostly skipped.
fn Judge.is_hard_work(self, change: Change, help: Shortcuts) -> Bool {
  proved require help.are_of(@code.reader, @bytes) and change.is_for(@bytes.size)

  var attempt = @begin(change, help)
  @advance(change, edit attempt, sample_work, help) is none
    and attempt.steps_run() < 8 * sample_work
}
