// Finds the first of a sweep's changes that keeps the crash. Later ones are tried at the same time,
// on the guess that the earlier ones will be refused, so the answer is the same on any number of
// cores.
import parallel
import ./compiled { Code }
import ./crash { Crash }
import ./crowd
import ./input { Change, Input }
import ./legs { Legs }
import ./machine { FaultKind, Outcome, Steps }
import ./rows
import ./snapshots { Snapshots }
import ./sweep { Sweep }
import ./trial { Route, Trial }

// A trial that's still going after this much work is worth a core of its own.
const short_work = 50_000

// How much work the cores do between looks at which trials are still wanted.
const round_work = 400_000

// The work that a trial in a batch gets at first, and that a sample gets before a crowd is run.
const glance_work = 200
const sample_work = 2000

// Passes of a loop are made so quickly that the steps can outgrow an Int.
pub data Effort { cuts_tried: Int = 0, steps_run: i128 = 0, steps_skipped: i128 = 0 }

pub fn Effort.add(edit self, more: Effort) {
  @cuts_tried += more.cuts_tried
  @steps_run += more.steps_run
  @steps_skipped += more.steps_skipped
}

// A change that keeps the crash, and how long the reader then takes. Only this module can make one.
pub type Kept { pub readonly change: Change, pub readonly steps: Int }

pub data Finding { kept: Kept? = none, effort: Effort = Effort {} }

fn Finding.count(edit self, attempt: Trial) {
  @effort.add(Effort {
    cuts_tried: 1,
    steps_run: attempt.steps_run(),
    steps_skipped: attempt.steps_skipped,
  })
}

// What's known of the run on the best input. A search may add to it.
pub data Shortcuts {
  saved: Snapshots,
  known: Legs = Legs(),

  // Surveying the legs costs about as much as a trace, so it's done once at most for each.
  may_survey: Bool = true,
}

// All that a trial needs, apart from the shortcuts.
pub data Judge {
  code: read Code,
  bytes: [u8],
  crash: read Crash,
  steps_to_crash: Steps,
  caller_count: Size,
  step_limit: Steps,

  // A crowd can't tell that it's stuck, so it may be stopped sooner.
  crowd_limit: Steps,
  core_count: Size,
}

fn Judge.route(self, change: Change, help: Shortcuts) -> Route {
  Route {
    known: help.known,
    change,
    base: proof_only(legs.Base { reader: @code.reader, bytes: @bytes }),
  }
}

fn Judge.advance(
  self,
  change: Change,
  edit attempt: Trial,
  budget: Steps,
  help: Shortcuts,
) -> Outcome? {
  route = @route(change, help)
  attempt.advance(@code, Input.changed(@bytes, change), @step_limit, budget, route)
}

fn Judge.keeps(self, attempt: Trial, outcome: Outcome) -> Bool {
  outcome is :faulted(kind) and @is_the_crash(kind, attempt.machine.address, attempt.machine.calls)
}

fn Judge.is_the_crash(self, kind: FaultKind, address: u32, calls: [u32]) -> Bool {
  kind == @crash.kind
    and address == @crash.address
    and calls.last_items(@caller_count) == @crash.callers
}

type Running { change: Change, attempt: Trial, outcome: Outcome? = none }

// This suits windows of which one is likely to have a good cut. Changes are planned one at a time,
// and only those whose trials turn out to be long are run side by side.
pub fn Judge.search_in_turn(
  self,
  plan: Sweep,
  first: Size,
  end: Size,
  edit help: Shortcuts,
  spacing: Int,
) -> Finding {
  var finding = Finding {}, running = List<Running>(), changes = List<Change>()
  for index in first..end {
    for cut in plan.cuts_in(index) {
      plan.add_changes(cut, @bytes, edit changes)
      for change in changes.take() {
        help.saved.extend(@code, @bytes, change.unchanged(), @step_limit, spacing)
        var attempt = Trial(help.saved.latest(change.unchanged(), @step_limit))
        outcome = @advance(change, edit attempt, short_work, help)
        running.push(Running { change, attempt, outcome })
        @run_down(edit running, @core_count - 1, edit finding, edit help)
        if finding.kept is not none { return finding }
      }
    }
  }

  @run_down(edit running, 0, edit finding, edit help)
  finding
}

// Runs trials until no more than `most` are left. Once a change is kept, later ones are dropped,
// and earlier ones are run to their ends, since they'd take its place.
fn Judge.run_down(
  self,
  edit running: List<Running>,
  most: Size,
  edit finding: Finding,
  edit help: Shortcuts,
) {
  loop {
    for one in running.take() {
      outcome = one.outcome else {
        running.push(one)
        continue
      }

      finding.count(one.attempt)
      if @keeps(one.attempt, outcome) {
        finding.kept = Kept { change: one.change, steps: one.attempt.machine.steps }
        break
      }
    }

    if running.size <= (if finding.kept is none { most } else { 0 }) { return }
    if help.may_survey and running.any(one => one.attempt.steps_run() > @steps_to_crash / 16) {
      help.known = Legs.of_run(@code, @bytes, help.saved, @steps_to_crash)
      help.may_survey = false
    }

    running.parallel_each((_, edit one) => {
      one.outcome = @advance(one.change, edit one.attempt, round_work, help)
    })
  }
}

// This suits windows that are all likely to be refused. Each core plans and tries batches of them.
pub fn Judge.search_in_batches(
  self,
  plan: Sweep,
  first: Size,
  end: Size,
  help: Shortcuts,
) -> Finding {
  batch_size = min((end - first).ceil_div(@core_count), rows.max_lanes)
  findings = parallel.filled_by((end - first).ceil_div(batch_size), batch => {
    start = first + batch * batch_size
    @search_batch(plan, start, min(start + batch_size, end), help)
  })

  var total = Finding {}
  for finding in take findings {
    total.effort.add(finding.effort)
    if total.kept is none { total.kept = finding.kept }
  }

  total
}

fn Judge.search_batch(self, plan: Sweep, first: Size, end: Size, help: Shortcuts) -> Finding {
  var finding = Finding {}, changes = List<Change>()
  for index in first..end {
    for cut in plan.cuts_in(index) { plan.add_changes(cut, @bytes, edit changes) }
  }

  // Most trials are over at once. The rest are left until a crowd has had a go at them.
  var undecided = List<Size>()
  for index, change in changes {
    var attempt = Trial(help.saved.latest(change.unchanged(), @step_limit))
    outcome = @advance(change, edit attempt, glance_work, help) else {
      undecided.push(index)
      continue
    }

    finding.count(attempt)
    if @keeps(attempt, outcome) {
      finding.kept = Kept { change, steps: attempt.machine.steps }
      break
    }
  }

  while @refuse_as_crowd(changes, edit undecided, help, edit finding.effort) {}
  for index in undecided {
    change = changes[index]
    var attempt = Trial(help.saved.latest(change.unchanged(), @step_limit))
    outcome =
      attempt.finish(@code, Input.changed(@bytes, change), @step_limit, @route(change, help))

    finding.count(attempt)
    if @keeps(attempt, outcome) {
      finding.kept = Kept { change, steps: attempt.machine.steps }
      break
    }
  }

  finding
}

// Runs some of the undecided changes as a crowd, and returns whether it took any off the list.
// A crowd only ever refuses. If it crashes in the right way, its members are each tried alone.
fn Judge.refuse_as_crowd(
  self,
  changes: [Change],
  edit undecided: List<Size>,
  help: Shortcuts,
  edit effort: Effort,
) -> Bool {
  if undecided.size < crowd.min_lanes { return false }
  sample = changes[undecided[undecided.size / 2]]
  members = undecided
    .filter(index => changes[index].cut.size() == sample.cut.size())
    .first_items(rows.max_lanes)
  if members.size < crowd.min_lanes or not @is_hard_work(sample, help) { return false }

  var unchanged = sample.unchanged()
  for member in members { unchanged = min(unchanged, changes[member].unchanged()) }
  start = help.saved.latest(unchanged, @crowd_limit)
  ending = crowd.run(@code, @bytes, changes, members, start, @crowd_limit) else return false
  is_refused = match ending.outcome {
    :halted => true
    :out_of_steps => @crowd_limit == @step_limit
    :faulted(kind) => not @is_the_crash(kind, ending.address, ending.calls)
  }

  if not is_refused { return false }
  refused = Set.of(ending.members)
  undecided.retain(index => not refused.has(index))
  effort.add(Effort {
    cuts_tried: refused.size,
    steps_run: i128(refused.size) * (ending.steps - start.steps),
    steps_skipped: i128(refused.size) * start.steps,
  })

  true
}

// A crowd can't skip a loop's passes, so it's no help with trials that are short or mostly skipped.
fn Judge.is_hard_work(self, change: Change, help: Shortcuts) -> Bool {
  var attempt = Trial(help.saved.latest(change.unchanged(), @step_limit))
  @advance(change, edit attempt, sample_work, help) is none
    and attempt.steps_run() < 8 * sample_work
}
