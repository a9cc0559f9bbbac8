// What it means for two runs to crash in the same way.
import ./input { Input }
import ./machine { FaultKind, Machine, Outcome, Steps }
import ./model { End }
import ./program { Program }

// The callers are the addresses of `call` instructions, outermost first.
pub data Crash { kind: FaultKind, address: u32, callers: List<u32> }

pub spec fn Crash.is_in(self, reader: Program) -> Bool {
  @address < reader.code.size and reader.has_all(@callers)
}

// All that decides how an input counts.
pub data Setup { reader: Program, caller_count: Size, max_steps: Steps }

pub type Ending = halted | out_of_steps | crashed(Crash)

pub data Run { ending: Ending, steps: Int }

// How the model says that a run from the reader's first instruction ends.
pub spec fn Setup.end_on(self, bytes: [u8]) -> End? {
  model.end_of(@reader, bytes, @max_steps, model.start(@reader))
}

// Whether a run's end has this kind of fault, faulting instruction and nearest callers.
pub spec fn is_crash(end: End?, crash: Crash, caller_count: Size) -> Bool {
  end is some(End { outcome, address, calls, .. })
    and outcome == :faulted(crash.kind)
    and address == crash.address
    and calls[max(calls.size - caller_count, 0)..] == crash.callers
}

pub spec fn Setup.gives(self, bytes: [u8], crash: Crash) -> Bool {
  is_crash(@end_on(bytes), crash, @caller_count)
}

pub fn Run.ends_in(self, crash: Crash) -> Bool { @ending is :crashed(found) and found == crash }

// Whether this is a true account of a run's end.
pub spec fn Run.tells_of(self, end: End?, caller_count: Size) -> Bool {
  match @ending {
    :out_of_steps => end is none
    :halted => end is some(halt) and halt.outcome is :halted and halt.steps == @steps
    :crashed(crash) =>
      is_crash(end, crash, caller_count) and end is some(fault) and fault.steps == @steps
  }
}

// Sums up a run that has stopped.
pub fn Run.of(stopped: Machine, outcome: Outcome, caller_count: Size) -> Run {
  claim result.tells_of(stopped.end(outcome), caller_count)
  claim (result.ending is :crashed(_)) == (outcome is :faulted(_))
  claim if result.ending is :crashed(crash) {
    outcome == :faulted(crash.kind)
      and crash.address == stopped.address
      and crash.callers == stopped.calls[max(stopped.calls.size - caller_count, 0)..]
  }

  ending: Ending = match outcome {
    :halted => :halted
    :out_of_steps => :out_of_steps
    :faulted(kind) => {
      callers = stopped.calls.last_items(caller_count)
      :crashed(Crash { kind, address: stopped.address, callers })
    }
  }

  Run { ending, steps: stopped.steps }
}

// Runs the reader from its first instruction, with no snapshots.
pub fn Setup.run(self, bytes: [u8]) -> Run {
  require bytes.size <= input.max_size
  claim never panics
  claim terminates
  claim result.tells_of(@end_on(bytes), @caller_count)

  var machine = Machine(@reader)
  outcome = machine.run(@reader, Input.whole(bytes), @max_steps)
  Run.of(machine, outcome, @caller_count)
}
