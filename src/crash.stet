// What it means for two runs to crash in the same way.
import ./input { Input }
import ./machine { FaultKind, Machine, Outcome, Steps }
import ./program { Program }

// The callers are the addresses of `call` instructions, outermost first.
pub data Crash { kind: FaultKind, address: u32, callers: List<u32> }

// All that decides how an input counts.
pub data Setup { reader: Program, caller_count: Size, max_steps: Steps }

pub type Ending = halted | out_of_steps | crashed(Crash)

pub data Run { ending: Ending, steps: Int }

// Sums up a run that has stopped.
pub fn Run.of(stopped: Machine, outcome: Outcome, caller_count: Size) -> Run {
  claim (result.ending is :crashed(_)) == (outcome is :faulted(_))
  claim if result.ending is :crashed(crash) {
    outcome == :faulted(crash.kind)
      and crash.address == stopped.address
      and crash.callers == stopped.calls[max(stopped.calls.size - caller_count, 0)..]
  }

  ending: Ending = match outcome {
    :halted => :halted
    :out_of_steps => :out_of_steps
    :faulted(kind) => {
      callers = stopped.calls.last_items(caller_count)
      :crashed(Crash { kind, address: stopped.address, callers })
    }
  }

  Run { ending, steps: stopped.steps }
}

// Runs the reader from its first instruction, with no snapshots.
pub fn Setup.run(self, bytes: [u8]) -> Run {
  var machine = Machine(@reader)
  outcome = machine.run(@reader, Input.whole(bytes), @max_steps)
  Run.of(machine, outcome, @caller_count)
}
