// Checks what's promised of every reduction, by plain runs on plain copies.
import ./crash { Setup }
import ./plain_reducer
import ./reducer

// Returns the small file.
pub fn checked_reduction(
  setup: Setup,
  original: [u8],
  leaves_checksums: Bool = false,
  blank: u8? = none,
) -> List<u8> {
  var warnings = 0
  best = reducer.reduce(setup, original, core_count: 3, leaves_checksums, blank, (_, _) => {
    warnings += 1
  })

  wanted = setup.run(original).ending
  expect wanted == :crashed(best.crash) and setup.run(best.bytes).ending == wanted
  expect best.bytes.size <= original.size and warnings <= 1
  expect best.bytes == plain_reducer.reduce(setup, original, leaves_checksums, blank)
  for at, byte in best.bytes {
    (before, after) = (best.bytes[..at], best.bytes[at + 1..])
    ending = setup.run(concat([before, after])).ending
    expect ending != wanted and (ending is not :out_of_steps or warnings == 1)
    if blank is some(value) and byte != value {
      expect setup.run(concat([before, [value], after])).ending != wanted
    }
  }

  best.bytes
}
