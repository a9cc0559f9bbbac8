// Three trials that count up to the highest --max-steps get this far.
test "the steps of all trials may be more than an Int holds" {
  var effort = Effort {}
  for _ in 0..3 {
    effort.add(Effort { cuts_tried: 1, steps_run: 1 << 62, steps_skipped: 1 << 62 })
  }

  expect effort.steps_run / 3 == 1 << 62 and effort.steps_skipped == effort.steps_run
}
