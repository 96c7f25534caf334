import ./samples { event, no, stall }

test "a sequence reads as a sentence" {
  expect sentence(stall())
    == "Tight turn, then wheel slip within 3 s, "
      + "then stop within 5 s with no obstacle seen in between."
  expect sentence([]) == ""
}

test "a step after an absence says what it counts from" {
  expect sentence([event(:stop), no(:restart, 10), event(:help, within: 20)])
    == "Stop, then no restart for 10 s, then call for help within 20 s of the stop."
  expect sentence([no(:turn, 8), event(:ramp, without: [:stop])])
    == "No tight turn for 8 s after the run's start, then ramp."
}
