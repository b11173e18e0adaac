import ./fixtures { cases_of, job_of, test_named }

fn tally_cases(cases: [Case]) -> Map<TestId, Tally> {
  var tallies = Map<TestId, Tally>()
  add_cases(edit tallies, proof_only([]), cases)
  tallies
}

test "a skipped test has no pass, and a missing one has no tally" {
  tallies = tally_cases(cases_of("a+ b? a- a~ a+"))
  expect tallies.get(test_named("a")) == Tally { passes: 2, failures: 1, passes_on_retry: 1 }
  expect tallies.get(test_named("b")) == Tally {}
  expect not tallies.has(test_named("c"))
}

fn distrust_of(ending: builds.Ending, failed: Size, passed: Size, skipped: Size) -> Distrust? {
  job = job_of("test", 1, 0, 5, ending)
  marks = "-".repeat(failed) + "+".repeat(passed) + "?".repeat(skipped)
  words = List.filled_by(marks.size, index => "t{index}{Char(marks[index])}").join(" ")
  distrust([Reading { job, has_report: true, tallies: tally_cases(cases_of(words)) }])[0]
}

test distrust_of {
  :succeeded, 0, 20, 0    => none
  :failed, 9, 0, 0        => none
  :failed, 10, 10, 0      => none
  :failed, 10, 9, 50      => :most_tests_failed
  :timed_out, 1, 5, 0     => none
  :canceled, 1, 5, 0      => :canceled
  :machine_lost, 0, 20, 0 => :machine_lost
  :setup_failed, 0, 0, 0  => :setup_failed
}

fn distrust_of_first(jobs: [Job]) -> Distrust? {
  distrust(jobs.map(job => Reading { job, has_report: false, tallies: Map() }))[0]
}

test "jobs that can't be told apart aren't compared" {
  job = job_of("test", 1, 0, 5)
  expect distrust_of_first([job, job_of("test", 1, 1, 6)]) == :shares_its_name
  expect distrust_of_first([job, Job { ..job, runner: "windows" }, job_of("test", 2, 7, 9)]) is none
}
