// Adds up what one job's reports say, and decides whether the job can be believed.
import ./builds { Job }
import ./junit { Case, Status, TestId }

// What one job says of one test. A name can appear more than once in a job, if the runner retried
// it or several tests share it. A test that was only skipped has all zeros.
pub data Tally { passes: Size = 0, failures: Size = 0, passes_on_retry: Size = 0 }

pub fn Tally.has_pass(self) -> Bool { @passes > 0 or @passes_on_retry > 0 }
pub fn Tally.has_failure(self) -> Bool { @failures > 0 }
pub fn Tally.did_run(self) -> Bool { @has_pass() or @has_failure() }

pub fn tally_cases(cases: [Case]) -> Map<TestId, Tally> {
  // A test has just the passes and failures that are in the reports, so a missing one has none.
  claim every test: TestId { is_tally_of(result.get(test) else Tally {}, test, cases) }

  var tallies = Map<TestId, Tally>()
  for done, case in cases {
    invariant every test: TestId {
      is_tally_of(tallies.get(test) else Tally {}, test, cases[..done])
    }

    edit tally = tallies.get_or_insert(case.test, Tally {})
    match case.status {
      :passed => tally.passes += 1
      :failed => tally.failures += 1
      :passed_on_retry => tally.passes_on_retry += 1
      :skipped => {}
    }
  }

  tallies
}

spec fn is_tally_of(tally: Tally, test: TestId, cases: [Case]) -> Bool {
  tally.passes == count_of(cases, test, :passed)
    and tally.failures == count_of(cases, test, :failed)
    and tally.passes_on_retry == count_of(cases, test, :passed_on_retry)
}

spec fn count_of(cases: [Case], test: TestId, status: Status) -> Int {
  cases.count(case => case.test == test and case.status == status)
}

// Why a job's results say nothing about any one test.
pub table Distrust  | is_machine_failure: Bool | description: Str {
  machine_lost      | true                     | "the machine was lost"
  setup_failed      | true                     | "the machine couldn't be set up"
  most_tests_failed | true                     | "most of its tests failed at once"
  canceled          | false                    | "it was canceled"
  unfinished        | false                    | "it hasn't finished"
  shares_its_name   | false                    | "another job has the same name, so its platform is unknown"
}

// With fewer failures than this, a small suite's tests may well be at fault themselves.
const min_mass_failures = 10

pub fn distrust(job: Job, run_jobs: [Job], tallies: Map<TestId, Tally>) -> Distrust? {
  claim if job.ending is :machine_lost | :setup_failed { result is not none }

  failed = tallies.count((_, tally) => tally.has_failure())
  ran = tallies.count((_, tally) => tally.did_run())
  namesakes = run_jobs.count(other => {
    other.attempt == job.attempt and other.name == job.name and other.runner == job.runner
  })

  match job.ending {
    :machine_lost => :machine_lost
    :setup_failed => :setup_failed
    :canceled => :canceled  // Runners report the test that was interrupted as a failure.
    :unfinished => :unfinished
    :succeeded | :failed | :timed_out => if failed >= min_mass_failures and failed > ran - failed {
      :most_tests_failed
    } else if namesakes > 1 {
      :shares_its_name
    } else {
      none
    }
  }
}
