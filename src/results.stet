// Adds up what one job's reports say, and decides whether the job can be believed.
import ./builds { Job }
import ./junit { Case, Status, TestId }

// What one job says of one test. A name can appear more than once in a job, if the runner retried
// it or several tests share it. A test that was only skipped has all zeros.
pub data Tally { passes: Size = 0, failures: Size = 0, passes_on_retry: Size = 0 }

pub fn Tally.has_pass(self) -> Bool { @passes > 0 or @passes_on_retry > 0 }
pub fn Tally.has_failure(self) -> Bool { @failures > 0 }
pub fn Tally.did_run(self) -> Bool { @has_pass() or @has_failure() }

// Other claims use these three, so a slip in one would otherwise change the claims with the code.
claim every tally: Tally {
  passes = tally.passes + tally.passes_on_retry
  tally.has_pass() == (passes != 0)
    and tally.has_failure() == (tally.failures != 0)
    and tally.did_run() == (passes + tally.failures != 0)
}

// Adds one report's cases to the tallies of the job's `earlier` ones.
pub fn add_cases(edit tallies: Map<TestId, Tally>, earlier: ProofOnly<List<Case>>, cases: [Case]) {
  proved require are_tallies_of(tallies, earlier)

  // A test has just the passes and failures that are in the reports, so a missing one has none.
  claim are_tallies_of(tallies, earlier + cases)

  for done, case in cases {
    invariant are_tallies_of(tallies, earlier + cases[..done])

    edit tally = tallies.get_or_insert(case.test, Tally {})
    match case.status {
      :passed => tally.passes += 1
      :failed => tally.failures += 1
      :passed_on_retry => tally.passes_on_retry += 1
      :skipped => {}
    }
  }
}

pub spec fn are_tallies_of(tallies: Map<TestId, Tally>, cases: [Case]) -> Bool {
  every test: TestId {
    tallies.has(test) == has_case(cases, test)
      and is_tally_of(tallies.get(test) else Tally {}, test, cases)
  }
}

pub spec fn has_case(cases: [Case], test: TestId) -> Bool {
  any case in cases { case.test == test }
}

pub spec fn is_tally_of(tally: Tally, test: TestId, cases: [Case]) -> Bool {
  tally.passes == count_of(cases, test, :passed)
    and tally.failures == count_of(cases, test, :failed)
    and tally.passes_on_retry == count_of(cases, test, :passed_on_retry)
}

spec fn count_of(cases: [Case], test: TestId, status: Status) -> Int {
  cases.count(case => case.test == test and case.status == status)
}

// Why a job's results say nothing about any one test.
pub table Distrust  | is_machine_failure: Bool | description: Str {
  machine_lost      | true                     | "the machine was lost"
  setup_failed      | true                     | "the machine couldn't be set up"
  most_tests_failed | true                     | "most of its tests failed at once"
  canceled          | false                    | "it was canceled"
  unfinished        | false                    | "it hasn't finished"
  shares_its_name   | false                    | "another job has the same name, so its platform is unknown"
  repeats_failures  | false                    | "it repeats the failures of a job that was set aside"
}

// With fewer failures than this, a small suite's tests may well be at fault themselves.
const min_mass_failures = 10

pub fn distrust(job: Job, run_jobs: [Job], tallies: Map<TestId, Tally>) -> Distrust? {
  claim if job.ending is :machine_lost | :setup_failed { result is not none }
  claim (result is none) == is_believable(job, run_jobs, tallies)
  claim (result == :most_tests_failed) == ended_in_mass_failure(job, tallies)

  failed = tallies.count((_, tally) => tally.has_failure())
  ran = tallies.count((_, tally) => tally.did_run())
  match job.ending {
    :machine_lost => :machine_lost
    :setup_failed => :setup_failed
    :canceled => :canceled  // Runners report the test that was interrupted as a failure.
    :unfinished => :unfinished
    :succeeded | :failed | :timed_out => if failed >= min_mass_failures and failed > ran - failed {
      :most_tests_failed
    } else if shares_its_name(job, run_jobs) {
      :shares_its_name
    } else {
      none
    }
  }
}

// Once one attempt has run two jobs of a name and runner, any other attempt's could be either.
fn shares_its_name(job: Job, run_jobs: [Job]) -> Bool {
  run_jobs.any(each => {
    is_namesake(each, job)
      and run_jobs.count(other => other.attempt == each.attempt and is_namesake(other, job)) > 1
  })
}

fn is_namesake(a: Job, b: Job) -> Bool { a.name == b.name and a.runner == b.runner }

pub spec fn is_believable(job: Job, run_jobs: [Job], tallies: Map<TestId, Tally>) -> Bool {
  job.ending is :succeeded | :failed | :timed_out
    and not has_mass_failure(tallies)
    and has_known_platform(job, run_jobs)
}

// Throughout its run, this job's name and runner stand for only one job.
spec fn has_known_platform(job: Job, run_jobs: [Job]) -> Bool {
  every each in run_jobs {
    run_jobs.count(
      other => other.attempt == each.attempt
        and other.name == job.name
        and other.runner == job.runner
    ) <= 1
  }
}

pub spec fn ended_in_mass_failure(job: Job, tallies: Map<TestId, Tally>) -> Bool {
  job.ending is :succeeded | :failed | :timed_out and has_mass_failure(tallies)
}

pub spec fn has_mass_failure(tallies: Map<TestId, Tally>) -> Bool {
  is_mass_failure(failed_count(tallies), ran_count(tallies))
}

pub spec fn is_mass_failure(failed: Int, ran: Int) -> Bool { failed >= 10 and 2 * failed > ran }

pub spec fn failed_count(tallies: Map<TestId, Tally>) -> Int {
  tallies.entry_list().count(entry => entry.value.has_failure())
}

pub spec fn ran_count(tallies: Map<TestId, Tally>) -> Int {
  tallies.entry_list().count(entry => entry.value.did_run())
}
