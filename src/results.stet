// Adds up what one job's reports say, and decides which of a run's jobs can be believed.
import ./builds { Job }
import ./junit { Case, Status, TestId }

// What one job says of one test. A name can appear more than once in a job, if the runner retried
// it or several tests share it. A test that was only skipped has all zeros.
pub data Tally { passes: Size = 0, failures: Size = 0, passes_on_retry: Size = 0 }

pub fn Tally.has_pass(self) -> Bool { @passes > 0 or @passes_on_retry > 0 }
pub fn Tally.has_failure(self) -> Bool { @failures > 0 }
pub fn Tally.did_run(self) -> Bool { @has_pass() or @has_failure() }

// Other claims use these three, so a slip in one would otherwise change the claims with the code.
claim every tally: Tally {
  passes = tally.passes + tally.passes_on_retry
  tally.has_pass() == (passes != 0)
    and tally.has_failure() == (tally.failures != 0)
    and tally.did_run() == (passes + tally.failures != 0)
}

// Adds one report's cases to the tallies of the job's `earlier` ones.
pub fn add_cases(edit tallies: Map<TestId, Tally>, earlier: ProofOnly<List<Case>>, cases: [Case]) {
  proved require are_tallies_of(tallies, earlier)

  // A test has just the passes and failures that are in the reports, so a missing one has none.
  claim are_tallies_of(tallies, earlier + cases)

  for done, case in cases {
    invariant are_tallies_of(tallies, earlier + cases[..done])

    edit tally = tallies.get_or_insert(case.test, Tally {})
    match case.status {
      :passed => tally.passes += 1
      :failed => tally.failures += 1
      :passed_on_retry => tally.passes_on_retry += 1
      :skipped => {}
    }
  }
}

pub spec fn are_tallies_of(tallies: Map<TestId, Tally>, cases: [Case]) -> Bool {
  every test: TestId {
    tallies.has(test) == has_case(cases, test)
      and is_tally_of(tallies.get(test) else Tally {}, test, cases)
  }
}

pub spec fn has_case(cases: [Case], test: TestId) -> Bool {
  any case in cases { case.test == test }
}

pub spec fn is_tally_of(tally: Tally, test: TestId, cases: [Case]) -> Bool {
  tally.passes == count_of(cases, test, :passed)
    and tally.failures == count_of(cases, test, :failed)
    and tally.passes_on_retry == count_of(cases, test, :passed_on_retry)
}

spec fn count_of(cases: [Case], test: TestId, status: Status) -> Int {
  cases.count(case => case.test == test and case.status == status)
}

// What one job's own reports say.
pub data Reading { job: Job, has_report: Bool, tallies: Map<TestId, Tally> }

// Why a job's results say nothing about any one test.
pub table Distrust  | is_machine_failure: Bool | description: Str {
  machine_lost      | true                     | "the machine was lost"
  setup_failed      | true                     | "the machine couldn't be set up"
  most_tests_failed | true                     | "most of its tests failed at once"
  canceled          | false                    | "it was canceled"
  unfinished        | false                    | "it hasn't finished"
  shares_its_name   | false                    | "another job has the same name, so its platform is unknown"
  repeats_failures  | false                    | "it repeats the failures of a job that was set aside"
}

// With fewer failures than this, a small suite's tests may well be at fault themselves.
const min_mass_failures = 10

// Returns why each of a run's jobs is set aside, or none for one that counts.
pub fn distrust(readings: [Reading]) -> List<Distrust?> {
  claim result.size == readings.size
  claim every at, reason in result { (reason is none) == is_believable(readings[at], readings) }
  claim every at, reason in result {
    (reason == :most_tests_failed) == ended_in_mass_failure(readings[at])
  }

  failed_most = readings.map(reading => reading.has_failed_most())
  List.filled_by(readings.size, at => reason_for(at, readings, failed_most))
}

// Where several reasons apply, the first one here is given.
fn reason_for(at: Size, readings: [Reading], failed_most: [Bool]) -> Distrust? {
  require at < readings.size, failed_most.size == readings.size
  proved require every index, each in readings { failed_most[index] == ended_in_mass_failure(each) }
  claim (result is none) == is_believable(readings[at], readings)
  claim (result == :most_tests_failed) == failed_most[at]

  reading = readings[at]
  match reading.job.ending {
    :machine_lost => return :machine_lost
    :setup_failed => return :setup_failed
    :canceled => return :canceled  // Runners report the test that was interrupted as a failure.
    :unfinished => return :unfinished
    :succeeded | :failed | :timed_out => {}
  }

  if failed_most[at] { return :most_tests_failed }
  if shares_its_name(reading.job, readings) { return :shares_its_name }
  for index, earlier in readings {
    if failed_most[index] and reading.repeats(earlier) { return :repeats_failures }
  }

  none
}

// True if the job ran its tests, and most of them failed.
fn Reading.has_failed_most(self) -> Bool {
  claim result == ended_in_mass_failure(self)

  failed = @tallies.count((_, tally) => tally.has_failure())
  ran = @tallies.count((_, tally) => tally.did_run())
  @job.ending is :succeeded | :failed | :timed_out
    and failed >= min_mass_failures
    and failed > ran - failed
}

// Once one attempt has run two jobs of a name and runner, any other attempt's could be either.
fn shares_its_name(job: Job, readings: [Reading]) -> Bool {
  claim result == not has_known_platform(job, readings)

  readings.any(each => {
    have_same_name_and_runner(each.job, job)
      and readings.count(other => {
        other.job.attempt == each.job.attempt and have_same_name_and_runner(other.job, job)
      }) > 1
  })
}

fn have_same_name_and_runner(a: Job, b: Job) -> Bool { a.name == b.name and a.runner == b.runner }

// Nothing says which jobs only merge others' reports. So a job is taken to have merged another's if
// it came afterwards and has all of its failures, unless it's that job's own rerun.
fn Reading.repeats(self, earlier: Reading) -> Bool {
  claim result == has_failures_after(self, earlier)

  earlier.job.name != @job.name
    and earlier.job.finished is some(end)
    and end <= @job.started
    and earlier.tallies.all((test, tally) => {
      not tally.has_failure() or (@tallies.get(test) is some(own) and own.has_failure())
    })
}

// True just if the job's results count. A bad machine's failures don't come back in a later job.
pub spec fn is_believable(reading: Reading, readings: [Reading]) -> Bool {
  reading.job.ending is :succeeded | :failed | :timed_out
    and not has_mass_failure(reading.tallies)
    and has_known_platform(reading.job, readings)
    and not any earlier in readings {
      ended_in_mass_failure(earlier) and has_failures_after(reading, earlier)
    }
}

// Throughout its run, this job's name and runner stand for only one job.
spec fn has_known_platform(job: Job, readings: [Reading]) -> Bool {
  every each in readings {
    readings.count(
      other => other.job.attempt == each.job.attempt
        and other.job.name == job.name
        and other.job.runner == job.runner
    ) <= 1
  }
}

spec fn has_failures_after(later: Reading, earlier: Reading) -> Bool {
  earlier.job.name != later.job.name
    and earlier.job.finished is some(end)
    and end <= later.job.started
    and every test, tally in earlier.tallies {
      if tally.failures > 0 {
        later.tallies.get(test) is some(again) and again.failures > 0
      }
    }
}

pub spec fn ended_in_mass_failure(reading: Reading) -> Bool {
  reading.job.ending is :succeeded | :failed | :timed_out and has_mass_failure(reading.tallies)
}

pub spec fn has_mass_failure(tallies: Map<TestId, Tally>) -> Bool {
  is_mass_failure(failed_count(tallies), ran_count(tallies))
}

pub spec fn is_mass_failure(failed: Int, ran: Int) -> Bool { failed >= 10 and 2 * failed > ran }

pub spec fn failed_count(tallies: Map<TestId, Tally>) -> Int {
  tallies.entry_list().count(entry => entry.value.has_failure())
}

pub spec fn ran_count(tallies: Map<TestId, Tally>) -> Int {
  tallies.entry_list().count(entry => entry.value.did_run())
}
