// Gathers the results of many runs, test by test.
import ./builds { Job, Platform, Revision, Run }
import ./junit { Case, TestId }
import ./readings { RunReading }
import ./records { Gap, Route, RunRecord }
import ./reruns
import ./results { Distrust, Tally }
import ./sightings { Sighting }
import ./whole_runs

// A job whose results can be believed. `rerun_ms` is the rerun time that its failure caused.
pub data Trial {
  run: Run,
  job: Job,
  position: Size,  // among its run's jobs
  revision: Revision,
  platform: Platform,
  has_report: Bool,
  has_gap: Bool,  // One of its reports is already listed as missing.
  failed_tests: Size,
  rerun_ms: Int,
}

pub fn Trial.is_comparable_to(self, other: Trial) -> Bool {
  @revision == other.revision and @platform == other.platform
}

// Trials in the same line follow one another, so a later one's result replaces an earlier one's.
pub fn Trial.line(self) -> (Text, Platform) { (@run.branch, @platform) }

pub spec fn in_same_line(trials: [Trial], a: Size, b: Size) -> Bool {
  a < trials.size
    and b < trials.size
    and trials[a].run.branch == trials[b].run.branch
    and trials[a].platform == trials[b].platform
}

// True if the sighting is a pass or a failure, in the line of the trial at `at`.
pub spec fn ran_in_line(trials: [Trial], sighting: Sighting, at: Size) -> Bool {
  tally = sighting.tally
  tally.passes + tally.failures + tally.passes_on_retry > 0
    and in_same_line(trials, sighting.trial, at)
}

// Runs are numbered as they're created. Rerunning an old one doesn't make its revision newer.
pub fn Trial.order(self) -> (Int, Int) { (@run.id, @job.attempt) }

pub data SetAside { job: Job, reason: Distrust }

pub type History {
  pub readonly run_count: Size = 0,
  pub readonly trials: List<Trial> = [],
  pub readonly sightings: Map<TestId, List<Sighting>> = Map(),
  // For each run, and each platform that it's whole for, the position of one of its trials there.
  pub readonly whole: List<Size> = [],
  pub readonly set_aside: List<SetAside> = [],
  pub readonly read_gaps: List<Gap> = [],
  pub readonly used_rules: Set<Text> = Set(),
  pub readonly routes: Map<Route, Int> = Map(),  // how many artifacts took each
  // The test cases that were counted for each trial.
  pub readonly cases: ProofOnly<List<List<Case>>> = proof_only([]),
}
  // No result comes from a job whose machine was lost or never set up.
  claim every trial in @trials { trial.job.ending is not :machine_lost | :setup_failed }

  claim every _, seen in @sightings {
    every sighting in seen { sighting.trial < @trials.size }
  }

  // A test is known only if it was seen.
  claim every _, seen in @sightings { seen.size > 0 }

  // A test has one sighting in each trial that has a case for it, with just those cases' results.
  claim @cases.size == @trials.size
  claim sightings.are_just(@sightings, @cases)

  // No result comes from a job in which most tests failed.
  claim every at in 0..@trials.size {
    not results.is_mass_failure(
      sightings.failed_in(@sightings, at),
      sightings.ran_in(@sightings, at),
    )
  }

  // A trial's charge is divided by the number of tests that really failed in it.
  claim every at, trial in @trials {
    trial.failed_tests == sightings.failed_in(@sightings, at) and trial.rerun_ms >= 0
  }

  // A whole run is shown by a job that ran to its end and has a report.
  claim every at in @whole { ran_to_its_end(@trials, at) }

  // Each result is filed under its own job's revision and platform.
  claim every trial in @trials {
    trial.revision == trial.run.revision() and trial.platform == trial.run.platform_of(trial.job)
  }

spec fn ran_to_its_end(trials: [Trial], at: Size) -> Bool {
  at < trials.size and trials[at].has_report and trials[at].job.ending is :succeeded | :failed
}

pub fn History.new() -> History { History {} }

pub fn History.add(edit self, record: RunRecord) {
  spec this_run = RunReading(record)
  claim keeps_the_past(old self, self) and @run_count == old @run_count + 1
  claim are_trials_of(this_run, @trials, @cases, old @trials.size)
  claim are_whole_just_where(this_run, @trials, @whole, old @trials.size)
  claim accounts_for_jobs(this_run, @set_aside)

  // No gap is lost.
  claim every gap in record.gaps { @read_gaps.has(gap) }
  claim every gap in this_run.gaps { @read_gaps.has(gap) }

  // The new trials are charged no more than the later attempts took.
  claim charged_ms(@trials) <= charged_ms(old @trials) + reruns.spent_ms(record.jobs)

  run = RunReading(record)
  first = @trials.size
  @add_trials(run)
  @mark_whole(run, first)
  @set_aside.append(jobs_to_list(run))
  @read_gaps.extend(run.gaps)
  @used_rules.extend(record.used_rules)
  for route in record.routes { @routes.increment(route) }
  @run_count += 1
}

// Adds a trial for each job that can be believed.
fn History.add_trials(edit self, run: RunReading) {
  claim (old @trials).is_prefix_of(@trials) and (old @cases).is_prefix_of(@cases)
  claim are_trials_of(run, @trials, @cases, old @trials.size)
  claim charged_ms(@trials) <= charged_ms(old @trials) + reruns.spent_ms(run.record.jobs)

  charges = reruns.charges(run.record.jobs)
  spec first = @trials.size
  for index, reading in run.readings {
    invariant every at in first..@trials.size { @trials[at].position < index }
    invariant charged_ms(@trials) <= charged_ms(old @trials) + charges[..index].sum()
    invariant are_from(run, charges, @trials, @cases, first)
    invariant every done in 0..index {
      (run.distrust[done] is none) == has_trial(@trials, first, done)
    }

    if run.distrust[index] is not none { continue }

    trial = Trial {
      run: run.record.run,
      job: reading.job,
      position: index,
      revision: run.record.run.revision(),
      platform: run.platform_of(index),
      has_report: reading.has_report,
      has_gap: run.gaps.any(gap => gap.job == index),
      failed_tests: reading.tallies.count((_, tally) => tally.has_failure()),
      rerun_ms: charges[index],
    }

    @add_trial(trial, reading.tallies, proof_only(readings.cases_from(run.counted, index)))
  }
}

fn History.add_trial(
  edit self,
  trial: Trial,
  tallies: Map<TestId, Tally>,
  cases: ProofOnly<List<Case>>,
) {
  proved require results.are_tallies_of(tallies, cases)
  proved require not results.has_mass_failure(tallies)
  proved require trial.failed_tests == results.failed_count(tallies) and trial.rerun_ms >= 0
  proved require trial.job.ending is not :machine_lost | :setup_failed
  proved require trial.revision == trial.run.revision()
    and trial.platform == trial.run.platform_of(trial.job)

  claim @trials == old @trials + [trial] and @cases == old @cases + [cases]

  sightings.add(edit @sightings, @trials.size, tallies)
  proof sightings.stay_just(old @sightings, @sightings, @cases, tallies, cases)
  proof sightings.none_in_new_trial(old @sightings, @trials.size)
  @trials.push(trial)
  @cases = proof_only(@cases + [cases])
}

// Marks a trial on each platform that the run is whole for. Its trials begin at `first`.
fn History.mark_whole(edit self, run: RunReading, first: Size) {
  proved require are_trials_of(run, @trials, @cases, first)
  proved require every at in @whole { at < first }
  claim every at in 0..first { @whole.has(at) == (old @whole).has(at) }
  claim are_whole_just_where(run, @trials, @whole, first)

  whole = whole_runs.find(run)
  for next in first..@trials.size {
    invariant every at: Size {
      @whole.has(at)
        == ((old @whole).has(at) or (first <= at < next and whole.has(@trials[at].position)))
    }

    if whole.has(@trials[next].position) { @whole.push(next) }
  }

  prove every position in whole { has_trial(@trials, first, position) }
  prove every position in whole {
    any at in @whole {
      first <= at < @trials.size and @trials[at].position == position
    }
  }
}

// A job is listed as set aside if that leaves out a report, or if its machine failed.
fn jobs_to_list(run: RunReading) -> List<SetAside> {
  claim accounts_for_jobs(run, result)

  var listed = List<SetAside>()
  for index, reading in run.readings {
    reason = run.distrust[index] else continue
    if reading.has_report or reason.is_machine_failure {
      listed.push(SetAside { job: reading.job, reason })
    }
  }

  listed
}

// What was there is left as it was.
spec fn keeps_the_past(before: History, after: History) -> Bool {
  before.trials.is_prefix_of(after.trials)
    and before.cases.is_prefix_of(after.cases)
    and before.read_gaps.is_prefix_of(after.read_gaps)
    and before.set_aside.is_prefix_of(after.set_aside)
    and every at in 0..before.trials.size { after.whole.has(at) == before.whole.has(at) }
}

// The trials from `first` on are just the run's jobs that can be believed.
spec fn are_trials_of(run: RunReading, trials: [Trial], cases: [List<Case>], first: Size) -> Bool {
  are_from(run, reruns.charges(run.record.jobs), trials, cases, first)
    and every index, reason in run.distrust { (reason is none) == has_trial(trials, first, index) }
}

// Each trial from `first` on is a different job of the run, with that job's own charge and gaps. It
// has the cases of that job's own files, without those that were carried over.
spec fn are_from(
  run: RunReading,
  charges: [Int],
  trials: [Trial],
  cases: [List<Case>],
  first: Size,
) -> Bool {
  every at in first..trials.size {
    trial = trials[at]
    trial.run == run.record.run
      and run.record.jobs.get(trial.position) == trial.job
      and charges.get(trial.position) == trial.rerun_ms
      and trial.has_gap == (any gap in run.gaps { gap.job == trial.position })
      and trial.has_report == (any file in run.counted { file.job == trial.position })
      and at < cases.size
      and cases[at] == readings.cases_from(run.counted, trial.position)
      and every earlier in first..at { trials[earlier].position != trial.position }
  }
}

spec fn has_trial(trials: [Trial], first: Size, position: Int) -> Bool {
  any at in first..trials.size { trials[at].position == position }
}

// Of the trials from `first` on, `whole` has one on each platform that the run is whole for, and no
// others.
spec fn are_whole_just_where(run: RunReading, trials: [Trial], whole: [Size], first: Size) -> Bool {
  (every at in whole {
    at < first or (at < trials.size and whole_runs.is_whole_for(run, trials[at].platform))
  })
    and (every index in 0..run.readings.size {
      platform = run.platform_of(index)
      if whole_runs.is_complete(run, index) and whole_runs.is_whole_for(run, platform) {
        any at in whole {
          first <= at < trials.size and trials[at].platform == platform
        }
      }
    })
    and every a in whole {
      every b in whole {
        if first <= a < b < trials.size { trials[a].platform != trials[b].platform }
      }
    }
}

spec fn accounts_for_jobs(run: RunReading, set_aside: [SetAside]) -> Bool {
  every index, reading in run.readings {
    if run.distrust[index] is some(reason)
        and (reading.has_report or reason is :machine_lost | :setup_failed | :most_tests_failed) {
      set_aside.has(SetAside { job: run.record.jobs[index], reason })
    }
  }
}

pub spec fn charged_ms(trials: [Trial]) -> Int { trials.sum(trial => trial.rerun_ms) }

// Returns all that's known to be missing. A job should have a report if a rule says so, or if its
// platform ever has one.
pub fn History.gaps(self) -> List<Gap> {
  claim @read_gaps.is_prefix_of(result)
  claim every trial in @trials {
    if is_silent(@trials, trial) {
      result.has(Gap { subject: trial.job.name, url: trial.job.url, problem: :no_report })
    }
  }

  reporting = Set.of(@trials.filter(trial => trial.has_report).map(trial => trial.platform))
  silent = @trials.filter(trial => {
    not trial.has_report
      and not trial.has_gap
      and (trial.job.owes_report or reporting.has(trial.platform))
  })

  @read_gaps
    + silent.map(trial => Gap { subject: trial.job.name, url: trial.job.url, problem: :no_report })
}

spec fn is_silent(trials: [Trial], trial: Trial) -> Bool {
  not trial.has_report
    and not trial.has_gap
    and (trial.job.owes_report
      or any other in trials { other.has_report and other.platform == trial.platform })
}
