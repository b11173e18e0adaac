// Gathers the results of many runs, test by test.
import ./builds { Job, Platform, Revision, Run }
import ./carry_over
import ./junit { Case, TestId }
import ./records { Gap, Reading, Route, RunRecord }
import ./reruns
import ./results { Distrust, Tally }
import ./sightings { Sighting }
import ./whole_runs

// A job whose results can be believed. `rerun_ms` is the rerun time that its failure caused.
pub data Trial {
  run: Run,
  job: Job,
  position: Size,  // among its run's jobs
  revision: Revision,
  platform: Platform,
  has_report: Bool,
  has_gap: Bool,  // One of its reports is already listed as missing.
  failed_tests: Size,
  rerun_ms: Int,
}

pub fn Trial.is_comparable_to(self, other: Trial) -> Bool {
  @revision == other.revision and @platform == other.platform
}

// Trials in the same line follow one another, so a later one's result replaces an earlier one's.
pub fn Trial.line(self) -> (Text, Platform) { (@run.branch, @platform) }

// Runs are numbered as they're created. Rerunning an old one doesn't make its revision newer.
pub fn Trial.order(self) -> (Int, Int) { (@run.id, @job.attempt) }

pub data SetAside { job: Job, reason: Distrust }

pub type History {
  pub readonly run_count: Size = 0,
  pub readonly trials: List<Trial> = [],
  pub readonly sightings: Map<TestId, List<Sighting>> = Map(),
  // For each run, and each platform that it's whole for, the position of one of its trials there.
  pub readonly whole: List<Size> = [],
  pub readonly set_aside: List<SetAside> = [],
  pub readonly read_gaps: List<Gap> = [],
  pub readonly used_rules: Set<Text> = Set(),
  pub readonly routes: Map<Route, Int> = Map(),  // how many artifacts took each
  // The test cases that were counted for each trial.
  pub readonly cases: ProofOnly<List<List<Case>>> = proof_only([]),
}
  // No result comes from a job whose machine was lost or never set up.
  claim every trial in @trials { trial.job.ending is not :machine_lost | :setup_failed }

  claim every _, seen in @sightings {
    every sighting in seen { sighting.trial < @trials.size }
  }

  // A test is known only if it was seen.
  claim every _, seen in @sightings { seen.size > 0 }

  // A test has one sighting in each trial that has a case for it, with just those cases' results.
  claim @cases.size == @trials.size
  claim sightings.are_just(@sightings, @cases)

  // No result comes from a job in which most tests failed.
  claim every at in 0..@trials.size {
    not results.is_mass_failure(
      sightings.failed_in(@sightings, at),
      sightings.ran_in(@sightings, at),
    )
  }

  // A trial's charge is divided by the number of tests that really failed in it.
  claim every at, trial in @trials {
    trial.failed_tests == sightings.failed_in(@sightings, at) and trial.rerun_ms >= 0
  }

  // A whole run is shown by a job that ran to its end and has a report.
  claim every at in @whole { ran_to_its_end(@trials, at) }

  // Each result is filed under its own job's revision and platform.
  claim every trial in @trials {
    trial.revision == trial.run.revision() and trial.platform == trial.run.platform_of(trial.job)
  }

spec fn ran_to_its_end(trials: [Trial], at: Size) -> Bool {
  at < trials.size and trials[at].has_report and trials[at].job.ending is :succeeded | :failed
}

pub fn History.new() -> History { History {} }

pub fn History.add(edit self, record: RunRecord) {
  // What was there is left as it was.
  claim (old @trials).is_prefix_of(@trials) and (old @cases).is_prefix_of(@cases)
  claim every at in 0..old @trials.size { @whole.has(at) == (old @whole).has(at) }

  // Each new trial is a different job of this run. It has the cases of that job's own files,
  // without those that were carried over.
  claim are_from(
    record,
    carry_over.originals(record.jobs, record.files),
    @trials,
    @cases,
    old @trials.size,
  )

  // A job becomes a trial just when it can be believed.
  claim every index, reading in record.readings(carry_over.originals(record.jobs, record.files)) {
    (reading.distrust is none) == has_trial(@trials, old @trials.size, index)
  }

  // No gap is lost, and a trial is marked as having a gap just if it has one.
  claim (old @read_gaps).is_prefix_of(@read_gaps)
  claim every gap in record.gaps { @read_gaps.has(gap) }
  claim every gap in all_gaps_of(record) { @read_gaps.has(gap) }
  claim have_own_gaps(all_gaps_of(record), @trials, old @trials.size)
  claim @run_count == old @run_count + 1

  // A job is listed as set aside if that leaves out a report, or if its machine failed.
  claim (old @set_aside).is_prefix_of(@set_aside)
  claim every index, reading in record.readings(carry_over.originals(record.jobs, record.files)) {
    is_accounted_for(@set_aside, record.jobs[index], reading)
  }

  // Each new trial has its own job's charge, and all have no more than the later attempts took.
  claim have_charges(@trials, old @trials.size, reruns.charges(record.jobs))
  claim charged_ms(@trials) <= charged_ms(old @trials) + reruns.spent_ms(record.jobs)

  // A run is never taken as whole where a job, started or not, has no attempt that delivered.
  claim every at in @whole {
    (old @whole).has(at) or every slot in record.slots_on(@trials[at].platform) {
      has_delivered(record, slot.name, @trials[at].platform)
    }
  }

  // It's taken as whole just where each of them has a complete attempt, and only once.
  claim every at in @whole {
    kept = carry_over.originals(record.jobs, record.files)
    read = record.readings(kept)
    missing = record.all_gaps(kept, read)
    platform = @trials[at].platform
    (old @whole).has(at)
      or whole_runs.are_filled(record.jobs, read, missing, record.slots_on(platform), platform)
  }

  claim every index, job in record.jobs {
    kept = carry_over.originals(record.jobs, record.files)
    read = record.readings(kept)
    missing = record.all_gaps(kept, read)
    platform = record.run.platform_of(job)
    if whole_runs.is_complete(record.jobs, read, missing, index)
        and whole_runs.are_filled(record.jobs, read, missing, record.slots_on(platform), platform) {
      any at in @whole { at >= old @trials.size and @trials[at].platform == platform }
    }
  }

  claim every a in @whole {
    every b in @whole {
      if old @trials.size <= a < b { @trials[a].platform != @trials[b].platform }
    }
  }

  counted = carry_over.originals(record.jobs, record.files)
  readings = record.readings(counted)
  gaps = record.all_gaps(counted, readings)
  whole = whole_runs.find(record, readings, gaps)
  charges = reruns.charges(record.jobs)
  prove every at in whole {
    platform = record.run.platform_of(record.jobs[at])
    every slot in record.slots_on(platform) { has_delivered(record, slot.name, platform) }
  } by {
    platform = record.run.platform_of(record.jobs[at])
    filled_slots_delivered(record, counted, readings, gaps, record.slots_on(platform), platform)
  }

  @run_count += 1
  @read_gaps.extend(gaps)
  @used_rules.extend(record.used_rules)
  for route in record.routes { @routes.increment(route) }
  spec first = @trials.size
  for index, job in record.jobs {
    invariant (old @trials).is_prefix_of(@trials) and (old @cases).is_prefix_of(@cases)
    invariant every at in first..@trials.size { @trials[at].position < index }
    invariant charged_ms(@trials) <= charged_ms(old @trials) + charges[..index].sum()
    invariant have_charges(@trials, first, charges)
    invariant are_from(record, counted, @trials, @cases, first)
    invariant every done in 0..index {
      (readings[done].distrust is none) == has_trial(@trials, first, done)
    }

    invariant every at in @whole {
      (old @whole).has(at) or (at >= first and whole.has(@trials[at].position))
    }

    invariant @read_gaps == old @read_gaps + gaps and @run_count == old @run_count + 1
    invariant have_own_gaps(gaps, @trials, first)
    invariant (old @set_aside).is_prefix_of(@set_aside)
    invariant every done in 0..index {
      is_accounted_for(@set_aside, record.jobs[done], readings[done])
    }

    invariant every at in 0..first { @whole.has(at) == (old @whole).has(at) }
    invariant every at in first..@trials.size { @whole.has(at) == whole.has(@trials[at].position) }

    reading = readings[index]
    if reading.distrust is some(reason) {
      if reading.has_report or reason.is_machine_failure {
        @set_aside.push(SetAside { job, reason })
      }

      continue
    }

    trial = Trial {
      run: record.run,
      job,
      position: index,
      revision: record.run.revision(),
      platform: record.run.platform_of(job),
      has_report: reading.has_report,
      has_gap: gaps.any(gap => gap.job == index),
      failed_tests: reading.tallies.count((_, tally) => tally.has_failure()),
      rerun_ms: charges[index],
    }

    @add_trial(
      trial,
      reading.tallies,
      proof_only(records.cases_from(counted, index)),
      whole.has(index),
    )
  }

  prove every position in whole { has_trial(@trials, first, position) }
  prove every position in whole {
    any at in @whole {
      at >= first and @trials[at].platform == record.run.platform_of(record.jobs[position])
    }
  }
}

fn History.add_trial(
  edit self,
  trial: Trial,
  tallies: Map<TestId, Tally>,
  cases: ProofOnly<List<Case>>,
  is_whole: Bool,
) {
  proved require results.are_tallies_of(tallies, cases)
  proved require not results.has_mass_failure(tallies)
  proved require trial.failed_tests == results.failed_count(tallies) and trial.rerun_ms >= 0
  proved require trial.job.ending is not :machine_lost | :setup_failed
  proved require trial.revision == trial.run.revision()
    and trial.platform == trial.run.platform_of(trial.job)
  proved require if is_whole {
    trial.has_report and trial.job.ending is :succeeded | :failed
  }

  claim @trials == old @trials + [trial] and @cases == old @cases + [cases]
  claim @whole == if is_whole { old @whole + [old @trials.size] } else { old @whole }
  claim @read_gaps == old @read_gaps
    and @set_aside == old @set_aside
    and @run_count == old @run_count

  sightings.add(edit @sightings, @trials.size, tallies)
  proof sightings.stay_just(old @sightings, @sightings, @cases, tallies, cases)
  proof sightings.none_in_new_trial(old @sightings, @trials.size)
  if is_whole { @whole.push(@trials.size) }
  @trials.push(trial)
  @cases = proof_only(@cases + [cases])
}

spec fn are_from(
  record: RunRecord,
  counted: [carry_over.ReportFile],
  trials: [Trial],
  cases: [List<Case>],
  first: Size,
) -> Bool {
  every at in first..trials.size {
    trial = trials[at]
    trial.run == record.run
      and record.jobs.get(trial.position) == trial.job
      and trial.has_report == (any file in counted { file.job == trial.position })
      and at < cases.size
      and cases[at] == records.cases_from(counted, trial.position)
      and every earlier in first..at { trials[earlier].position != trial.position }
  }
}

spec fn all_gaps_of(record: RunRecord) -> [Gap] {
  kept = carry_over.originals(record.jobs, record.files)
  record.all_gaps(kept, record.readings(kept))
}

spec fn have_own_gaps(gaps: [Gap], trials: [Trial], first: Size) -> Bool {
  every at in first..trials.size {
    trials[at].has_gap == any gap in gaps { gap.job == trials[at].position }
  }
}

spec fn is_accounted_for(set_aside: [SetAside], job: Job, reading: Reading) -> Bool {
  reason = reading.distrust else return true
  if reading.has_report or reason is :machine_lost | :setup_failed | :most_tests_failed {
    set_aside.has(SetAside { job, reason })
  } else {
    true
  }
}

spec fn have_charges(trials: [Trial], first: Size, charges: [Int]) -> Bool {
  every at in first..trials.size { charges.get(trials[at].position) == trials[at].rerun_ms }
}

pub spec fn charged_ms(trials: [Trial]) -> Int { trials.sum(trial => trial.rerun_ms) }

spec fn has_trial(trials: [Trial], first: Size, position: Int) -> Bool {
  any at in first..trials.size { trials[at].position == position }
}

spec fn has_delivered(record: RunRecord, name: Text, platform: Platform) -> Bool {
  any index, job in record.jobs {
    job.name == name
      and job.runner == platform.runner
      and job.ending is :succeeded | :failed
      and (any file in record.files { file.job == index })
      and every gap in record.gaps { gap.job is some(other) and other != index }
  }
}

proof fn filled_slots_delivered(
  record: RunRecord,
  counted: [carry_over.ReportFile],
  readings: [Reading],
  gaps: [Gap],
  slots: [builds.Slot],
  platform: Platform,
) {
  require every file in counted { record.files.has(file) }
  require every gap in record.gaps { gaps.has(gap) }
  require every index, reading in readings {
    records.is_reading_of(record, counted, index, reading)
  }

  require whole_runs.are_filled(record.jobs, readings, gaps, slots, platform)
  claim every slot in slots { has_delivered(record, slot.name, platform) }
}

// Returns all that's known to be missing. A job should have a report if a rule says so, or if its
// platform ever has one.
pub fn History.gaps(self) -> List<Gap> {
  claim @read_gaps.is_prefix_of(result)
  claim every trial in @trials {
    if is_silent(@trials, trial) {
      result.has(Gap { subject: trial.job.name, url: trial.job.url, problem: :no_report })
    }
  }

  reporting = Set.of(@trials.filter(trial => trial.has_report).map(trial => trial.platform))
  silent = @trials.filter(trial => {
    not trial.has_report
      and not trial.has_gap
      and (trial.job.owes_report or reporting.has(trial.platform))
  })

  @read_gaps
    + silent.map(trial => Gap { subject: trial.job.name, url: trial.job.url, problem: :no_report })
}

spec fn is_silent(trials: [Trial], trial: Trial) -> Bool {
  not trial.has_report
    and not trial.has_gap
    and (trial.job.owes_report
      or any other in trials { other.has_report and other.platform == trial.platform })
}
