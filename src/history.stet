// Gathers the results of many runs, test by test.
import ./builds { Job, Platform, Revision, Run, Slot }
import ./carry_over { ReportFile }
import ./junit { TestId }
import ./reruns
import ./results { Distrust, Tally }
import ./whole_runs

// Why some results are missing.
pub table Problem | description: Str {
  no_report       | "no new report was uploaded"
  expired         | "the report has expired"
  cut_off         | "the report is cut off, so only its complete results count"
  damaged         | "the archive is damaged"
  too_large       | "the report is larger than --max-report-mb"
  unmatched       | "can't tell which job made the report"
  unavailable     | "it couldn't be downloaded"
}

// `url` is the page of the job, or of the run if the job isn't known. `job` is the position, among
// the run's jobs, of the one that uploaded the report.
pub data Gap { subject: Text, url: Text, problem: Problem, job: Size? = none }

// All that was read of one run. Each of `jobs` really ran, and isn't a copy from an earlier
// attempt.
pub data RunRecord {
  run: Run,
  jobs: List<Job>,
  unstarted: List<Slot>,
  files: List<ReportFile>,
  gaps: List<Gap>,
}

fn RunRecord.slots(self) -> List<Slot> {
  claim every job in @jobs {
    result.has(Slot { name: job.name, runner: job.runner, attempt: job.attempt })
  }

  claim every slot in @unstarted { result.has(slot) }

  @jobs.map(job => job.slot()) + @unstarted
}

// A job whose results can be believed. `rerun_ms` is the rerun time that its failure caused.
pub data Trial {
  run: Run,
  job: Job,
  revision: Revision,
  platform: Platform,
  has_report: Bool,
  failed_tests: Size,
  rerun_ms: Int,
}

pub fn Trial.is_comparable_to(self, other: Trial) -> Bool {
  @revision == other.revision and @platform == other.platform
}

// Trials in the same line follow one another, so a later one's result replaces an earlier one's.
pub fn Trial.line(self) -> (Text, Platform) { (@run.branch, @platform) }

// Runs are numbered as they're created. Rerunning an old one doesn't make its revision newer.
pub fn Trial.order(self) -> (Int, Int) { (@run.id, @job.attempt) }

// One test's result in the trial at this position.
pub data Sighting { trial: Size, tally: Tally }

pub data SetAside { job: Job, reason: Distrust }

pub type History {
  pub readonly run_count: Size = 0,
  pub readonly trials: List<Trial> = [],
  pub readonly sightings: Map<TestId, List<Sighting>> = Map(),
  // For each run, and each platform that it's whole for, the position of one of its trials there.
  pub readonly whole: List<Size> = [],
  pub readonly set_aside: List<SetAside> = [],
  read_gaps: List<Gap> = [],
}
  // No result comes from a job whose machine was lost or never set up.
  claim every trial in @trials { trial.job.ending is not :machine_lost | :setup_failed }

  claim every _, seen in @sightings {
    every sighting in seen { sighting.trial < @trials.size }
  }

  // A whole run is shown by a job that ran to its end and has a report.
  claim every at in @whole { ran_to_its_end(@trials, at) }

  // Each result is filed under its own job's revision and platform.
  claim every trial in @trials {
    trial.revision == trial.run.revision() and trial.platform == trial.run.platform_of(trial.job)
  }

spec fn ran_to_its_end(trials: [Trial], at: Size) -> Bool {
  at < trials.size and trials[at].has_report and trials[at].job.ending is :succeeded | :failed
}

pub fn History.new() -> History { History {} }

pub fn History.add(edit self, take record: RunRecord) {
  // A run is never taken as whole where a job, started or not, has no attempt that delivered.
  claim every at in @whole {
    (old @whole).has(at) or every slot in (old record).slots() {
      if slot.may_be_on(@trials[at].platform) {
        has_delivered(old record, slot.name, @trials[at].platform)
      }
    }
  }

  spec given = record
  slots = record.slots()
  RunRecord { run, jobs, files, gaps, .. } = take record
  @run_count += 1
  @read_gaps.append(gaps)

  counted = carry_over.originals(jobs, files)
  charges = reruns.charges(jobs)
  var complete = List<Size>()
  for index, job in jobs {
    invariant every at in complete { ran_to_its_end(@trials, at) }
    invariant every at in @whole { ran_to_its_end(@trials, at) }
    invariant @whole == old @whole
    invariant every at in complete {
      has_delivered(given, @trials[at].job.name, @trials[at].platform)
    }

    var cases = List<junit.Case>(), has_report = false
    for file in counted {
      invariant if has_report {
        any each in given.files { each.job == index }
      }

      if file.job != index { continue }
      cases.extend(file.report.cases)
      has_report = true
    }

    tallies = results.tally_cases(cases)
    if results.distrust(job, jobs, tallies) is some(reason) {
      if has_report or reason.is_machine_failure { @set_aside.push(SetAside { job, reason }) }
      continue
    }

    for test, tally in tallies {
      @sightings.get_or_insert(test, []).push(Sighting { trial: @trials.size, tally })
    }

    // A report that matches no job could be this one's.
    has_gap = gaps.any(gap => gap.job is none or gap.job == index)
    if has_report and not has_gap and job.ending != :timed_out { complete.push(@trials.size) }

    @trials.push(Trial {
      run,
      job,
      revision: run.revision(),
      platform: run.platform_of(job),
      has_report,
      failed_tests: tallies.count((_, tally) => tally.has_failure()),
      rerun_ms: charges[index],
    })
  }

  for platform, there in complete.group_by(at => @trials[at].platform) {
    invariant every at in @whole { ran_to_its_end(@trials, at) }

    invariant every at in @whole {
      (old @whole).has(at) or every slot in slots {
        if slot.may_be_on(@trials[at].platform) {
          has_delivered(given, slot.name, @trials[at].platform)
        }
      }
    }

    prove every at in there { complete.has(at) and @trials[at].platform == platform }
    if whole_runs.is_whole(platform, slots, there.map(at => @trials[at].job)) {
      prove every slot in slots {
        if slot.may_be_on(platform) { has_delivered(given, slot.name, platform) }
      }

      @whole.push(there.max_by(at => @trials[at].order()) else panic("a group is never empty"))
    }
  }
}

spec fn has_delivered(record: RunRecord, name: Text, platform: Platform) -> Bool {
  any index, job in record.jobs {
    job.name == name
      and job.runner == platform.runner
      and job.ending is :succeeded | :failed
      and (any file in record.files { file.job == index })
      and every gap in record.gaps { gap.job is some(other) and other != index }
  }
}

// Returns all that's known to be missing. A job should have a report if its platform ever has one.
pub fn History.gaps(self) -> List<Gap> {
  reporting = Set.of(@trials.filter(trial => trial.has_report).map(trial => trial.platform))
  explained = Set.of(@read_gaps.map(gap => gap.url))
  silent = @trials.filter(trial => {
    not trial.has_report and reporting.has(trial.platform) and not explained.has(trial.job.url)
  })

  @read_gaps
    + silent.map(trial => Gap { subject: trial.job.name, url: trial.job.url, problem: :no_report })
}
