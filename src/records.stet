// What was read of one run, and what each of its jobs says of its tests.
import ./builds { Job, Platform, Run, Slot }
import ./carry_over { ReportFile }
import ./junit { Case, TestId }
import ./results { Distrust, Tally }

// Why some results are missing.
pub type Problem =
  | no_report
  | expired
  | cut_off
  | damaged
  | too_large
  | unmatched
  | no_job_fits
  | lost_copy
  | stale_copy
  | unavailable
  | nameless_failure(Text)  // in this class or suite, if the text isn't empty

pub fn Problem.description(self) -> Text {
  match self {
    :no_report => "no new report was uploaded"
    :expired => "the report has expired"
    :cut_off => "the report is cut off, so only its complete results count"
    :damaged => "the archive is damaged"
    :too_large => "the report is larger than --max-report-mb"
    :unmatched => "can't tell which job made the report"
    :no_job_fits => "no job fits its --source rule"
    :lost_copy => "a report was carried over from a job that was set aside"
    :stale_copy => "a report was carried over from another run"
    :unavailable => "it couldn't be downloaded"
    :nameless_failure("") => "a failure names no test"
    :nameless_failure(group) => "a failure in {group} names no test"
  }
}

// `url` is the page of the job, or of the run if the job isn't known. `job` is the position, among
// the run's jobs, of the one that uploaded the report.
pub data Gap { subject: Text, url: Text, problem: Problem, job: Size? = none }

// Where an artifact went, and whether a rule or a guess sent it there.
pub data Route { workflow: Text, artifact: Text, job: Text, runner: Text, is_by_rule: Bool }

// All that was read of one run. Each of `jobs` really ran, and isn't a copy from an earlier
// attempt.
pub data RunRecord {
  run: Run,
  jobs: List<Job>,
  unstarted: List<Slot>,
  files: List<ReportFile>,
  gaps: List<Gap>,
  stale_jobs: List<Size> = [],  // those that uploaded another run's file, which isn't in `files`
  used_rules: List<Text> = [],  // those that cover one of its artifacts, as they were given
  routes: List<Route> = [],     // one for each artifact that has a job, if they're to be shown
}

// Frees each case that's equal to one in `known`, and refers to that one instead.
pub fn RunRecord.share_cases(edit self, edit known: Set<Case>) {
  claim self == old self

  for edit file in @files {
    file.report.cases = file.report.cases.map(case => share(case, edit known))
  }
}

fn share(case: Case, edit known: Set<Case>) -> Case {
  claim result == case

  if known.position(case) is some(at) { return known.key_at(at) }
  known.add(case)
  case
}

pub fn RunRecord.slots(self) -> List<Slot> {
  claim every job in @jobs {
    result.has(Slot {
      name: job.name,
      runner: job.runner,
      attempt: job.attempt,
      shard_at: job.shard_at,
    })
  }

  claim every slot in @unstarted { result.has(slot) }
  claim result.size == @jobs.size + @unstarted.size

  @jobs.map(job => job.slot()) + @unstarted
}

pub fn RunRecord.slots_on(self, platform: Platform) -> List<Slot> {
  claim every slot in @slots() { result.has(slot) == slot.may_be_on(platform) }
  claim every slot in result { @slots().has(slot) and slot.may_be_on(platform) }

  @slots().filter(slot => slot.may_be_on(platform))
}

// What one job's own reports say.
pub data Reading { has_report: Bool, tallies: Map<TestId, Tally>, distrust: Distrust? }

// Returns a reading for each job. `counted` has the run's files that weren't carried over.
pub fn RunRecord.readings(self, counted: [ReportFile]) -> List<Reading> {
  claim result.size == @jobs.size
  claim every index, reading in result { is_reading_of(self, counted, index, reading) }

  // A bad machine's failures don't come back in a later job's report. Any other job counts if it
  // can be believed by itself.
  claim every index, reading in result {
    (reading.distrust is none)
      == (results.is_believable(@jobs[index], @jobs, reading.tallies)
        and not repeats_a_mass_failure(@jobs, result, index))
  }

  var readings = List.filled_by(@jobs.size, index => @read_job(counted, index))
  repeats = List.filled_by(@jobs.size, index => is_repeat(@jobs, readings, index))
  for index, edit reading in readings {
    if reading.distrust is none and repeats[index] { reading.distrust = :repeats_failures }
  }

  readings
}

// Nothing says which jobs only merge others' reports. So a job is taken to have merged a bad
// machine's if it came afterwards and has all of its failures, unless it's that job's own rerun.
fn is_repeat(jobs: [Job], readings: [Reading], index: Size) -> Bool {
  require readings.size == jobs.size, index < jobs.size

  for at, earlier in jobs {
    if readings[at].distrust == :most_tests_failed
        and earlier.name != jobs[index].name
        and earlier.finished is some(end)
        and end <= jobs[index].started
        and readings[index].has_failures_of(readings[at]) {
      return true
    }
  }

  false
}

fn Reading.has_failures_of(self, other: Reading) -> Bool {
  other.tallies.all((test, tally) => {
    not tally.has_failure() or (@tallies.get(test) is some(own) and own.has_failure())
  })
}

fn RunRecord.read_job(self, counted: [ReportFile], index: Size) -> Reading {
  require index < @jobs.size
  claim is_reading_of(self, counted, index, result)
  claim (result.distrust is none) == results.is_believable(@jobs[index], @jobs, result.tallies)

  var tallies = Map<TestId, Tally>()
  for done, file in counted {
    if file.job == index {
      results.add_cases(
        edit tallies,
        proof_only(cases_from(counted[..done], index)),
        file.report.cases,
      )
    }
  }

  distrust = results.distrust(@jobs[index], @jobs, tallies)
  Reading { has_report: counted.any(file => file.job == index), tallies, distrust }
}

// Returns the run's gaps, with one more for each job that reused a report from another run, and for
// each that reused one from a job that was set aside. Such a report counts for neither of the two.
pub fn RunRecord.all_gaps(self, counted: [ReportFile], readings: [Reading]) -> List<Gap> {
  require every file in counted { file.job < readings.size }
  claim every gap in @gaps { result.has(gap) }
  claim every gap in result {
    @gaps.has(gap)
      or (gap.problem == :lost_copy
        and gap.job is some(job)
        and has_lost_copy(self, counted, readings, job))
      or (gap.problem == :stale_copy
        and gap.job is some(job)
        and has_stale_copy(self, readings, job))
  }

  claim every job in 0..readings.size {
    if has_stale_copy(self, readings, job) {
      any gap in result { gap.job == job and gap.problem == :stale_copy }
    }
  }

  claim every job in 0..readings.size {
    if has_lost_copy(self, counted, readings, job) {
      any gap in result { gap.job == job }
    }
  }

  believed = Set.of(counted.filter_map(file => if readings[file.job].distrust is none {
    file.digest
  } else {
    none
  }))

  var gaps = copy @gaps
  for index, reading in readings {
    if reading.distrust is not none { continue }

    if @stale_jobs.has(index) { gaps.push(@gap_in(index, :stale_copy)) }
    if @files.any(file => file.job == index and not believed.has(file.digest)) {
      gaps.push(@gap_in(index, :lost_copy))
    }
  }

  gaps
}

fn RunRecord.gap_in(self, job: Size, problem: Problem) -> Gap {
  Gap { subject: @jobs[job].name, url: @jobs[job].url, problem, job }
}

spec fn repeats_a_mass_failure(jobs: [Job], readings: [Reading], index: Int) -> Bool {
  jobs.get(index) is some(job) and readings.get(index) is some(own) and any at, source in readings {
    jobs.get(at) is some(earlier)
      and results.ended_in_mass_failure(earlier, source.tallies)
      and earlier.name != job.name
      and earlier.finished is some(end)
      and end <= job.started
      and every test, tally in source.tallies {
        if tally.failures > 0 { own.tallies.get(test) is some(again) and again.failures > 0 }
      }
  }
}

spec fn has_stale_copy(record: RunRecord, readings: [Reading], job: Size) -> Bool {
  readings.get(job) is some(reading) and reading.distrust is none and record.stale_jobs.has(job)
}

spec fn has_lost_copy(
  record: RunRecord,
  counted: [ReportFile],
  readings: [Reading],
  job: Int,
) -> Bool {
  readings.get(job) is some(reading) and reading.distrust is none and any file in record.files {
    file.job == job and not is_believed(counted, readings, file.digest)
  }
}

spec fn is_believed(counted: [ReportFile], readings: [Reading], digest: [u8; 32]) -> Bool {
  any file in counted {
    file.digest == digest and file.job < readings.size and readings[file.job].distrust is none
  }
}

pub spec fn is_reading_of(
  record: RunRecord,
  counted: [ReportFile],
  index: Int,
  reading: Reading,
) -> Bool {
  job = record.jobs.get(index) else return false
  reading.has_report == (any file in counted { file.job == index })
    and results.are_tallies_of(reading.tallies, cases_from(counted, index))
    and (reading.distrust is not none or results.is_believable(job, record.jobs, reading.tallies))
    and (reading.distrust == :most_tests_failed)
      == results.ended_in_mass_failure(job, reading.tallies)
}

pub spec fn cases_from(files: [ReportFile], job: Int) -> [Case] {
  files.flat_map(file => if file.job == job { file.report.cases } else { [] })
}
