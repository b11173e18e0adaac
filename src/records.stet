// What was read of one run, and what each of its jobs says of its tests.
import ./builds { Job, Run, Slot }
import ./carry_over { ReportFile }
import ./junit { Case, TestId }
import ./results { Distrust, Tally }

// Why some results are missing.
pub table Problem | description: Str {
  no_report       | "no new report was uploaded"
  expired         | "the report has expired"
  cut_off         | "the report is cut off, so only its complete results count"
  damaged         | "the archive is damaged"
  too_large       | "the report is larger than --max-report-mb"
  unmatched       | "can't tell which job made the report"
  unavailable     | "it couldn't be downloaded"
}

// `url` is the page of the job, or of the run if the job isn't known. `job` is the position, among
// the run's jobs, of the one that uploaded the report.
pub data Gap { subject: Text, url: Text, problem: Problem, job: Size? = none }

// All that was read of one run. Each of `jobs` really ran, and isn't a copy from an earlier
// attempt.
pub data RunRecord {
  run: Run,
  jobs: List<Job>,
  unstarted: List<Slot>,
  files: List<ReportFile>,
  gaps: List<Gap>,
}

pub fn RunRecord.slots(self) -> List<Slot> {
  claim every job in @jobs {
    result.has(Slot { name: job.name, runner: job.runner, attempt: job.attempt })
  }

  claim every slot in @unstarted { result.has(slot) }

  @jobs.map(job => job.slot()) + @unstarted
}

// What one job's own reports say. With `is_complete`, it's believed and lacks no results.
pub data Reading {
  has_report: Bool,
  tallies: Map<TestId, Tally>,
  distrust: Distrust?,
  is_complete: Bool,
}

// Returns a reading for each job. `counted` has the run's files that weren't carried over.
pub fn RunRecord.readings(self, counted: [ReportFile]) -> List<Reading> {
  claim result.size == @jobs.size
  claim every index, reading in result { is_reading_of(self, counted, index, reading) }

  List.filled_by(@jobs.size, index => @read_job(counted, index))
}

fn RunRecord.read_job(self, counted: [ReportFile], index: Size) -> Reading {
  require index < @jobs.size
  claim is_reading_of(self, counted, index, result)

  var cases = List<Case>()
  for done, file in counted {
    invariant cases == cases_from(counted[..done], index)

    if file.job == index { cases.extend(file.report.cases) }
  }

  job = @jobs[index]
  has_report = counted.any(file => file.job == index)
  tallies = results.tally_cases(cases)
  distrust = results.distrust(job, @jobs, tallies)

  // A report that matches no job could be this one's.
  has_gap = @gaps.any(gap => gap.job is none or gap.job == index)
  is_complete = distrust is none and has_report and not has_gap and job.ending != :timed_out
  Reading { has_report, tallies, distrust, is_complete }
}

pub spec fn is_reading_of(
  record: RunRecord,
  counted: [ReportFile],
  index: Int,
  reading: Reading,
) -> Bool {
  job = record.jobs.get(index) else return false
  reading.has_report == (any file in counted { file.job == index })
    and results.are_tallies_of(reading.tallies, cases_from(counted, index))
    and (reading.distrust is none) == results.is_believable(job, record.jobs, reading.tallies)
    and reading.is_complete
      == (reading.distrust is none
        and reading.has_report
        and job.ending is :succeeded | :failed
        and every gap in record.gaps { gap.job is some(other) and other != index })
}

pub spec fn cases_from(files: [ReportFile], job: Int) -> [Case] {
  files.flat_map(file => if file.job == job { file.report.cases } else { [] })
}
