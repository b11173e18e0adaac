// Works out what each of a run's jobs says of its tests, and which of its results are missing.
import ./builds { Platform }
import ./carry_over { ReportFile }
import ./junit { Case, TestId }
import ./records { Gap, Problem, RunRecord }
import ./results { Distrust, Reading, Tally }

// What a run's record comes to, once the files that were carried over are left out.
pub type RunReading {
  pub readonly record: read RunRecord,
  pub readonly counted: List<ReportFile>,
  pub readonly readings: List<Reading>,    // one for each job
  pub readonly distrust: List<Distrust?>,  // why each job is set aside, if it is
  pub readonly gaps: List<Gap>,
}
  claim @readings.size == @record.jobs.size and @distrust.size == @readings.size
  claim every index, reading in @readings { is_reading_of(@record, @counted, index, reading) }
  claim every index, reason in @distrust {
    (reason is none) == results.is_believable(@readings[index], @readings)
  }

  claim every gap in @record.gaps { @gaps.has(gap) }

pub fn RunReading.new(record: RunRecord) -> RunReading {
  claim result.record == record
  claim result.counted == carry_over.originals(record.jobs, record.files)
  claim result.distrust == results.distrust(result.readings)
  claim result.gaps == all_gaps(record, result.counted, result.distrust)

  counted = carry_over.originals(record.jobs, record.files)
  readings = List.filled_by(record.jobs.size, index => read_job(record, counted, index))
  distrust = results.distrust(readings)
  gaps = all_gaps(record, counted, distrust)
  RunReading { record, counted, readings, distrust, gaps }
}

pub fn RunReading.platform_of(self, job: Size) -> Platform {
  @record.run.platform_of(@record.jobs[job])
}

fn read_job(record: RunRecord, counted: [ReportFile], index: Size) -> Reading {
  require index < record.jobs.size
  claim is_reading_of(record, counted, index, result)

  var tallies = Map<TestId, Tally>()
  for done, file in counted {
    if file.job == index {
      results.add_cases(
        edit tallies,
        proof_only(cases_from(counted[..done], index)),
        file.report.cases,
      )
    }
  }

  Reading { job: record.jobs[index], has_report: counted.any(file => file.job == index), tallies }
}

// Returns the run's gaps, with one more for each job that reused a report from another run, and for
// each that reused one from a job that was set aside. Such a report counts for neither of the two.
fn all_gaps(record: RunRecord, counted: [ReportFile], distrust: [Distrust?]) -> List<Gap> {
  require every file in counted { file.job < distrust.size }
  claim every gap in record.gaps { result.has(gap) }
  claim every gap in result {
    record.gaps.has(gap)
      or (gap.problem == :lost_copy
        and gap.job is some(job)
        and has_lost_copy(record, counted, distrust, job))
      or (gap.problem == :stale_copy
        and gap.job is some(job)
        and has_stale_copy(record, distrust, job))
  }

  claim every job in 0..distrust.size {
    if has_stale_copy(record, distrust, job) {
      any gap in result { gap.job == job and gap.problem == :stale_copy }
    }
  }

  claim every job in 0..distrust.size {
    if has_lost_copy(record, counted, distrust, job) {
      any gap in result { gap.job == job }
    }
  }

  believed =
    Set.of(counted.filter_map(file => if distrust[file.job] is none { file.digest } else { none }))

  var gaps = copy record.gaps
  for index, reason in distrust {
    if reason is not none { continue }

    if record.stale_jobs.has(index) { gaps.push(gap_in(record, index, :stale_copy)) }
    if record.files.any(file => file.job == index and not believed.has(file.digest)) {
      gaps.push(gap_in(record, index, :lost_copy))
    }
  }

  gaps
}

fn gap_in(record: RunRecord, job: Size, problem: Problem) -> Gap {
  Gap { subject: record.jobs[job].name, url: record.jobs[job].url, problem, job }
}

spec fn has_stale_copy(record: RunRecord, distrust: [Distrust?], job: Size) -> Bool {
  distrust.get(job) is some(reason) and reason is none and record.stale_jobs.has(job)
}

spec fn has_lost_copy(
  record: RunRecord,
  counted: [ReportFile],
  distrust: [Distrust?],
  job: Int,
) -> Bool {
  distrust.get(job) is some(reason) and reason is none and any file in record.files {
    file.job == job and not is_believed(counted, distrust, file.digest)
  }
}

spec fn is_believed(counted: [ReportFile], distrust: [Distrust?], digest: [u8; 32]) -> Bool {
  any file in counted {
    file.digest == digest and file.job < distrust.size and distrust[file.job] is none
  }
}

spec fn is_reading_of(
  record: RunRecord,
  counted: [ReportFile],
  index: Int,
  reading: Reading,
) -> Bool {
  record.jobs.get(index) == reading.job
    and reading.has_report == (any file in counted { file.job == index })
    and results.are_tallies_of(reading.tallies, cases_from(counted, index))
}

pub spec fn cases_from(files: [ReportFile], job: Int) -> [Case] {
  files.flat_map(file => if file.job == job { file.report.cases } else { [] })
}
