// Works out what each of a run's jobs says of its tests, and which of its results are missing.
import ./builds { Job, Platform }
import ./carry_over { ReportFile }
import ./junit { Case, TestId }
import ./records { Gap, Problem, RunRecord }
import ./results { Distrust, Tally }

// What a run's record comes to, once the files that were carried over are left out.
pub type RunReading {
  pub readonly record: read RunRecord,
  pub readonly counted: List<ReportFile>,
  pub readonly readings: List<Reading>,  // one for each job
  pub readonly gaps: List<Gap>,
}
  claim @readings.size == @record.jobs.size
  claim every index, reading in @readings { is_reading_of(@record, @counted, index, reading) }
  claim every gap in @record.gaps { @gaps.has(gap) }

pub fn RunReading.new(record: RunRecord) -> RunReading {
  claim result.record == record
  claim result.counted == carry_over.originals(record.jobs, record.files)
  claim result.readings == read_jobs(record, result.counted)
  claim result.gaps == all_gaps(record, result.counted, result.readings)

  counted = carry_over.originals(record.jobs, record.files)
  readings = read_jobs(record, counted)
  gaps = all_gaps(record, counted, readings)
  RunReading { record, counted, readings, gaps }
}

pub fn RunReading.platform_of(self, job: Size) -> Platform {
  @record.run.platform_of(@record.jobs[job])
}

// What one job's own reports say.
pub data Reading { has_report: Bool, tallies: Map<TestId, Tally>, distrust: Distrust? }

// Returns a reading for each job. `counted` has the run's files that weren't carried over.
fn read_jobs(record: RunRecord, counted: [ReportFile]) -> List<Reading> {
  claim result.size == record.jobs.size
  claim every index, reading in result { is_reading_of(record, counted, index, reading) }

  // A bad machine's failures don't come back in a later job's report. Any other job counts if it
  // can be believed by itself.
  claim every index, reading in result {
    (reading.distrust is none)
      == (results.is_believable(record.jobs[index], record.jobs, reading.tallies)
        and not repeats_a_mass_failure(record.jobs, result, index))
  }

  var readings = List.filled_by(record.jobs.size, index => read_job(record, counted, index))
  repeats = List.filled_by(record.jobs.size, index => is_repeat(record.jobs, readings, index))
  for index, edit reading in readings {
    if reading.distrust is none and repeats[index] { reading.distrust = :repeats_failures }
  }

  readings
}

// Nothing says which jobs only merge others' reports. So a job is taken to have merged a bad
// machine's if it came afterwards and has all of its failures, unless it's that job's own rerun.
fn is_repeat(jobs: [Job], readings: [Reading], index: Size) -> Bool {
  require readings.size == jobs.size, index < jobs.size

  for at, earlier in jobs {
    if readings[at].distrust == :most_tests_failed
        and earlier.name != jobs[index].name
        and earlier.finished is some(end)
        and end <= jobs[index].started
        and readings[index].has_failures_of(readings[at]) {
      return true
    }
  }

  false
}

fn Reading.has_failures_of(self, other: Reading) -> Bool {
  other.tallies.all((test, tally) => {
    not tally.has_failure() or (@tallies.get(test) is some(own) and own.has_failure())
  })
}

fn read_job(record: RunRecord, counted: [ReportFile], index: Size) -> Reading {
  require index < record.jobs.size
  claim is_reading_of(record, counted, index, result)
  claim (result.distrust is none)
    == results.is_believable(record.jobs[index], record.jobs, result.tallies)

  var tallies = Map<TestId, Tally>()
  for done, file in counted {
    if file.job == index {
      results.add_cases(
        edit tallies,
        proof_only(cases_from(counted[..done], index)),
        file.report.cases,
      )
    }
  }

  distrust = results.distrust(record.jobs[index], record.jobs, tallies)
  Reading { has_report: counted.any(file => file.job == index), tallies, distrust }
}

// Returns the run's gaps, with one more for each job that reused a report from another run, and for
// each that reused one from a job that was set aside. Such a report counts for neither of the two.
fn all_gaps(record: RunRecord, counted: [ReportFile], readings: [Reading]) -> List<Gap> {
  require every file in counted { file.job < readings.size }
  claim every gap in record.gaps { result.has(gap) }
  claim every gap in result {
    record.gaps.has(gap)
      or (gap.problem == :lost_copy
        and gap.job is some(job)
        and has_lost_copy(record, counted, readings, job))
      or (gap.problem == :stale_copy
        and gap.job is some(job)
        and has_stale_copy(record, readings, job))
  }

  claim every job in 0..readings.size {
    if has_stale_copy(record, readings, job) {
      any gap in result { gap.job == job and gap.problem == :stale_copy }
    }
  }

  claim every job in 0..readings.size {
    if has_lost_copy(record, counted, readings, job) {
      any gap in result { gap.job == job }
    }
  }

  believed = Set.of(counted.filter_map(file => if readings[file.job].distrust is none {
    file.digest
  } else {
    none
  }))

  var gaps = copy record.gaps
  for index, reading in readings {
    if reading.distrust is not none { continue }

    if record.stale_jobs.has(index) { gaps.push(gap_in(record, index, :stale_copy)) }
    if record.files.any(file => file.job == index and not believed.has(file.digest)) {
      gaps.push(gap_in(record, index, :lost_copy))
    }
  }

  gaps
}

fn gap_in(record: RunRecord, job: Size, problem: Problem) -> Gap {
  Gap { subject: record.jobs[job].name, url: record.jobs[job].url, problem, job }
}

spec fn repeats_a_mass_failure(jobs: [Job], readings: [Reading], index: Int) -> Bool {
  jobs.get(index) is some(job) and readings.get(index) is some(own) and any at, source in readings {
    jobs.get(at) is some(earlier)
      and results.ended_in_mass_failure(earlier, source.tallies)
      and earlier.name != job.name
      and earlier.finished is some(end)
      and end <= job.started
      and every test, tally in source.tallies {
        if tally.failures > 0 { own.tallies.get(test) is some(again) and again.failures > 0 }
      }
  }
}

spec fn has_stale_copy(record: RunRecord, readings: [Reading], job: Size) -> Bool {
  readings.get(job) is some(reading) and reading.distrust is none and record.stale_jobs.has(job)
}

spec fn has_lost_copy(
  record: RunRecord,
  counted: [ReportFile],
  readings: [Reading],
  job: Int,
) -> Bool {
  readings.get(job) is some(reading) and reading.distrust is none and any file in record.files {
    file.job == job and not is_believed(counted, readings, file.digest)
  }
}

spec fn is_believed(counted: [ReportFile], readings: [Reading], digest: [u8; 32]) -> Bool {
  any file in counted {
    file.digest == digest and file.job < readings.size and readings[file.job].distrust is none
  }
}

spec fn is_reading_of(
  record: RunRecord,
  counted: [ReportFile],
  index: Int,
  reading: Reading,
) -> Bool {
  job = record.jobs.get(index) else return false
  reading.has_report == (any file in counted { file.job == index })
    and results.are_tallies_of(reading.tallies, cases_from(counted, index))
    and (reading.distrust is not none or results.is_believable(job, record.jobs, reading.tallies))
    and (reading.distrust == :most_tests_failed)
      == results.ended_in_mass_failure(job, reading.tallies)
}

pub spec fn cases_from(files: [ReportFile], job: Int) -> [Case] {
  files.flat_map(file => if file.job == job { file.report.cases } else { [] })
}
