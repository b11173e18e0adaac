// Decides where a run is whole, so that a test with no result there really didn't run.
import ./builds { Job, Platform, Slot }
import ./records { Gap, Reading, RunRecord }

// For each platform that the run is whole for, returns the position of its last complete job there.
pub fn find(record: RunRecord, readings: [Reading], gaps: [Gap]) -> List<Size> {
  require readings.size == record.jobs.size
  claim every at in result { is_complete(record.jobs, readings, gaps, at) }
  claim every at in result {
    platform = record.run.platform_of(record.jobs[at])
    are_filled(record.jobs, readings, gaps, record.slots_on(platform), platform)
  }

  // No platform is missed, and none is given twice.
  claim every index, job in record.jobs {
    platform = record.run.platform_of(job)
    if is_complete(record.jobs, readings, gaps, index)
        and are_filled(record.jobs, readings, gaps, record.slots_on(platform), platform) {
      any at in result { record.run.platform_of(record.jobs[at]) == platform }
    }
  }

  claim every a in result {
    every b in result {
      a == b or record.run.platform_of(record.jobs[a]) != record.run.platform_of(record.jobs[b])
    }
  }

  platforms = record.jobs.map(job => record.run.platform_of(job))
  complete = complete_jobs(record.jobs, readings, gaps)
  by_platform = complete.group_by(at => platforms[at])
  var found = List<Size>()
  for platform, there in by_platform {
    invariant every at in found { complete.has(at) and not _rest.has(platforms[at]) }
    invariant every a in found {
      every b in found { a == b or platforms[a] != platforms[b] }
    }

    invariant every at in complete {
      if not _rest.has(platforms[at]) {
        are_filled(record.jobs, readings, gaps, record.slots_on(platforms[at]), platforms[at])
          == any other in found { platforms[other] == platforms[at] }
      }
    }

    prove every at in there { complete.has(at) and platforms[at] == platform }
    expected = record.slots_on(platform)
    if is_whole(record.jobs, readings, gaps, expected, platform) {
      found.push(there.max_by(at => record.jobs[at].attempt) else panic("a group is never empty"))
    }
  }

  found
}

// Returns the positions of the jobs that lack no results.
fn complete_jobs(jobs: [Job], readings: [Reading], gaps: [Gap]) -> List<Size> {
  require readings.size == jobs.size
  claim every at in result { is_complete(jobs, readings, gaps, at) }
  claim every at in 0..jobs.size {
    if is_complete(jobs, readings, gaps, at) { result.has(at) }
  }

  var complete = List<Size>()
  for index in 0..jobs.size {
    if lacks_nothing(jobs, readings, gaps, index) { complete.push(index) }
  }

  complete
}

fn lacks_nothing(jobs: [Job], readings: [Reading], gaps: [Gap], at: Size) -> Bool {
  require at < jobs.size, at < readings.size
  claim result == is_complete(jobs, readings, gaps, at)

  // A report that matches no job could be this one's.
  has_gap = gaps.any(gap => gap.job is none or gap.job == at)
  is_counted = readings[at].has_report and readings[at].distrust is none
  is_counted and not has_gap and jobs[at].ending != :timed_out
}

// `expected` has all that the run was meant to do on the platform.
fn is_whole(
  jobs: [Job],
  readings: [Reading],
  gaps: [Gap],
  expected: [Slot],
  platform: Platform,
) -> Bool {
  require readings.size == jobs.size
  claim result == are_filled(jobs, readings, gaps, expected, platform)

  expected.all(slot => {
    has_complete_attempt(jobs, readings, gaps, slot.name, platform)
      and not has_namesake(slot, expected)
  })
}

fn has_complete_attempt(
  jobs: [Job],
  readings: [Reading],
  gaps: [Gap],
  name: Text,
  platform: Platform,
) -> Bool {
  require readings.size == jobs.size
  claim result == is_filled(jobs, readings, gaps, name, platform)

  for at, job in jobs {
    if job.name == name
        and job.runner == platform.runner
        and lacks_nothing(jobs, readings, gaps, at) {
      return true
    }
  }

  false
}

pub spec fn is_complete(jobs: [Job], readings: [Reading], gaps: [Gap], at: Int) -> Bool {
  0 <= at < jobs.size
    and at < readings.size
    and readings[at].has_report
    and readings[at].distrust is none
    and jobs[at].ending != :timed_out
    and every gap in gaps { gap.job is some(other) and other != at }
}

pub spec fn is_filled(
  jobs: [Job],
  readings: [Reading],
  gaps: [Gap],
  name: Text,
  platform: Platform,
) -> Bool {
  any index, job in jobs {
    job.name == name and job.runner == platform.runner and is_complete(jobs, readings, gaps, index)
  }
}

// Each job that was expected has a complete attempt, and no two of one attempt are alike.
pub spec fn are_filled(
  jobs: [Job],
  readings: [Reading],
  gaps: [Gap],
  expected: [Slot],
  platform: Platform,
) -> Bool {
  every slot in expected {
    is_filled(jobs, readings, gaps, slot.name, platform)
      and (slot.runner is none or expected.count(other => other == slot) <= 1)
  }
}

// If two jobs share a name and a runner, there's no telling which of them a later attempt reran.
fn has_namesake(slot: Slot, slots: [Slot]) -> Bool {
  slot.runner is not none and slots.count(other => other == slot) > 1
}
