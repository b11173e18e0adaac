// Decides where a run is whole, so that a test with no result there really didn't run.
import ./builds { Job, Platform, Slot }
import ./records { Gap, Reading, RunRecord }

// For each platform that the run is whole for, returns the position of its last complete job there.
pub fn find(record: RunRecord, readings: [Reading], gaps: [Gap]) -> List<Size> {
  require readings.size == record.jobs.size
  claim every at in result { is_complete(record.jobs, readings, gaps, at) }
  claim every at in result {
    platform = record.run.platform_of(record.jobs[at])
    every slot in record.slots() {
      if slot.may_be_on(platform) { is_filled(record.jobs, readings, gaps, slot.name, platform) }
    }
  }

  slots = record.slots()
  complete = complete_jobs(record.jobs, readings, gaps)
  var found = List<Size>()
  for platform, there in complete.group_by(at => record.run.platform_of(record.jobs[at])) {
    invariant every at in found { complete.has(at) }
    invariant every at in found {
      its_platform = record.run.platform_of(record.jobs[at])
      every slot in slots {
        if slot.may_be_on(its_platform) {
          is_filled(record.jobs, readings, gaps, slot.name, its_platform)
        }
      }
    }

    prove every at in there {
      complete.has(at) and record.run.platform_of(record.jobs[at]) == platform
    }

    if is_whole(platform, slots, there.map(at => record.jobs[at])) {
      prove every slot in slots {
        if slot.may_be_on(platform) { is_filled(record.jobs, readings, gaps, slot.name, platform) }
      }

      found.push(there.max_by(at => record.jobs[at].attempt) else panic("a group is never empty"))
    }
  }

  found
}

// Returns the positions of the jobs that lack no results.
fn complete_jobs(jobs: [Job], readings: [Reading], gaps: [Gap]) -> List<Size> {
  require readings.size == jobs.size
  claim every at in result { is_complete(jobs, readings, gaps, at) }
  claim every at in 0..jobs.size {
    if is_complete(jobs, readings, gaps, at) { result.has(at) }
  }

  var complete = List<Size>()
  for index, reading in readings {
    invariant every at in complete { is_complete(jobs, readings, gaps, at) }
    invariant every at in 0..index {
      if is_complete(jobs, readings, gaps, at) { complete.has(at) }
    }

    // A report that matches no job could be this one's.
    has_gap = gaps.any(gap => gap.job is none or gap.job == index)
    is_counted = reading.has_report and reading.distrust is none
    if is_counted and not has_gap and jobs[index].ending != :timed_out { complete.push(index) }
  }

  complete
}

pub spec fn is_complete(jobs: [Job], readings: [Reading], gaps: [Gap], at: Int) -> Bool {
  0 <= at < jobs.size
    and at < readings.size
    and readings[at].has_report
    and readings[at].distrust is none
    and jobs[at].ending != :timed_out
    and every gap in gaps { gap.job is some(other) and other != at }
}

pub spec fn is_filled(
  jobs: [Job],
  readings: [Reading],
  gaps: [Gap],
  name: Text,
  platform: Platform,
) -> Bool {
  any index, job in jobs {
    job.name == name and job.runner == platform.runner and is_complete(jobs, readings, gaps, index)
  }
}

// `slots` has all that the run was meant to do, and `complete` has its jobs on the platform that
// lack no results.
fn is_whole(platform: Platform, slots: [Slot], complete: [Job]) -> Bool {
  claim if result {
    every slot in slots {
      if slot.may_be_on(platform) {
        any job in complete { job.name == slot.name }
      }
    }
  }

  expected = slots.filter(slot => slot.may_be_on(platform))
  expected.all(slot => {
    complete.any(job => job.name == slot.name) and not has_namesake(slot, expected)
  })
}

// If two jobs share a name and a runner, there's no telling which of them a later attempt reran.
fn has_namesake(slot: Slot, slots: [Slot]) -> Bool {
  slot.runner is not none and slots.count(other => other == slot) > 1
}
