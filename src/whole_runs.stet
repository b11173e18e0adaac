// Decides where a run is whole, so that a test with no result there really didn't run.
import ./builds { Platform, Slot }
import ./readings { RunReading }

// For each platform that the run is whole for, returns the position of its last complete job there.
pub fn find(run: RunReading) -> List<Size> {
  claim every at in result {
    is_complete(run, at) and is_whole_for(run, run.platform_of(at))
  }

  // No platform is missed, and none is given twice.
  claim every index in 0..run.readings.size {
    if is_complete(run, index) and is_whole_for(run, run.platform_of(index)) {
      any at in result { run.platform_of(at) == run.platform_of(index) }
    }
  }

  claim every a in result {
    every b in result { a == b or run.platform_of(a) != run.platform_of(b) }
  }

  platforms = List.filled_by(run.readings.size, at => run.platform_of(at))
  complete = complete_jobs(run)
  by_platform = complete.group_by(at => platforms[at])
  var found = List<Size>()
  for platform, there in by_platform {
    invariant every at in found { complete.has(at) and not _rest.has(platforms[at]) }
    invariant every a in found {
      every b in found { a == b or platforms[a] != platforms[b] }
    }

    invariant every at in complete {
      if not _rest.has(platforms[at]) {
        is_whole_for(run, platforms[at]) == any other in found { platforms[other] == platforms[at] }
      }
    }

    prove every at in there { complete.has(at) and platforms[at] == platform }
    if fills_every_slot(run, platform) {
      last = there.max_by(at => run.record.jobs[at].attempt)
      found.push(last else panic("a group is never empty"))
    }
  }

  found
}

// Returns the positions of the jobs that lack no results.
fn complete_jobs(run: RunReading) -> List<Size> {
  claim every at in result { is_complete(run, at) }
  claim every at in 0..run.readings.size {
    if is_complete(run, at) { result.has(at) }
  }

  var complete = List<Size>()
  for index in 0..run.readings.size {
    if lacks_nothing(run, index) { complete.push(index) }
  }

  complete
}

fn lacks_nothing(run: RunReading, at: Size) -> Bool {
  require at < run.readings.size
  claim result == is_complete(run, at)

  // A report that matches no job could be this one's.
  has_gap = run.gaps.any(gap => gap.job is none or gap.job == at)
  is_counted = run.readings[at].has_report and run.distrust[at] is none
  is_counted and not has_gap and run.record.jobs[at].ending != :timed_out
}

fn fills_every_slot(run: RunReading, platform: Platform) -> Bool {
  claim result == is_whole_for(run, platform)

  expected = run.record.slots_on(platform)
  expected.all(slot => {
    has_complete_attempt(run, slot.name, platform) and not is_repeated(slot, expected)
  })
}

fn has_complete_attempt(run: RunReading, name: Text, platform: Platform) -> Bool {
  claim result == is_filled(run, name, platform)

  for at, job in run.record.jobs {
    if job.name == name and job.runner == platform.runner and lacks_nothing(run, at) { return true }
  }

  false
}

// If two jobs share a name and a runner, there's no telling which of them a later attempt reran.
fn is_repeated(slot: Slot, slots: [Slot]) -> Bool {
  slot.runner is not none and slots.count(other => other == slot) > 1
}

pub spec fn is_complete(run: RunReading, at: Int) -> Bool {
  0 <= at < run.readings.size
    and run.readings[at].has_report
    and run.distrust[at] is none
    and run.record.jobs[at].ending != :timed_out
    and every gap in run.gaps { gap.job is some(other) and other != at }
}

spec fn is_filled(run: RunReading, name: Text, platform: Platform) -> Bool {
  any index, job in run.record.jobs {
    job.name == name and job.runner == platform.runner and is_complete(run, index)
  }
}

// Each job that was expected, started or not, has a complete attempt, and no two of one attempt are
// alike.
pub spec fn is_whole_for(run: RunReading, platform: Platform) -> Bool {
  expected = run.record.slots_on(platform)
  every slot in expected {
    is_filled(run, slot.name, platform)
      and (slot.runner is none or expected.count(other => other == slot) <= 1)
  }
}
