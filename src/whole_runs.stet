// Decides where a run is whole, so that a test with no result there really didn't run.
import ./builds { Job, Platform, Slot }
import ./records { Reading, RunRecord }

// For each platform that the run is whole for, returns the position of its last complete job there.
pub fn find(record: RunRecord, readings: [Reading]) -> List<Size> {
  require readings.size == record.jobs.size
  claim every at in result { at < readings.size and readings[at].is_complete }
  claim every at in result {
    platform = record.run.platform_of(record.jobs[at])
    every slot in record.slots() {
      if slot.may_be_on(platform) { is_filled(record, readings, slot.name, platform) }
    }
  }

  slots = record.slots()
  complete = List.filled_by(readings.size, at => at).filter(at => readings[at].is_complete)
  var found = List<Size>()
  for platform, there in complete.group_by(at => record.run.platform_of(record.jobs[at])) {
    invariant every at in found { at < readings.size and readings[at].is_complete }
    invariant every at in found {
      its_platform = record.run.platform_of(record.jobs[at])
      every slot in slots {
        if slot.may_be_on(its_platform) { is_filled(record, readings, slot.name, its_platform) }
      }
    }

    prove every at in there {
      complete.has(at) and record.run.platform_of(record.jobs[at]) == platform
    }

    if is_whole(platform, slots, there.map(at => record.jobs[at])) {
      prove every slot in slots {
        if slot.may_be_on(platform) { is_filled(record, readings, slot.name, platform) }
      }

      found.push(there.max_by(at => record.jobs[at].attempt) else panic("a group is never empty"))
    }
  }

  found
}

pub spec fn is_filled(
  record: RunRecord,
  readings: [Reading],
  name: Text,
  platform: Platform,
) -> Bool {
  any index, job in record.jobs {
    job.name == name
      and job.runner == platform.runner
      and index < readings.size
      and readings[index].is_complete
  }
}

// `slots` has all that the run was meant to do, and `complete` has its jobs on the platform that
// lack no results.
fn is_whole(platform: Platform, slots: [Slot], complete: [Job]) -> Bool {
  claim if result {
    every slot in slots {
      if slot.may_be_on(platform) {
        any job in complete { job.name == slot.name }
      }
    }
  }

  expected = slots.filter(slot => slot.may_be_on(platform))
  expected.all(slot => {
    complete.any(job => job.name == slot.name) and not has_namesake(slot, expected)
  })
}

// If two jobs share a name and a runner, there's no telling which of them a later attempt reran.
fn has_namesake(slot: Slot, slots: [Slot]) -> Bool {
  slot.runner is not none and slots.count(other => other == slot) > 1
}
