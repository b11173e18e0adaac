// Decides where a run is whole, so that a test with no result there really didn't run.
import ./builds { Job, Platform, Slot }

// `slots` has all that the run was meant to do, and `complete` has its jobs on the platform that
// lack no results.
pub fn is_whole(platform: Platform, slots: [Slot], complete: [Job]) -> Bool {
  claim if result {
    every slot in slots {
      if slot.may_be_on(platform) {
        any job in complete { job.name == slot.name }
      }
    }
  }

  expected = slots.filter(slot => slot.may_be_on(platform))
  expected.all(slot => {
    complete.any(job => job.name == slot.name) and not has_namesake(slot, expected)
  })
}

// If two jobs share a name and a runner, there's no telling which of them a later attempt reran.
fn has_namesake(slot: Slot, slots: [Slot]) -> Bool {
  slot.runner is not none and slots.count(other => other == slot) > 1
}
