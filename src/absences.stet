// Finds the tests that never ran, or have stopped running.
import ./history { History, Trial }
import ./junit { TestId }

pub table Absence | heading: Str {
  never_ran       | "Never ran: skipped in every report"
  stopped         | "Stopped running: no pass or failure in the branch's latest whole run, or since"
}

// `trial` is the position of a trial that shows the absence.
pub data AbsentTest { test: TestId, absence: Absence, trial: Size }

pub fn find(past: History) -> List<AbsentTest> {
  latest = latest_whole_in_line(past)
  is_current = List.filled_by(past.trials.size, at => {
    latest[at] is some(whole) and is_as_recent(past.trials[at], past.trials[whole])
  })

  var found = List<AbsentTest>()
  for test, seen in past.sightings {
    // For the latest whole run of each line that the test ran in, whether it ran then or since.
    var still_runs = Map<Size, Bool>()
    for sighting in seen {
      if not sighting.tally.did_run() { continue }
      whole = latest[sighting.trial] else continue
      edit runs = still_runs.get_or_insert(whole, false)
      runs = runs or is_current[sighting.trial]
    }

    for trial, runs in still_runs {
      if not runs { found.push(AbsentTest { test, absence: :stopped, trial }) }
    }

    if not seen.any(each => each.tally.did_run())
        and seen.max_by(each => past.trials[each.trial].order()) is some(newest) {
      found.push(AbsentTest { test, absence: :never_ran, trial: newest.trial })
    }
  }

  found.sorted_by(absent => absent.test.label())
}

// Returns, for each trial, one from the newest whole run in its line. Any other run may lack a test
// only because its results are missing.
fn latest_whole_in_line(past: History) -> List<Size?> {
  by_line = past.whole.group_by(at => past.trials[at].line())
  past.trials.map(trial => by_line.get(trial.line())?.max_by(at => past.trials[at].order()))
}

fn is_as_recent(trial: Trial, whole: Trial) -> Bool {
  trial.revision == whole.revision or trial.run.id > whole.run.id
}
