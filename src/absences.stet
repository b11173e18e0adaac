// Finds the tests that never ran, or have stopped running.
import ./history { History, Trial }
import ./junit { TestId }

pub table Absence | heading: Str {
  never_ran       | "Never ran: skipped in every report"
  stopped         | "Stopped running: no pass or failure on the branch's latest revision"
}

// `trial` is the position of the newest trial that shows the absence.
pub data AbsentTest { test: TestId, absence: Absence, trial: Size }

pub fn find(past: History) -> List<AbsentTest> {
  latest = latest_in_line(past.trials)
  is_current = List.filled_by(past.trials.size, at => {
    past.trials[at].is_comparable_to(past.trials[latest[at]])
  })

  var found = List<AbsentTest>()
  for test, seen in past.sightings {
    // For each line that the test ever ran in, whether it ran on that line's latest revision.
    var still_runs = Map<Size, Bool>()
    for sighting in seen {
      if not sighting.tally.did_run() { continue }
      edit runs = still_runs.get_or_insert(latest[sighting.trial], false)
      runs = runs or is_current[sighting.trial]
    }

    for trial, runs in still_runs {
      if not runs { found.push(AbsentTest { test, absence: :stopped, trial }) }
    }

    if still_runs.is_empty()
        and seen.max_by(each => past.trials[each.trial].order()) is some(newest) {
      found.push(AbsentTest { test, absence: :never_ran, trial: newest.trial })
    }
  }

  found.sorted_by(absent => absent.test.label())
}

// Returns, for each trial, the newest in its line that has a report. A job with no report is listed
// once as a gap, and not once for each of its tests.
fn latest_in_line(trials: [Trial]) -> List<Size> {
  var latest = List.filled_by(trials.size, at => Size(at))
  for _, line in latest.filter(at => trials[at].has_report).group_by(at => trials[at].line()) {
    newest = line.max_by(at => trials[at].order()) else panic("a group is never empty")
    for at in line { latest[at] = newest }
  }

  latest
}
