// Finds the tests that never ran, or have stopped running.
import ./history { History, Trial, in_same_line, ran_in_line }
import ./junit { TestId }
import ./sightings { Sighting }

pub table Absence | heading: Str {
  never_ran       | "Never ran: skipped in every report"
  stopped         | "Stopped running: no pass or failure in the branch's latest whole run, or since"
}

// `trial` is the position of a trial that shows the absence.
pub data AbsentTest { test: TestId, absence: Absence, trial: Size }

pub fn find(past: History) -> List<AbsentTest> {
  // A test is listed as stopped only by the newest whole run, and only if it hasn't run since.
  claim every absent in result {
    if absent.absence == :stopped { is_shown_stopped(past, absent.test, absent.trial) }
  }

  // Every such test is listed.
  claim every test, seen in past.sightings {
    every whole in past.whole {
      if is_only_newest_whole(past, whole) and has_stopped(past.trials, seen, whole) {
        result.has(AbsentTest { test, absence: :stopped, trial: whole })
      }
    }
  }

  // A test is listed as never having run just if it's in a report, and was skipped in each.
  claim every absent in result {
    if absent.absence == :never_ran { is_shown_skipped(past, absent.test, absent.trial) }
  }

  claim every test, seen in past.sightings {
    if was_always_skipped(seen) { lists_as_never_run(result, test) }
  }

  latest = latest_whole_in_line(past)
  is_current = List.filled_by(past.trials.size, at => {
    latest[at] is some(whole) and is_as_recent(past.trials[at], past.trials[whole])
  })

  var found = List<AbsentTest>()
  for test, seen in past.sightings {
    invariant every absent in found {
      if absent.absence == :stopped { is_shown_stopped(past, absent.test, absent.trial) }
    }

    invariant every done, earlier in past.sightings {
      every whole in past.whole {
        if not _rest.has(done)
            and is_only_newest_whole(past, whole)
            and has_stopped(past.trials, earlier, whole) {
          found.has(AbsentTest { test: done, absence: :stopped, trial: whole })
        }
      }
    }

    invariant every absent in found {
      if absent.absence == :never_ran { is_shown_skipped(past, absent.test, absent.trial) }
    }

    invariant every done, earlier in past.sightings {
      if not _rest.has(done) and was_always_skipped(earlier) { lists_as_never_run(found, done) }
    }

    stops = stops_of(seen, latest, is_current)
    prove every whole in stops { is_newest_whole(past, whole) }
    prove every whole in stops { has_stopped(past.trials, seen, whole) }
    prove every whole in past.whole {
      if is_only_newest_whole(past, whole) and has_stopped(past.trials, seen, whole) {
        stops.has(whole)
      }
    }

    found.append(stops.map(trial => AbsentTest { test, absence: :stopped, trial }))

    if not seen.any(each => each.tally.did_run())
        and seen.max_by(each => past.trials[each.trial].order()) is some(newest) {
      found.push(AbsentTest { test, absence: :never_ran, trial: newest.trial })
    }
  }

  found.sorted_by(absent => absent.test.label())
}

spec fn was_always_skipped(seen: [Sighting]) -> Bool {
  seen.size > 0 and every each in seen {
    each.tally.passes + each.tally.failures + each.tally.passes_on_retry == 0
  }
}

spec fn is_shown_skipped(past: History, test: TestId, trial: Size) -> Bool {
  past.sightings.get(test) is some(seen)
    and was_always_skipped(seen)
    and any each in seen { each.trial == trial }
}

spec fn lists_as_never_run(listed: [AbsentTest], test: TestId) -> Bool {
  any absent in listed { absent.test == test and absent.absence == :never_ran }
}

// Returns the latest whole run of each line in which the test ran, but not then or since.
fn stops_of(seen: [Sighting], latest: [Size?], is_current: [Bool]) -> List<Size> {
  proved require every each in seen { each.trial < latest.size and each.trial < is_current.size }
  claim every whole: Size {
    result.has(whole)
      == (ran_under(seen, latest, whole) and not still_runs_under(seen, latest, is_current, whole))
  }

  var still_runs = Map<Size, Bool>()
  for done, sighting in seen {
    invariant every whole: Size {
      still_runs.has(whole) == ran_under(seen[..done], latest, whole)
        and (still_runs.get(whole) == true)
          == still_runs_under(seen[..done], latest, is_current, whole)
    }

    if not sighting.tally.did_run() { continue }
    whole = latest[sighting.trial] else continue
    edit runs = still_runs.get_or_insert(whole, false)
    runs = runs or is_current[sighting.trial]
  }

  still_runs.keys().filter(whole => not still_runs[whole])
}

spec fn ran_under(seen: [Sighting], latest: [Size?], whole: Size) -> Bool {
  any each in seen {
    each.tally.did_run() and each.trial < latest.size and latest[each.trial] == whole
  }
}

spec fn still_runs_under(
  seen: [Sighting],
  latest: [Size?],
  is_current: [Bool],
  whole: Size,
) -> Bool {
  any each in seen {
    each.tally.did_run()
      and each.trial < latest.size
      and each.trial < is_current.size
      and latest[each.trial] == whole
      and is_current[each.trial]
  }
}

// This rules out a tie, which would take a run that was added to the history twice.
spec fn is_only_newest_whole(past: History, whole: Size) -> Bool {
  past.whole.has(whole) and every other in past.whole {
    if other != whole and in_same_line(past.trials, other, whole) {
      past.trials[other].run.id < past.trials[whole].run.id
    }
  }
}

spec fn is_shown_stopped(past: History, test: TestId, whole: Size) -> Bool {
  is_newest_whole(past, whole)
    and past.sightings.get(test) is some(seen)
    and has_stopped(past.trials, seen, whole)
}

spec fn is_newest_whole(past: History, whole: Size) -> Bool {
  past.whole.has(whole) and every other in past.whole {
    if in_same_line(past.trials, other, whole) {
      past.trials[other].run.id <= past.trials[whole].run.id
    }
  }
}

spec fn has_stopped(trials: [Trial], seen: [Sighting], whole: Size) -> Bool {
  (any sighting in seen { ran_in_line(trials, sighting, whole) }) and every sighting in seen {
    if ran_in_line(trials, sighting, whole) {
      trials[sighting.trial].run.id <= trials[whole].run.id
        and trials[sighting.trial].revision != trials[whole].revision
    }
  }
}

// Returns, for each trial, one from the newest whole run in its line. Any other run may lack a test
// only because its results are missing.
fn latest_whole_in_line(past: History) -> List<Size?> {
  claim result.size == past.trials.size
  claim every at, latest in result {
    if latest is some(whole) {
      is_newest_whole(past, whole) and in_same_line(past.trials, at, whole)
    }
  }

  claim every at, latest in result {
    every whole in past.whole {
      if in_same_line(past.trials, at, whole) { latest is not none }
    }
  }

  claim every a in 0..result.size {
    every b in 0..result.size {
      if in_same_line(past.trials, a, b) { result[a] == result[b] }
    }
  }

  by_line = past.whole.group_by(at => past.trials[at].line())
  past.trials.map(trial => by_line.get(trial.line())?.max_by(at => past.trials[at].order()))
}

fn is_as_recent(trial: Trial, whole: Trial) -> Bool {
  trial.revision == whole.revision or trial.run.id > whole.run.id
}
