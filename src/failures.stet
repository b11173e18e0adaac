// Finds the tests that are failing now with no sign that it's at random, and those that passed and
// failed but can't be called flaky.
import ./builds { Platform, Revision }
import ./flakes
import ./history { History, Trial, in_same_line, ran_in_line }
import ./junit { TestId }
import ./sightings { Sighting }

pub table Verdict | heading: Str {
  broken          | "Broken: failed at least twice, and not passed since"
  failed_once     | "Failed once, and not run since"
  unclear         | "Unclear: passed and failed in one job, so it was retried or shares its name"
}

// A test's failures on one branch and platform, as positions of trials, with the newest first.
pub data FailingTest { test: TestId, verdict: Verdict, trials: List<Size> }
  where not trials.is_empty()

// Returns the failing tests, with the longest streak first. A test that has had no result since it
// failed is still failing.
pub fn find(past: History) -> List<FailingTest> {
  claim every failing in result { has_evidence(past, failing) }

  // No failure goes unmentioned, unless it's a flake or a later revision has replaced it. One with
  // a pass in its own job is never replaced.
  claim every test, seen in past.sightings { lists_all(result, past.trials, test, seen) }

  claim every i in 1..result.size { result[i - 1].trials.size >= result[i].trials.size }

  var found = List<FailingTest>()
  for test, seen in past.sightings {
    invariant every done, earlier in past.sightings {
      _rest.has(done) or lists_all(found, past.trials, done, earlier)
    }

    found.append(judge_test(past.trials, test, seen))
  }

  found.sorted_by(failing => (-failing.trials.size, failing.test.label()))
}

pub spec fn has_evidence(past: History, failing: FailingTest) -> Bool {
  past.sightings.get(failing.test) is some(seen) and is_fair(past.trials, seen, failing)
}

// The trials are different ones, in one line, and the test failed in each. A streak has all of the
// failures since the last revision on which it passed, and no others.
spec fn is_fair(trials: [Trial], seen: [Sighting], failing: FailingTest) -> Bool {
  opaque
  newest = failing.trials[0]
  failing.trials.all_distinct(at => at)
    and (every at in failing.trials { failed_in(seen, at) and in_same_line(trials, at, newest) })
    and if failing.verdict == :unclear {
      every at in failing.trials {
        has_passed_on(trials, seen, at) and not has_flake_in(trials, seen, at)
      }
    } else {
      (failing.verdict == :broken) == (failing.trials.size >= 2)
        and (every at in failing.trials { not has_passed_since(trials, seen, at) })
        and every each in seen {
          if in_same_line(trials, each.trial, newest) and is_unmended(trials, seen, each) {
            failing.trials.has(each.trial)
          }
        }
    }
}

spec fn lists_all(listed: [FailingTest], trials: [Trial], test: TestId, seen: [Sighting]) -> Bool {
  every failed in seen {
    if needs_listing(trials, seen, failed) { lists(listed, test, failed.trial) }
  }
}

spec fn lists(listed: [FailingTest], test: TestId, trial: Size) -> Bool {
  any failing in listed { failing.test == test and failing.trials.has(trial) }
}

spec fn needs_listing(trials: [Trial], seen: [Sighting], failed: Sighting) -> Bool {
  failed.tally.has_failure()
    and (is_unmended(trials, seen, failed)
      or ((failed.tally.has_pass() or is_on_newest_revision(trials, seen, failed.trial))
        and not has_flake_in(trials, seen, failed.trial)))
}

// It's a failure that's newer than each of its line's results on a revision that has a pass.
spec fn is_unmended(trials: [Trial], seen: [Sighting], failed: Sighting) -> Bool {
  failed.tally.has_failure() and every other in seen {
    if ran_in_line(trials, other, failed.trial) and has_passed_on(trials, seen, other.trial) {
      is_newer(trials, failed.trial, other.trial)
    }
  }
}

spec fn has_passed_since(trials: [Trial], seen: [Sighting], at: Size) -> Bool {
  has_passed_on(trials, seen, at) or any later in seen {
    ran_in_line(trials, later, at)
      and is_newer(trials, later.trial, at)
      and has_passed_on(trials, seen, later.trial)
  }
}

spec fn is_on_newest_revision(trials: [Trial], seen: [Sighting], at: Size) -> Bool {
  every other in seen {
    if ran_in_line(trials, other, at) {
      is_newer(trials, at, other.trial) or flakes.in_same_setting(trials, at, other.trial)
    }
  }
}

// The test has a pass on this trial's revision and platform, on any branch.
spec fn has_passed_on(trials: [Trial], seen: [Sighting], at: Size) -> Bool {
  any each in seen {
    each.tally.has_pass() and flakes.in_same_setting(trials, each.trial, at)
  }
}

spec fn failed_in(seen: [Sighting], at: Size) -> Bool {
  any each in seen { each.trial == at and each.tally.has_failure() }
}

spec fn has_flake_in(trials: [Trial], seen: [Sighting], at: Size) -> Bool {
  any each in seen { each.trial == at and flakes.is_flake(trials, seen, each) }
}

spec fn is_newer(trials: [Trial], a: Size, b: Size) -> Bool {
  a < trials.size
    and b < trials.size
    and (trials[a].run.id > trials[b].run.id
      or (trials[a].run.id == trials[b].run.id and trials[a].job.attempt > trials[b].job.attempt))
}

// Returns one test's verdicts, for each line in which it has any.
fn judge_test(trials: [Trial], test: TestId, seen: [Sighting]) -> List<FailingTest> {
  proved require every each in seen { each.trial < trials.size }
  proved require seen.all_distinct(each => each.trial)
  claim every failing in result { failing.test == test and is_fair(trials, seen, failing) }
  claim lists_all(result, trials, test, seen)

  if not seen.any(sighting => sighting.tally.has_failure()) { return [] }

  cleared = trials_with_a_pass(trials, seen)
  flaky = trials_with_a_flake(trials, seen)
  results = seen.filter(sighting => sighting.tally.did_run())
  prove results.all_distinct(each => each.trial)
  lines = results.group_by(sighting => trials[sighting.trial].line())
  var found = List<FailingTest>()
  for key, line in lines {
    invariant every failing in found { failing.test == test and is_fair(trials, seen, failing) }
    invariant every failed in seen {
      if needs_listing(trials, seen, failed) and not _rest.has(trials[failed.trial].line()) {
        lists(found, test, failed.trial)
      }
    }

    prove every each in line {
      seen.has(each) and each.tally.did_run() and trials[each.trial].line() == key
    }

    prove every each in seen {
      if each.tally.did_run() and trials[each.trial].line() == key { line.has(each) }
    }

    prove line == results.filter(sighting => trials[sighting.trial].line() == key)
    newest_first = sort_newest_first(trials, line)
    found.append(judge_line(trials, test, proof_only(seen), newest_first, cleared, flaky))
  }

  found
}

// Returns the test's trials whose revision and platform have a pass, there or in another trial.
fn trials_with_a_pass(trials: [Trial], seen: [Sighting]) -> Set<Size> {
  proved require every each in seen { each.trial < trials.size }
  claim every each in seen {
    result.has(each.trial) == has_passed_on(trials, seen, each.trial)
  }

  passed_on =
    Set.of(seen.filter(each => each.tally.has_pass()).map(each => setting_of(trials[each.trial])))
  prove every each in seen {
    passed_on.has(setting_of(trials[each.trial])) == has_passed_on(trials, seen, each.trial)
  }

  Set.of(seen.filter(each => passed_on.has(setting_of(trials[each.trial]))).map(each => each.trial))
}

fn setting_of(trial: Trial) -> (Revision, Platform) { (trial.revision, trial.platform) }

fn trials_with_a_flake(trials: [Trial], seen: [Sighting]) -> Set<Size> {
  proved require every each in seen { each.trial < trials.size }
  claim every each in seen {
    result.has(each.trial) == has_flake_in(trials, seen, each.trial)
  }

  Set.of(flakes.find_flakes(trials, seen).map(flake => flake.failed.trial))
}

fn sort_newest_first(trials: [Trial], line: [Sighting]) -> List<Sighting> {
  proved require every each in line { each.trial < trials.size }
  proved require line.all_distinct(each => each.trial)
  claim result.size == line.size and result.all_distinct(each => each.trial)
  claim (every each in line { result.has(each) }) and every each in result { line.has(each) }
  claim is_newest_first(trials, result)

  line.sorted_by(sighting => trials[sighting.trial].order()).reversed()
}

spec fn is_newest_first(trials: [Trial], line: [Sighting]) -> Bool {
  every j in 0..line.size {
    every i in 0..j { not is_newer(trials, line[j].trial, line[i].trial) }
  }
}

// `line` has all of the test's results on one branch and platform, with the newest first.
spec fn is_line(trials: [Trial], seen: [Sighting], line: [Sighting]) -> Bool {
  line.size > 0
    and line.all_distinct(each => each.trial)
    and is_newest_first(trials, line)
    and (every each in line { seen.has(each) and ran_in_line(trials, each, line[0].trial) })
    and every each in seen {
      if ran_in_line(trials, each, line[0].trial) { line.has(each) }
    }
}

// Returns the line's streak and its unclear failures. It may have both.
fn judge_line(
  trials: [Trial],
  test: TestId,
  seen: ProofOnly<List<Sighting>>,
  line: [Sighting],
  cleared: Set<Size>,
  flaky: Set<Size>,
) -> List<FailingTest> {
  proved require is_line(trials, seen, line)
  proved require every each in line {
    cleared.has(each.trial) == has_passed_on(trials, seen, each.trial)
  }

  proved require every each in line {
    flaky.has(each.trial) == has_flake_in(trials, seen, each.trial)
  }

  claim every failing in result { failing.test == test and is_fair(trials, seen, failing) }
  claim every failed in line {
    if needs_listing(trials, seen, failed) { lists(result, test, failed.trial) }
  }

  var found = List<FailingTest>()
  streak = streak_of(trials, seen, line, cleared)
  if not streak.is_empty() {
    verdict: Verdict = if streak.size > 1 { :broken } else { :failed_once }
    found.push(FailingTest { test, verdict, trials: streak })
  }

  // A later revision can mend a failure, but not one that had a pass in its own job.
  latest = trials[line[0].trial]
  unexplained = line.filter(sighting => {
    sighting.tally.has_failure()
      and cleared.has(sighting.trial)
      and not flaky.has(sighting.trial)
      and (sighting.tally.has_pass() or trials[sighting.trial].is_comparable_to(latest))
  })

  if not unexplained.is_empty() {
    found.push(FailingTest { test, verdict: :unclear, trials: unexplained.map(each => each.trial) })
  }

  found
}

// Returns the trials that came after the last revision on which the test passed.
fn streak_of(
  trials: [Trial],
  seen: ProofOnly<List<Sighting>>,
  line: [Sighting],
  cleared: Set<Size>,
) -> List<Size> {
  proved require is_line(trials, seen, line)
  proved require every each in line {
    cleared.has(each.trial) == has_passed_on(trials, seen, each.trial)
  }

  claim result.is_empty() == cleared.has(line[0].trial)
  claim result.all_distinct(at => at)
  claim every at in result {
    failed_in(seen, at) and in_same_line(trials, at, line[0].trial)
  }

  claim every at in result { not has_passed_since(trials, seen, at) }
  claim every each in line {
    if is_unmended(trials, seen, each) { result.has(each.trial) }
  }

  size = line.find_where(sighting => cleared.has(sighting.trial)) else line.size
  line[..size].map(sighting => sighting.trial)
}
