// Finds the tests that fail at random, and ranks them by the rerun time that they caused.
import ./blame
import ./builds { Platform }
import ./history { History, Trial }
import ./junit { TestId }
import ./sightings { Sighting }

// The evidence that a test is flaky. If its runner retried it, both are the same sighting.
pub data Flake { failed: Sighting, passed: Sighting }

pub data FlakyTest { test: TestId, flakes: List<Flake>, result_count: Size, rerun_ms: Int }

// Returns the flaky tests, with the costliest first.
pub fn rank(past: History) -> List<FlakyTest> {
  // A test is called flaky only if it both passed and failed on the same revision and platform.
  claim every flaky in result { has_evidence(past, flaky) }

  // Every failure that a pass contradicts is among its test's flakes, and no test is listed twice.
  claim every test, seen in past.sightings { lists_all(result, past.trials, test, seen) }
  claim result.all_distinct(flaky => flaky.test)

  claim every i in 1..result.size { result[i - 1].rerun_ms >= result[i].rerun_ms }

  // A test is blamed for its shares in its flakes, and all of them for no more than the jobs were
  // charged.
  claim every flaky in result { flaky.rerun_ms == cost_of(past.trials, flaky.flakes) }
  claim result.sum(flaky => flaky.rerun_ms) <= history.charged_ms(past.trials)

  proof blame.stays_within_charges(past, past.trials.size)
  spec entries = past.sightings.entry_list()
  spec var done = 0
  var found = List<FlakyTest>()
  for test, seen in past.sightings {
    invariant every flaky in found { flaky.rerun_ms == cost_of(past.trials, flaky.flakes) }
    invariant every flaky in found { has_evidence(past, flaky) and not _rest.has(flaky.test) }
    invariant found.all_distinct(flaky => flaky.test)
    invariant every each, earlier in past.sightings {
      _rest.has(each) or lists_all(found, past.trials, each, earlier)
    }

    invariant done + _rest.size() == entries.size
    invariant found.sum(flaky => flaky.rerun_ms)
      <= entries[..done].sum(entry => blame.shares(past.trials, entry.value))

    spec done += 1
    flakes = find_flakes(past.trials, seen)
    if flakes.is_empty() { continue }

    found.push(FlakyTest {
      test,
      flakes,
      result_count: seen.count(sighting => sighting.tally.did_run()),
      rerun_ms: flakes.sum(flake => blame.share_of(past.trials, flake.failed)),
    })
  }

  found.sorted_by(flaky => (-flaky.rerun_ms, -flaky.flakes.size, flaky.test.label()))
}

spec fn cost_of(trials: [Trial], flakes: [Flake]) -> Int {
  flakes.sum(flake => blame.share(trials, flake.failed))
}

spec fn lists_all(ranked: [FlakyTest], trials: [Trial], test: TestId, seen: [Sighting]) -> Bool {
  has_all_flakes([], trials, seen) or any flaky in ranked {
    flaky.test == test and has_all_flakes(flaky.flakes, trials, seen)
  }
}

spec fn has_all_flakes(flakes: [Flake], trials: [Trial], seen: [Sighting]) -> Bool {
  every failed in seen {
    if is_flake(trials, seen, failed) {
      any flake in flakes { flake.failed == failed }
    }
  }
}

pub spec fn is_flake(trials: [Trial], seen: [Sighting], failed: Sighting) -> Bool {
  failed.tally.passes_on_retry > 0
    or (failed.tally.failures > 0 and any passed in seen {
      passed.tally.failures == 0
        and passed.tally.passes + passed.tally.passes_on_retry > failed.tally.passes
        and in_same_setting(trials, failed.trial, passed.trial)
        and (trials[failed.trial].job.name == trials[passed.trial].job.name
          or not has_run_in_two_shards(trials, seen))
    })
}

spec fn has_run_in_two_shards(trials: [Trial], seen: [Sighting]) -> Bool {
  any j in 0..seen.size {
    any i in 0..j {
      seen[i].tally.did_run()
        and seen[j].tally.did_run()
        and trials.get(seen[i].trial) is some(a)
        and trials.get(seen[j].trial) is some(b)
        and a.run.id == b.run.id
        and a.job.attempt == b.job.attempt
        and a.platform == b.platform
    }
  }
}

pub spec fn in_same_setting(trials: [Trial], a: Size, b: Size) -> Bool {
  a < trials.size
    and b < trials.size
    and trials[a].revision == trials[b].revision
    and trials[a].platform == trials[b].platform
}

spec fn has_evidence(past: History, flaky: FlakyTest) -> Bool {
  past.sightings.get(flaky.test) is some(seen)
    and flaky.flakes.size > 0
    and every flake in flaky.flakes { is_evidence(past.trials, seen, flake) }
}

spec fn is_evidence(trials: [Trial], seen: [Sighting], flake: Flake) -> Bool {
  (failed, passed) = (flake.failed, flake.passed)
  seen.has(failed)
    and seen.has(passed)
    and (failed.tally.failures > 0 or failed.tally.passes_on_retry > 0)
    and (passed.tally.passes > 0 or passed.tally.passes_on_retry > 0)
    and in_same_setting(trials, failed.trial, passed.trial)
    and is_flake(trials, seen, failed)
}

// Returns a flake for each of one test's failures that a pass contradicts.
pub fn find_flakes(trials: [Trial], seen: [Sighting]) -> List<Flake> {
  proved require every sighting in seen { sighting.trial < trials.size }
  claim every flake in result { is_evidence(trials, seen, flake) }
  claim has_all_flakes(result, trials, seen)
  claim if trials.all(trial => trial.rerun_ms >= 0) {
    cost_of(trials, result) <= blame.shares(trials, seen)
  }

  if not seen.any(each => each.tally.has_failure() or each.tally.passes_on_retry > 0) { return [] }

  // Grouping spares a long-broken test from comparing each failure with its whole history.
  by_revision = seen.group_by(sighting => trials[sighting.trial].revision)
  is_split = is_split_across_shards(trials, seen)
  var flakes = List<Flake>()
  for done, failed in seen {
    invariant every each in seen[..done] {
      if is_flake(trials, seen, each) {
        any flake in flakes { flake.failed == each }
      }
    }

    invariant if trials.all(trial => trial.rerun_ms >= 0) {
      cost_of(trials, flakes) <= blame.shares(trials, seen[..done])
    }

    if failed.tally.passes_on_retry > 0 {
      flakes.push(Flake { failed, passed: failed })
    } else if failed.tally.has_failure() {
      group = by_revision[trials[failed.trial].revision]
      prove every sighting in group { seen.has(sighting) }
      passed =
        group.first_where(other => contradicts(trials, other, failed, is_split)) else continue
      flakes.push(Flake { failed, passed })
    }
  }

  flakes
}

// Several tests may share a name, and then one of them passing says nothing of another. So the job
// has to pass the name more often than the failed job did, and never fail it.
fn contradicts(trials: [Trial], passed: Sighting, failed: Sighting, is_split: Bool) -> Bool {
  not passed.tally.has_failure()
    and passed.tally.passes + passed.tally.passes_on_retry > failed.tally.passes
    and trials[passed.trial].is_comparable_to(trials[failed.trial])
    and (not is_split or trials[passed.trial].job.name == trials[failed.trial].job.name)
}

// A test may move between shards, but it's only in one at a time. So a name that has ever run in
// two shards of one attempt is taken to be a different test in each.
fn is_split_across_shards(trials: [Trial], seen: [Sighting]) -> Bool {
  proved require every sighting in seen { sighting.trial < trials.size }
  claim result == has_run_in_two_shards(trials, seen)

  var attempts = Set<(Int, Int, Platform)>()
  for done, sighting in seen {
    invariant every attempt: (Int, Int, Platform) {
      attempts.has(attempt) == any at in 0..done {
        seen[at].tally.did_run() and attempt_of(trials[seen[at].trial]) == attempt
      }
    }

    if sighting.tally.did_run() and not attempts.add(attempt_of(trials[sighting.trial])) {
      return true
    }
  }

  false
}

fn attempt_of(trial: Trial) -> (Int, Int, Platform) {
  (trial.run.id, trial.job.attempt, trial.platform)
}
