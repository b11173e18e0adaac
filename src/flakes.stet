// Finds the tests that fail at random, and ranks them by the rerun time that they caused.
import ./history { History, Trial }
import ./junit { TestId }
import ./sightings { Sighting }

// The evidence that a test is flaky. If its runner retried it, both are the same sighting.
pub data Flake { failed: Sighting, passed: Sighting }

pub data FlakyTest { test: TestId, flakes: List<Flake>, result_count: Size, rerun_ms: Int }

// Returns the flaky tests, with the costliest first.
pub fn rank(past: History) -> List<FlakyTest> {
  // A test is called flaky only if it both passed and failed on the same revision and platform.
  claim every flaky in result { has_evidence(past, flaky) }

  claim every i in 1..result.size { result[i - 1].rerun_ms >= result[i].rerun_ms }

  var found = List<FlakyTest>()
  for test, seen in past.sightings {
    flakes = find_flakes(past.trials, seen)
    if flakes.is_empty() { continue }

    found.push(FlakyTest {
      test,
      flakes,
      result_count: seen.count(sighting => sighting.tally.did_run()),
      rerun_ms: flakes.sum(flake => share_of(past.trials, flake.failed)),
    })
  }

  found.sorted_by(flaky => (-flaky.rerun_ms, -flaky.flakes.size, flaky.test.label()))
}

spec fn has_evidence(past: History, flaky: FlakyTest) -> Bool {
  past.sightings.get(flaky.test) is some(seen)
    and flaky.flakes.size > 0
    and every flake in flaky.flakes { is_evidence(past.trials, seen, flake) }
}

spec fn is_evidence(trials: [Trial], seen: [Sighting], flake: Flake) -> Bool {
  (failed, passed) = (flake.failed, flake.passed)
  seen.has(failed)
    and seen.has(passed)
    and (failed.tally.failures > 0 or failed.tally.passes_on_retry > 0)
    and (passed.tally.passes > 0 or passed.tally.passes_on_retry > 0)
    and failed.trial < trials.size
    and passed.trial < trials.size
    and trials[failed.trial].revision == trials[passed.trial].revision
    and trials[failed.trial].platform == trials[passed.trial].platform
}

// Returns a flake for each of one test's failures that a pass contradicts.
fn find_flakes(trials: [Trial], seen: [Sighting]) -> List<Flake> {
  proved require every sighting in seen { sighting.trial < trials.size }
  claim every flake in result { is_evidence(trials, seen, flake) }

  if not seen.any(each => each.tally.has_failure() or each.tally.passes_on_retry > 0) { return [] }

  // Grouping spares a long-broken test from comparing each failure with its whole history.
  var flakes = List<Flake>()
  for _, group in seen.group_by(sighting => trials[sighting.trial].revision) {
    invariant every flake in flakes { is_evidence(trials, seen, flake) }

    prove every sighting in group { seen.has(sighting) }
    for failed in group {
      if failed.tally.passes_on_retry > 0 {
        flakes.push(Flake { failed, passed: failed })
      } else if failed.tally.has_failure() {
        passed = group.first_where(other => contradicts(trials, other, failed)) else continue
        flakes.push(Flake { failed, passed })
      }
    }
  }

  flakes
}

// Several tests may share a name, and then one of them passing says nothing of another. So the job
// has to pass the name more often than the failed job did, and never fail it.
fn contradicts(trials: [Trial], passed: Sighting, failed: Sighting) -> Bool {
  not passed.tally.has_failure()
    and passed.tally.passes + passed.tally.passes_on_retry > failed.tally.passes
    and trials[passed.trial].is_comparable_to(trials[failed.trial])
}

// The tests that failed in a job share its rerun time equally, whether or not they're flaky.
fn share_of(trials: [Trial], sighting: Sighting) -> Int {
  trial = trials[sighting.trial]
  if sighting.tally.has_failure() { trial.rerun_ms / trial.failed_tests } else { 0 }
}
