// Finds the tests that are failing now, with no sign that it's at random.
import ./builds { Platform, Revision }
import ./flakes { FlakyTest }
import ./history { History, Trial }
import ./junit { TestId }
import ./sightings { Sighting }

pub table Verdict | heading: Str {
  broken          | "Broken: failed at least twice, and not passed since"
  failed_once     | "Failed once, and not run since"
  unclear         | "Unclear: passed and failed in one job, so it was retried or shares its name"
}

// A test's failures on one branch and platform, as positions of trials, with the newest first.
pub data FailingTest { test: TestId, verdict: Verdict, trials: List<Size> }
  where not trials.is_empty()

// Returns the failing tests, with the longest streak first. A test that has had no result since it
// failed is still failing.
pub fn find(past: History, ranked: [FlakyTest]) -> List<FailingTest> {
  flaky_trials = Set.of(ranked.flat_map(flaky => {
    flaky.flakes.map(flake => (flaky.test, flake.failed.trial))
  }))

  var found = List<FailingTest>()
  for test, seen in past.sightings {
    if not seen.any(sighting => sighting.tally.has_failure()) { continue }
    results = seen.filter(sighting => sighting.tally.did_run())
    passed_on = Set.of(
      results.filter(each => each.tally.has_pass()).map(each => setting_of(past.trials[each.trial]))
    )

    for _, line in results.group_by(sighting => past.trials[sighting.trial].line()) {
      newest_first = line.sorted_by(sighting => past.trials[sighting.trial].order()).reversed()
      streak = streak_of(past.trials, newest_first, passed_on)
      if not streak.is_empty() {
        verdict: Verdict = if streak.size > 1 { :broken } else { :failed_once }
        found.push(FailingTest { test, verdict, trials: streak })
        continue
      }

      latest = past.trials[newest_first[0].trial]
      unexplained = newest_first.filter(sighting => {
        sighting.tally.has_failure()
          and past.trials[sighting.trial].is_comparable_to(latest)
          and not flaky_trials.has((test, sighting.trial))
      })

      if not unexplained.is_empty() {
        found.push(FailingTest {
          test,
          verdict: :unclear,
          trials: unexplained.map(each => each.trial),
        })
      }
    }
  }

  found.sorted_by(failing => (-failing.trials.size, failing.test.label()))
}

fn setting_of(trial: Trial) -> (Revision, Platform) { (trial.revision, trial.platform) }

// Returns the trials that came after the last revision on which the test passed.
fn streak_of(
  trials: [Trial],
  newest_first: [Sighting],
  passed_on: Set<(Revision, Platform)>,
) -> List<Size> {
  size = newest_first.find_where(sighting => passed_on.has(setting_of(trials[sighting.trial])))
  newest_first.first_items(size else newest_first.size).map(sighting => sighting.trial)
}
