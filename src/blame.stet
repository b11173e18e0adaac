// Divides the rerun time that a job was charged among its tests.
import ./history { History, Trial }
import ./junit { TestId }
import ./sightings { ByTest, Sighting }

// The tests that failed in a job share its rerun time equally, whether or not they're flaky.
pub fn share_of(trials: [Trial], sighting: Sighting) -> Int {
  claim result == share(trials, sighting)

  trial = trials[sighting.trial]
  if sighting.tally.has_failure() { trial.rerun_ms / trial.failed_tests } else { 0 }
}

pub spec fn share(trials: [Trial], sighting: Sighting) -> Int {
  if sighting.tally.has_failure() and sighting.trial < trials.size {
    equal_part(trials[sighting.trial])
  } else {
    0
  }
}

spec fn equal_part(trial: Trial) -> Int {
  if trial.failed_tests == 0 { 0 } else { trial.rerun_ms / trial.failed_tests }
}

// One test's shares.
pub spec fn shares(trials: [Trial], seen: [Sighting]) -> Int {
  seen.sum(each => share(trials, each))
}

// Every test's shares in these trials. A sighting in a later trial has none.
pub spec fn all_shares(trials: [Trial], by_test: ByTest) -> Int {
  by_test.entry_list().sum(entry => shares(trials, entry.value))
}

// A job's tests share no more than its charge. Their shares are what its trial adds to the total.
pub proof fn stays_within_charge(past: History, at: Size) {
  require at < past.trials.size
  claim all_shares(past.trials[..at + 1], past.sightings)
      - all_shares(past.trials[..at], past.sightings)
    <= past.trials[at].rerun_ms

  adds_up_by_trial(past.trials, past.sightings.entry_list(), at)

  // A share is rounded down, so the shares never add up to more than the charge.
  prove equal_part(past.trials[at]) * past.trials[at].failed_tests <= past.trials[at].rerun_ms
}

// So the tests of the first `count` trials share no more than those trials' charges.
pub proof fn stays_within_charges(past: History, count: Size) {
  require count <= past.trials.size
  claim all_shares(past.trials[..count], past.sightings) <= history.charged_ms(past.trials[..count])

  if count > 0 {
    stays_within_charges(past, count - 1)
    stays_within_charge(past, count - 1)
  }
}

proof fn adds_up_by_trial(trials: [Trial], entries: [MapEntry<TestId, List<Sighting>>], at: Size) {
  require at < trials.size
  claim entries.sum(entry => shares(trials[..at + 1], entry.value))
    == entries.sum(entry => shares(trials[..at], entry.value))
      + equal_part(trials[at]) * entries.sum(entry => sightings.failures_in(entry.value, at))

  if entries.last() is some(last) {
    adds_up_by_trial(trials, entries[..entries.size - 1], at)
    adds_up_for_test(trials, last.value, at)
  }
}

proof fn adds_up_for_test(trials: [Trial], seen: [Sighting], at: Size) {
  require at < trials.size
  claim shares(trials[..at + 1], seen)
    == shares(trials[..at], seen) + equal_part(trials[at]) * sightings.failures_in(seen, at)

  if seen.size > 0 { adds_up_for_test(trials, seen[..seen.size - 1], at) }
}
