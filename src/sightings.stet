// Lines up the results of many trials by test.
import ./junit { Case, TestId }
import ./results { Tally }

// One test's result in the trial at this position.
pub data Sighting { trial: Size, tally: Tally }

pub type ByTest = Map<TestId, List<Sighting>>

pub fn add(edit by_test: ByTest, trial: Size, tallies: Map<TestId, Tally>) {
  claim is_added(old by_test, by_test, trial, tallies)
  claim every test: TestId {
    by_test.has(test) == ((old by_test).has(test) or tallies.has(test))
  }

  claim every at: Int {
    failed_in(by_test, at)
      == failed_in(old by_test, at) + if at == trial { results.failed_count(tallies) } else { 0 }
  }

  claim every at: Int {
    ran_in(by_test, at)
      == ran_in(old by_test, at) + if at == trial { results.ran_count(tallies) } else { 0 }
  }

  spec entries = tallies.entry_list()
  spec var done = 0
  for test, tally in tallies {
    invariant every each: TestId {
      of(by_test, each)
        == if not _rest.has(each) and tallies.get(each) is some(added) {
          of(old by_test, each) + [Sighting { trial, tally: added }]
        } else {
          of(old by_test, each)
        }
    }

    invariant every at: Int {
      failed_in(by_test, at)
        == failed_in(old by_test, at)
          + if at == trial { entries[..done].count(entry => entry.value.has_failure()) } else { 0 }
    }

    // The tests that ran are counted in the same way as those that failed.
    invariant every at: Int {
      ran_in(by_test, at)
        == ran_in(old by_test, at)
          + if at == trial { entries[..done].count(entry => entry.value.did_run()) } else { 0 }
    }

    push(edit by_test, test, Sighting { trial, tally })
    spec done += 1
  }
}

fn push(edit by_test: ByTest, test: TestId, sighting: Sighting) {
  claim every each: TestId {
    of(by_test, each)
      == if each == test { of(old by_test, each) + [sighting] } else { of(old by_test, each) }
  }

  claim every at: Int {
    failed_in(by_test, at)
      == failed_in(old by_test, at) + Int(at == sighting.trial and sighting.tally.has_failure())
  }

  claim every at: Int {
    ran_in(by_test, at)
      == ran_in(old by_test, at) + Int(at == sighting.trial and sighting.tally.did_run())
  }

  by_test.get_or_insert(test, []).push(sighting)
}

pub spec fn of(by_test: ByTest, test: TestId) -> [Sighting] { by_test.get(test) else [] }

pub spec fn is_added(
  before: ByTest,
  after: ByTest,
  trial: Size,
  tallies: Map<TestId, Tally>,
) -> Bool {
  every test: TestId {
    of(after, test)
      == if tallies.get(test) is some(tally) {
        of(before, test) + [Sighting { trial, tally }]
      } else {
        of(before, test)
      }
  }
}

// How many tests failed in a trial.
pub spec fn failed_in(by_test: ByTest, trial: Int) -> Int {
  by_test.entry_list().sum(entry => failures_in(entry.value, trial))
}

pub spec fn failures_in(seen: [Sighting], trial: Int) -> Int {
  seen.count(each => each.trial == trial and each.tally.has_failure())
}

pub spec fn ran_in(by_test: ByTest, trial: Int) -> Int {
  by_test.entry_list()
    .sum(entry => entry.value.count(each => each.trial == trial and each.tally.did_run()))
}

// True if the sightings say just what `cases` does, which has a list for each trial.
pub spec fn are_just(by_test: ByTest, cases: [List<Case>]) -> Bool {
  every test: TestId { tell_of(of(by_test, test), test, cases) }
}

spec fn tell_of(seen: [Sighting], test: TestId, cases: [List<Case>]) -> Bool {
  seen.all_distinct(each => each.trial)
    and (every each in seen {
      each.trial < cases.size and results.is_tally_of(each.tally, test, cases[each.trial])
    })
    and every at in 0..cases.size {
      results.has_case(cases[at], test) == any each in seen { each.trial == at }
    }
}

pub proof fn stay_just(
  before: ByTest,
  after: ByTest,
  earlier: [List<Case>],
  tallies: Map<TestId, Tally>,
  cases: List<Case>,
) {
  require earlier.size <= 1 << 56
  require are_just(before, earlier), results.are_tallies_of(tallies, cases)
  require is_added(before, after, earlier.size, tallies)
  claim are_just(after, earlier + [cases])
}

pub proof fn none_in_new_trial(by_test: ByTest, trial: Int) {
  require every _, seen in by_test {
    every each in seen { each.trial < trial }
  }

  claim failed_in(by_test, trial) == 0 and ran_in(by_test, trial) == 0
}
