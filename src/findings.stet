// All that the program has to say about a history, with positions replaced by what they stand for.
import ./absences { Absence }
import ./builds { Platform }
import ./failures { FailingTest, Verdict }
import ./flakes { Flake, FlakyTest }
import ./history { History, Trial }
import ./records { Gap, Route }
import ./results { Distrust }
import ./rules { Rule }
import ./selection { Pattern, chooses }

pub data Place { branch: Text, commit: Text, platform: Platform }
pub data Example { place: Place, failed_url: Text, passed_url: Text }

// There's an example for each flake, and the newest comes first, as it does in `urls`.
pub data Flaky { test: Text, rerun_ms: Int, result_count: Size, examples: List<Example> }
pub data Failing { test: Text, verdict: Verdict, place: Place, urls: List<Text> }
pub data Absent { test: Text, absence: Absence, place: Place, url: Text }
pub data SetAside { job: Text, reason: Distrust, url: Text }

pub data Findings {
  run_count: Size,
  cut_from: Int?,  // how many runs the branch has, if the server wouldn't list enough
  jobs_with_reports: Size,
  unused_rules: List<Text>,
  unused_patterns: List<Text>,
  has_patterns: Bool,  // The lists of tests have only those that --test chose.
  flaky: List<Flaky>,
  failing: List<Failing>,
  absent: List<Absent>,
  set_aside: List<SetAside>,
  gaps: List<Gap>,
  routes: List<(Route, Int)>,  // with how many artifacts took each
}

// Every test is judged before any is left out, since the others share in a job's rerun time, and in
// whether it's set aside.
pub fn of(
  past: History,
  cut_from: Int? = none,
  rules: [Rule] = [],
  patterns: [Pattern] = [],
) -> Findings {
  spec chosen_flaky = flakes.rank(past).filter(each => chooses(patterns, each.test.label()))
  spec chosen_failing = failures.find(past).filter(each => chooses(patterns, each.test.label()))
  spec chosen_absent = absences.find(past).filter(each => chooses(patterns, each.test.label()))

  // Each list says just what the proved one does of the chosen tests, in the same order.
  claim result.flaky.size == chosen_flaky.size
  claim every at, flaky in chosen_flaky {
    result.flaky[at].test == flaky.test.label()
      and shows_flaky(past.trials, result.flaky[at], flaky)
  }

  claim result.failing.size == chosen_failing.size
  claim every at, failing in chosen_failing {
    shown = result.failing[at]
    shown.test == failing.test.label() and shows_failing(past.trials, shown, failing)
  }

  claim result.absent.size == chosen_absent.size
  claim every at, absent in chosen_absent {
    shown = result.absent[at]
    shown.test == absent.test.label()
      and shown.absence == absent.absence
      and is_place_of(past.trials, absent.trial, shown.place)
      and is_url_of(past.trials, absent.trial, shown.url)
  }

  // Nobody is shown a test that they didn't ask for, or told that a flaky one of theirs isn't.
  claim every shown in result.flaky { chooses(patterns, shown.test) }
  claim every shown in result.failing { chooses(patterns, shown.test) }
  claim every shown in result.absent { chooses(patterns, shown.test) }
  claim every flaky in flakes.rank(past) {
    if chooses(patterns, flaky.test.label()) { not result.flaky.is_empty() }
  }

  // A pattern is called unused just if it fits no test that a counted report has.
  claim every pattern in patterns {
    if not fits_any_test(past, pattern) { result.unused_patterns.has(pattern.text) }
  }

  claim every text in result.unused_patterns {
    any pattern in patterns { pattern.text == text and not fits_any_test(past, pattern) }
  }

  claim result.set_aside.size == past.set_aside.size
  claim every at, each in past.set_aside {
    result.set_aside[at] == SetAside { job: each.job.name, reason: each.reason, url: each.job.url }
  }

  claim result.gaps == past.gaps() and result.run_count == past.run_count
  claim result.cut_from == cut_from

  flaky = flakes.rank(past).filter(each => chooses(patterns, each.test.label()))
  failing = failures.find(past).filter(each => chooses(patterns, each.test.label()))
  absent = absences.find(past).filter(each => chooses(patterns, each.test.label()))
  Findings {
    run_count: past.run_count,
    cut_from,
    jobs_with_reports: past.trials.count(trial => trial.has_report),
    unused_rules: rules.map(rule => rule.text).filter(text => not past.used_rules.has(text)),
    unused_patterns: patterns.filter(each => not fits_any_test(past, each)).map(each => each.text),
    has_patterns: not patterns.is_empty(),
    flaky: flaky.map(each => describe_flaky(past.trials, each)),
    failing: failing.map(each => describe_failing(past.trials, each)),
    absent: absent.map(each => Absent {
      test: each.test.label(),
      absence: each.absence,
      place: place_of(past.trials[each.trial]),
      url: past.trials[each.trial].job.url,
    }),
    set_aside: past.set_aside.map(each => SetAside {
      job: each.job.name,
      reason: each.reason,
      url: each.job.url,
    }),
    gaps: past.gaps(),
    routes: past.routes.map((route, count) => (route, count)),
  }
}

fn fits_any_test(past: History, pattern: Pattern) -> Bool {
  claim result == any cases in past.cases {
    any case in cases { pattern.fits(case.test.label()) }
  }

  past.sightings.any((test, _) => pattern.fits(test.label()))
}

spec fn shows_flaky(trials: [Trial], shown: Flaky, flaky: FlakyTest) -> Bool {
  shown.rerun_ms == flaky.rerun_ms
    and shown.result_count == flaky.result_count
    and shown.examples.size == flaky.flakes.size
    and (every example in shown.examples {
      any flake in flaky.flakes { shows_flake(trials, example, flake) }
    })
    and every flake in flaky.flakes {
      any example in shown.examples { shows_flake(trials, example, flake) }
    }
}

spec fn shows_flake(trials: [Trial], example: Example, flake: Flake) -> Bool {
  is_place_of(trials, flake.failed.trial, example.place)
    and is_url_of(trials, flake.failed.trial, example.failed_url)
    and is_url_of(trials, flake.passed.trial, example.passed_url)
}

spec fn shows_failing(trials: [Trial], shown: Failing, failing: FailingTest) -> Bool {
  shown.verdict == failing.verdict
    and is_place_of(trials, failing.trials[0], shown.place)
    and shown.urls.size == failing.trials.size
    and every at, url in shown.urls { is_url_of(trials, failing.trials[at], url) }
}

spec fn is_place_of(trials: [Trial], at: Size, place: Place) -> Bool {
  trials.get(at) is some(trial)
    and place.branch == trial.run.branch
    and place.commit == trial.run.commit
    and place.platform == trial.platform
}

spec fn is_url_of(trials: [Trial], at: Size, url: Text) -> Bool {
  at < trials.size and url == trials[at].job.url
}

// Another try might find more if this is false. An expired or damaged report is gone for good.
pub fn Findings.is_complete(self) -> Bool {
  claim result == every gap in @gaps { gap.problem != :unavailable }

  not @gaps.any(gap => gap.problem == :unavailable)
}

fn describe_flaky(trials: [Trial], flaky: FlakyTest) -> Flaky {
  claim result.test == flaky.test.label() and shows_flaky(trials, result, flaky)

  newest_first = flaky.flakes.sorted_by(flake => trials[flake.failed.trial].order()).reversed()
  examples = newest_first.map(flake => Example {
    place: place_of(trials[flake.failed.trial]),
    failed_url: trials[flake.failed.trial].job.url,
    passed_url: trials[flake.passed.trial].job.url,
  })

  Flaky {
    test: flaky.test.label(),
    rerun_ms: flaky.rerun_ms,
    result_count: flaky.result_count,
    examples,
  }
}

fn describe_failing(trials: [Trial], failing: FailingTest) -> Failing {
  claim result.test == failing.test.label() and shows_failing(trials, result, failing)

  Failing {
    test: failing.test.label(),
    verdict: failing.verdict,
    place: place_of(trials[failing.trials[0]]),
    urls: failing.trials.map(at => trials[at].job.url),
  }
}

fn place_of(trial: Trial) -> Place {
  Place { branch: trial.run.branch, commit: trial.run.commit, platform: trial.platform }
}
