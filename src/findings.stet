// All that the program has to say about a history, with positions replaced by what they stand for.
import ./absences { Absence }
import ./builds { Platform }
import ./failures { Verdict }
import ./flakes { FlakyTest }
import ./history { History, Trial }
import ./records { Gap }
import ./results { Distrust }

pub data Place { branch: Text, commit: Text, platform: Platform }
pub data Example { place: Place, failed_url: Text, passed_url: Text }

// There's an example for each flake, and the newest comes first, as it does in `urls`.
pub data Flaky { test: Text, rerun_ms: Int, result_count: Size, examples: List<Example> }
pub data Failing { test: Text, verdict: Verdict, place: Place, urls: List<Text> }
pub data Absent { test: Text, absence: Absence, place: Place, url: Text }
pub data SetAside { job: Text, reason: Distrust, url: Text }

pub data Findings {
  run_count: Size,
  jobs_with_reports: Size,
  flaky: List<Flaky>,
  failing: List<Failing>,
  absent: List<Absent>,
  set_aside: List<SetAside>,
  gaps: List<Gap>,
}

pub fn of(past: History) -> Findings {
  Findings {
    run_count: past.run_count,
    jobs_with_reports: past.trials.count(trial => trial.has_report),
    flaky: flakes.rank(past).map(each => describe_flaky(past.trials, each)),
    failing: failures.find(past).map(each => Failing {
      test: each.test.label(),
      verdict: each.verdict,
      place: place_of(past.trials[each.trials[0]]),
      urls: each.trials.map(at => past.trials[at].job.url),
    }),
    absent: absences.find(past).map(each => Absent {
      test: each.test.label(),
      absence: each.absence,
      place: place_of(past.trials[each.trial]),
      url: past.trials[each.trial].job.url,
    }),
    set_aside: past.set_aside.map(each => SetAside {
      job: each.job.name,
      reason: each.reason,
      url: each.job.url,
    }),
    gaps: past.gaps(),
  }
}

// Another try might find more if this is false. An expired or damaged report is gone for good.
pub fn Findings.is_complete(self) -> Bool { not @gaps.any(gap => gap.problem == :unavailable) }

fn describe_flaky(trials: [Trial], flaky: FlakyTest) -> Flaky {
  newest_first = flaky.flakes.sorted_by(flake => trials[flake.failed.trial].order()).reversed()
  examples = newest_first.map(flake => Example {
    place: place_of(trials[flake.failed.trial]),
    failed_url: trials[flake.failed.trial].job.url,
    passed_url: trials[flake.passed.trial].job.url,
  })

  Flaky {
    test: flaky.test.label(),
    rerun_ms: flaky.rerun_ms,
    result_count: flaky.result_count,
    examples,
  }
}

fn place_of(trial: Trial) -> Place {
  Place { branch: trial.run.branch, commit: trial.run.commit, platform: trial.platform }
}
