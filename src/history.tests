import ./carry_over
import ./failures
import ./fixtures { Reported, history_of, minute, record_of, reported, run_of, test_named }
import ./flakes

fn History.urls_with(self, name: Str) -> List<Text> {
  seen = @sightings.get(test_named(name)) else return []
  seen.map(sighting => @trials[sighting.trial].job.url)
}

test "results are lined up by test, without those of a failed machine" {
  all = history_of([
    record_of(run_of(1, "a"), [
      reported("linux", 1, "x- y-", :machine_lost),
      reported("linux", 2, "x+"),
    ]),
    record_of(run_of(2, "b"), [reported("linux", 1, "x+ y+"), reported("lint", 1, "", :canceled)]),
  ])
  expect all.urls_with("x") == ["1/linux/2", "2/linux/1"]
  expect all.urls_with("y") == ["2/linux/1"]
  expect all.set_aside.map(each => (each.job.url, each.reason)) == [("1/linux/1", :machine_lost)]
}

test "a job that has only a carried-over report has no results" {
  var record = record_of(run_of(1, "a"), [reported("linux", 1, "x-"), reported("linux", 2, "")])
  record.files.push(carry_over.ReportFile { ..record.files[0], job: 1 })
  all = history_of([record])
  expect all.urls_with("x") == ["1/linux/1"]
  expect all.gaps() == [Gap { subject: "linux", url: "1/linux/2", problem: :no_report }]
}

test "a job whose only report came from a job that was set aside is listed as missing it" {
  jobs = [reported("linux", 1, "x+", :canceled), reported("linux", 2, "")]
  var record = record_of(run_of(1, "a"), jobs)
  record.files.push(carry_over.ReportFile { ..record.files[0], job: 1 })
  expect history_of([record]).gaps()
    == [Gap { subject: "linux", url: "1/linux/2", problem: :lost_copy, job: 1 }]
}

test "a job in which most tests failed has no results, and doesn't spoil another's" {
  jobs = [reported("linux", 1, "x+ a- b- c- d- e- f- g- h- i- j-"), reported("windows", 1, "x+ a-")]
  all = history_of([record_of(run_of(1, "a"), jobs)])
  expect all.urls_with("x") == ["1/windows/1"] and all.urls_with("a") == ["1/windows/1"]
  expect all.urls_with("b") == []
}

test "a gap is listed once, and not for a job that never has reports" {
  expired = Gap { subject: "junit", url: "1/linux/1", problem: :expired, job: 0 }
  record = record_of(run_of(1, "a"), [
    reported("linux", 1, ""),
    reported("lint", 1, ""),
    reported("linux", 2, "x+"),
  ])
  expect history_of([RunRecord { ..record, gaps: [expired] }]).gaps() == [expired]
}

test "one job's gap doesn't hide another's, where the server gives them one page" {
  var record = record_of(run_of(1, "a"), [
    reported("test (1/3)", 1, ""),
    reported("test (2/3)", 1, ""),
    reported("test (3/3)", 1, "x+"),
  ])
  for edit job in record.jobs { job.url = "run/1/attempts/1" }
  record.gaps.push(Gap { subject: "junit-1", url: "run/1/attempts/1", problem: :expired, job: 0 })
  expect history_of([record]).gaps().map(gap => gap.subject) == ["junit-1", "test (2/3)"]
}

// Returns why a later job is set aside, if it is. Job `first` failed tests a to j, and passed k.
fn reason_after(first: builds.Ending, name: Str, cases: Str, ending: builds.Ending) -> Distrust? {
  jobs = [
    reported("first", 1, "a- b- c- d- e- f- g- h- i- j- k+", first),
    reported(name, 2, "{cases} m+ n+ o+ p+ q+ r+ s+ t+ u+ v+ w+", ending),
  ]
  past = history_of([record_of(run_of(1, "a"), jobs)])
  past.set_aside.first_where(each => each.job.attempt == 2)?.reason
}

test reason_after {
  :failed, "merge", "a- b- c- d- e- f- g- h- i- j-", :succeeded       => :repeats_failures
  :timed_out, "merge", "a- a+ b- c- d- e- f- g- h- i- j- x-", :failed => :repeats_failures
  :failed, "merge", "a- b- c- d- e- f- g- h- i- j- x- y-", :failed    => :most_tests_failed
  :failed, "merge", "a- b- c- d- e- f- g- h- i- j-", :canceled        => :canceled
  :failed, "merge", "a~ b- c- d- e- f- g- h- i- j-", :failed          => none
  :failed, "merge", "b- c- d- e- f- g- h- i- j- k-", :failed          => none
  :failed, "first", "a- b- c- d- e- f- g- h- i- j-", :failed          => none
  :canceled, "merge", "a- b- c- d- e- f- g- h- i- j-", :failed        => none
  :machine_lost, "merge", "a- b- c- d- e- f- g- h- i- j-", :failed    => none
}

// For each attempt, whether each of three shards has a bad machine, or none if it isn't rerun.
type Machines = List<[Bool?; 3]> where 1 <= it.size <= 4

test "healthy tests aren't blamed for bad machines, though later jobs merge the reports" (
  drawn: Machines,
) {
  var jobs = List<Reported>(), tainted = List<Text>(), latest: List<Text> = ["", "", ""]
  for index, shards in drawn {
    attempt = index + 1
    for shard, machine in shards {
      is_bad = machine else continue
      mark = if is_bad { "-" } else { "+" }
      latest[shard] = List.filled_by(10, at => "s{shard}t{at}{mark}").join(" ")
      jobs.push(reported("test ({shard + 1}/3)", attempt, latest[shard]))
      if is_bad { tainted.push("1/test ({shard + 1}/3)/{attempt}") }
    }

    merged = latest.join(" ")
    for name in ["merge", "publish"] {
      jobs.push(reported(name, attempt, merged, :succeeded))
      if merged.has('-') { tainted.push("1/{name}/{attempt}") }
    }
  }

  var record = record_of(run_of(1, "a"), jobs)
  for edit job in record.jobs {
    if not job.name.starts_with("test") {
      job.started = minute(100 * job.attempt + 5)
      job.finished = job.started + 1m
    }
  }

  past = history_of([record])
  expect flakes.rank(past).is_empty() and failures.find(past).is_empty()
  expect past.set_aside.map(each => each.job.url) == tainted
}

// A job of a matrix whose values may not be in its name. Its test always has the same result.
data Version { has_other_name: Bool, has_other_runner: Bool, is_broken: Bool }
type PartialAttempts = List<[Bool; 3]> where it.size <= 3

test "a test whose result depends only on the version isn't flaky, whichever jobs are rerun" (
  versions: [Version; 3],
  before: PartialAttempts,
  after: PartialAttempts,
) {
  looks =
    versions[..].map(each => ("test{Int(each.has_other_name)}", "os{Int(each.has_other_runner)}"))
  var jobs = List<Reported>(), runners = List<Text>(), told_apart = List<Size>()
  for index, has_run in before[..] + [[true; 3]] + after {
    for at, version in versions {
      if not has_run[at] { continue }
      if looks.count(look => look == looks[at]) == 1 { told_apart.push(jobs.size) }
      jobs.push(reported(looks[at].0, index + 1, if version.is_broken { "x-" } else { "x+" }))
      runners.push(looks[at].1)
    }
  }

  var record = record_of(run_of(1, "a"), jobs)
  for at, edit job in record.jobs { job.runner = runners[at] }
  past = history_of([record])
  expect flakes.rank(past).is_empty()
  expect past.trials.map(trial => trial.position) == told_apart
}
