import ./builds
import ./fixtures { Reported, history_of, record_of, reported, run_of }

fn ranking(past: History) -> Text {
  rank(past).map(flaky => "{flaky.test.name} {flaky.rerun_ms / 60_000}m").join(", ")
}

fn ranking_of_run(jobs: [Reported]) -> Text {
  ranking(history_of([record_of(run_of(1, "a"), jobs)]))
}

// Two attempts of one job, which take 6 minutes each.
fn ranking_of_attempts(first: Str, second: Str) -> Text {
  ranking_of_run([reported("test", 1, first, minutes: 6), reported("test", 2, second, minutes: 6)])
}

test ranking_of_attempts {
  "x-", "x+"       => "x 6m"
  "x+", "x-"       => "x 0m"
  "x-", "x-"       => ""
  "x-", "x?"       => ""
  "x-", "y+"       => ""
  "x-", ""         => ""
  "y- x-", "x+ y+" => "x 3m, y 3m"
  "x- y-", "x+ y-" => "x 3m"
  "x~ y-", "x+ y+" => "y 6m, x 0m"
  "x- x- x-", "x+" => "x 6m"
  "x- x+", "x- x+" => ""
  "x- x+", "x+"    => ""
  "x- x+", "x+ x+" => "x 6m"
}

test "a pass on another platform or revision isn't evidence" {
  expect ranking_of_run([reported("test (3.11)", 1, "x-"), reported("test (3.12)", 1, "x+")]) == ""

  failure = record_of(run_of(1, "a"), [reported("test", 1, "x-")])
  pass = [reported("test", 1, "x+")]
  expect ranking(history_of([failure, record_of(run_of(2, "b"), pass)])) == ""
  expect ranking(history_of([failure, record_of(run_of(2, "a"), pass)])) == "x 0m"
}

test "a test that moves to another shard is on the same platform" {
  expect ranking_of_run([reported("test (1/2)", 1, "x-"), reported("test (2/2)", 2, "x+")])
    == "x 0m"
}

test "a failed machine neither blames nor clears a test" {
  expect ranking_of_run([reported("test", 1, "x-", :machine_lost), reported("test", 2, "x+")]) == ""
  expect ranking_of_run([reported("test", 1, "x-"), reported("test", 2, "x+", :machine_lost)]) == ""
}

test "one slow rerun outranks many quick ones" {
  jobs = [
    reported("quick", 1, "often-", minutes: 1),
    reported("quick", 2, "often-", minutes: 1),
    reported("quick", 3, "often+", minutes: 1),
    reported("slow", 1, "rare-", minutes: 40),
    reported("slow", 2, "rare+", minutes: 40),
  ]
  expect ranking_of_run(jobs) == "rare 40m, often 2m"
}

table Mark | text: Str {
  passed   | "+"
  failed   | "-"
  skipped  | "?"
  missing  | ""
}

data Sample { is_second_run: Bool, is_windows: Bool, is_lost: Bool, marks: [Mark; 2] }
type Samples = List<Sample> where it.size <= 12

test "the flaky tests are just those that the spec describes" (
  samples: Samples,
  is_same_commit: Bool,
) {
  var jobs: [List<Reported>; 2] = [[], []]
  for index, sample in samples {
    var cases = "other+"
    for test, mark in sample.marks {
      if mark != :missing { cases += " t{test}{mark.text}" }
    }

    name = if sample.is_windows { "windows" } else { "linux" }
    ending: builds.Ending? = if sample.is_lost { :machine_lost } else { none }
    jobs[if sample.is_second_run { 1 } else { 0 }].push(reported(name, index + 1, cases, ending))
  }

  ranked = rank(history_of([
    record_of(run_of(1, "a"), jobs[0]),
    record_of(run_of(2, if is_same_commit { "a" } else { "b" }), jobs[1]),
  ]))
  sound = samples.filter(sample => not sample.is_lost)
  for test in 0..2 {
    is_flaky = sound.any(a => sound.any(b => {
      a.marks[test] == :failed
        and b.marks[test] == :passed
        and a.is_windows == b.is_windows
        and (is_same_commit or a.is_second_run == b.is_second_run)
    }))

    expect ranked.any(flaky => flaky.test.name == "t{test}") == is_flaky
  }

  // Every job takes 5 minutes, and all but the first are in later attempts.
  expect ranked.sum(flaky => flaky.rerun_ms) <= max(samples.size - 1, 0) * 5 * 60_000
}

type Shard = Int where 1 <= it <= 3

// A test that's always in the same shard, and always has the same result.
data SteadyTest { has_other_name: Bool, shard: Shard, mark: Mark }
type SteadyTests = List<SteadyTest> where it.size <= 6
type Reruns = List<Shard> where it.size <= 4

fn shard_played(tests: [SteadyTest], shard: Shard, attempt: Int) -> Reported {
  own = tests.filter(test => test.shard == shard and test.mark != :missing)
  cases = own.map(test => "t{Int(test.has_other_name)}{test.mark.text}")
  reported("test ({shard}/3)", attempt, cases.join(" "))
}

test "tests whose results never change aren't flaky, whatever their names and shards" (
  tests: SteadyTests,
  reruns: Reruns,
) {
  first = List.filled_by(3, at => shard_played(tests, at + 1, 1))
  later = List.filled_by(reruns.size, at => shard_played(tests, reruns[at], at + 2))

  // Run 3 has lost the reports of its first attempt.
  past = history_of([
    record_of(run_of(1, "a"), first + later),
    record_of(run_of(2, "a"), first),
    record_of(run_of(3, "b"), later),
  ])
  expect ranking(past) == ""
}
