import ./fixtures { history_of, played, record_of, revisions_of, run_of }

fn verdicts(past: History) -> Text {
  find(past)
    .map(each => "{each.verdict.name} {each.trials.map(at => past.trials[at].job.url).join(" ")}")
    .join(", ")
}

fn verdicts_after(story: Str) -> Text { verdicts(revisions_of(story)) }

test verdicts_after {
  "x+; x-, x-"     => "broken 2/test/2 2/test/1"
  "x+; x-; x-"     => "broken 3/test/1 2/test/1"
  "x+; x-"         => "failed_once 2/test/1"
  "x-; x-; x+"     => ""
  "x+; x-, x+"     => ""
  "x+, x-"         => ""
  "x-, x+; x-"     => "failed_once 2/test/1"
  "x-; x-; x?; y+" => "broken 2/test/1 1/test/1"
  "x- x+"          => "unclear 1/test/1"
  "x- x+, x+"      => "unclear 1/test/1"
  "x- x+; x+ x+"   => ""
}

test "a pass on another branch or platform doesn't clear a broken test" {
  past = history_of([
    record_of(run_of(2, "b", branch: "topic"), [played("windows", 1, "x+")]),
    record_of(run_of(1, "a"), [
      played("windows", 1, "x-"),
      played("windows", 2, "x-"),
      played("linux", 3, "x+"),
    ]),
  ])
  expect verdicts(past) == "broken 1/windows/2 1/windows/1"
}

test "a pass of the same commit on another branch makes a test flaky, and not broken" {
  past = history_of([
    record_of(run_of(1, "a", branch: "topic"), [played("test", 1, "x+")]),
    record_of(run_of(2, "a"), [played("test", 1, "x-"), played("test", 2, "x-")]),
  ])
  expect verdicts(past) == "" and flakes.rank(past).map(flaky => flaky.flakes.size) == [2]
}

test "a late rerun of an old run doesn't clear a test that broke after it" {
  past = history_of([
    record_of(run_of(2, "b"), [played("test", 1, "x-"), played("test", 2, "x-")]),
    record_of(run_of(1, "a"), [played("test", 9, "x+")]),
  ])
  expect verdicts(past) == "broken 2/test/2 2/test/1"
}
