import ./findings
import ./fixtures { history_of, record_of, reported, revisions_of, run_of }
import ./summary

fn verdicts(past: History) -> Text {
  find(past)
    .map(each => "{each.verdict.name} {each.trials.map(at => past.trials[at].job.url).join(" ")}")
    .join(", ")
}

fn verdicts_after(story: Str) -> Text { verdicts(revisions_of(story)) }

test verdicts_after {
  "x+; x-, x-"     => "broken 2/test/2 2/test/1"
  "x+; x-; x-"     => "broken 3/test/1 2/test/1"
  "x+; x-"         => "failed_once 2/test/1"
  "x-; x-; x+"     => ""
  "x+; x-, x+"     => ""
  "x+, x-"         => ""
  "x-, x+; x-"     => "failed_once 2/test/1"
  "x-; x-; x?; y+" => "broken 2/test/1 1/test/1"
  "x- x+"          => "unclear 1/test/1"
  "x- x+, x+"      => "unclear 1/test/1"
  "x- x+; x+ x+"   => "unclear 1/test/1"
  "x- x+; x-"      => "failed_once 2/test/1, unclear 1/test/1"
  "x-, x- x+; x+"  => "unclear 1/test/2"
}

test "a pass on another branch or platform doesn't clear a broken test" {
  past = history_of([
    record_of(run_of(2, "b", branch: "topic"), [reported("windows", 1, "x+")]),
    record_of(run_of(1, "a"), [
      reported("windows", 1, "x-"),
      reported("windows", 2, "x-"),
      reported("linux", 3, "x+"),
    ]),
  ])
  expect verdicts(past) == "broken 1/windows/2 1/windows/1"
}

test "a pass of the same commit on another branch makes a test flaky, and not broken" {
  past = history_of([
    record_of(run_of(1, "a", branch: "topic"), [reported("test", 1, "x+")]),
    record_of(run_of(2, "a"), [reported("test", 1, "x-"), reported("test", 2, "x-")]),
  ])
  expect verdicts(past) == "" and flakes.rank(past).map(flaky => flaky.flakes.size) == [2]
}

test "a late rerun of an old run doesn't clear a test that broke after it" {
  past = history_of([
    record_of(run_of(2, "b"), [reported("test", 1, "x-"), reported("test", 2, "x-")]),
    record_of(run_of(1, "a"), [reported("test", 9, "x+")]),
  ])
  expect verdicts(past) == "broken 2/test/2 2/test/1"
}

// What one job's report says of test x.
table Mark       | cases: Text | passes: Int | has_failed: Bool | is_marked: Bool {
  passed         | "x+"        | 1           | false            | false
  passed_twice   | "x+ x+"     | 2           | false            | false
  failed         | "x-"        | 0           | true             | false
  unmarked_retry | "x- x+"     | 1           | true             | false
  marked_retry   | "x~"        | 1           | false            | true
}

data DrawnRun { is_new_commit: Bool, is_on_topic: Bool, linux: Mark, windows: Mark? }
type DrawnRuns = List<DrawnRun> where 1 <= it.size <= 8
data Row { commit: Int, line: Text, system: Text, mark: Mark, url: Text }

// A slow, plain statement of which jobs are flakes and which are unclear. The newest row is first.
fn Row.is_flake(self, rows: [Row]) -> Bool {
  @mark.is_marked
    or (@mark.has_failed and rows.any(other => {
      @is_beside(other) and not other.mark.has_failed and other.mark.passes > @mark.passes
    }))
}

fn Row.is_unclear(self, rows: [Row]) -> Bool {
  is_newest = rows.first_where(other => other.line == @line)?.commit == @commit
  has_pass_beside = rows.any(other => @is_beside(other) and other.mark.passes > 0)
  @mark.has_failed and not @is_flake(rows) and (@mark.passes > 0 or (is_newest and has_pass_beside))
}

fn Row.is_beside(self, other: Row) -> Bool { other.commit == @commit and other.system == @system }

test "each branch and platform has one unclear entry, which the output never denies" (
  drawn: DrawnRuns,
) {
  var past = History(), rows = List<Row>(), commit = 0
  for id, run in drawn {
    if run.is_new_commit { commit += 1 }
    branch = if run.is_on_topic { "topic" } else { "main" }
    var jobs = List<fixtures.Reported>()
    for (system, drawn_mark) in [("linux", some(run.linux)), ("windows", run.windows)] {
      mark = drawn_mark else continue
      jobs.push(reported(system, 1, mark.cases))
      rows.insert(0, Row {
        commit,
        line: "{branch} {system}",
        system,
        mark,
        url: "{id}/{system}/1",
      })
    }

    past.add(record_of(run_of(id, "commit{commit}", branch), jobs))
  }

  unclear = rows.filter(row => row.is_unclear(rows))
  found = findings.of(past)
  expect found.failing.filter(each => each.verdict == :unclear).map(each => each.urls).sorted()
    == unclear.group_by(row => row.line).map((_, line) => line.map(row => row.url)).sorted()
  expect summary.text(found, 20).contains("No test both passed and failed")
    == (unclear.is_empty() and not rows.any(row => row.is_flake(rows)))
}
