import ./builds
import ./carry_over { ReportFile }
import ./fixtures { history_of, record_of, reported, revisions_of, run_of }
import ./records { RunRecord }

fn absences_in(past: History) -> Text {
  find(past)
    .map(each => "{each.test.name} {each.absence.name} {past.trials[each.trial].job.url}")
    .join(", ")
}

fn absences_after(story: Str) -> Text { absences_in(revisions_of(story)) }

test absences_after {
  "x? y+; x? y+"     => "x never_ran 2/test/1"
  "x?; x+"           => ""
  "x+; x?"           => "x stopped 2/test/1"
  "x- y+; y+"        => "x stopped 2/test/1"
  "y+; x+ y+"        => ""
  "x+ y+; x+ y-, y+" => ""
  "x+; "             => ""
}

test "a test isn't missed on a platform or a branch that never had it" {
  past = history_of([
    record_of(run_of(1, "a", branch: "topic"), [reported("linux", 1, "new+ x+")]),
    record_of(run_of(2, "b"), [reported("linux", 1, "x+"), reported("windows", 1, "x?")]),
  ])
  expect absences_in(past) == ""
}

fn absences_after_shards(later: RunRecord) -> Text {
  first =
    record_of(run_of(1, "a"), [reported("test (1/2)", 1, "x+"), reported("test (2/2)", 1, "y+")])
  absences_in(history_of([first, later]))
}

test "a stopped test is shown with a job of the whole run that lacks no results" {
  later = record_of(run_of(2, "b"), [
    reported("test (1/2)", 1, "", :canceled),
    reported("test (2/2)", 1, "z+"),
    reported("test (1/2)", 2, "x+"),
    reported("test (2/2)", 3, ""),
    reported("docs", 4, "z+"),
  ])
  expect absences_after_shards(later) == "y stopped 2/test (1/2)/2"
}

test "a report that was carried over doesn't make a run whole" {
  var later = record_of(run_of(2, "b"), [
    reported("test (1/2)", 1, "x+"),
    reported("test (2/2)", 1, "z+", :timed_out),
    reported("test (2/2)", 2, ""),
  ])
  later.files.push(ReportFile { ..later.files[1], job: 2 })
  expect absences_after_shards(later) == ""
}

test "a rerun of one of two jobs with the same name doesn't make a run whole" {
  jobs = [reported("test", 1, "x-"), reported("test", 1, "y+"), reported("test", 2, "x+")]
  expect absences_after_shards(record_of(run_of(2, "b"), jobs)) == ""
}

test "a shard that never started holds back only the platforms that it may be for" {
  later = record_of(run_of(2, "b"), [reported("test (1/2)", 1, "x+")])
  runner: Text? = each("ubuntu", "windows", none)
  unstarted = builds.Slot { name: "test (2/2)", runner, attempt: 1 }
  expect absences_after_shards(RunRecord { ..later, unstarted: [unstarted] })
    == if runner == "windows" { "y stopped 2/test (1/2)/1" } else { "" }
}

test "shards that were listed alike, with no runner, can still be made up by a rerun" {
  later =
    record_of(run_of(2, "b"), [reported("test (1/2)", 1, "x+"), reported("test (2/2)", 2, "z+")])
  unstarted = List.filled(2, builds.Slot { name: "test (2/2)", runner: none, attempt: 1 })
  expect absences_after_shards(RunRecord { ..later, unstarted }) == "y stopped 2/test (2/2)/2"
}

test "a test that ran in a run that isn't whole did run" {
  past = history_of([record_of(run_of(1, "a"), [reported("test", 1, "x+ y?", :timed_out)])])
  expect absences_in(past) == "y never_ran 1/test/1"
}
