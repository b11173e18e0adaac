import ./fixtures { history_of, played, record_of, revisions_of, run_of }

fn absences_in(past: History) -> Text {
  find(past)
    .map(each => "{each.test.name} {each.absence.name} {past.trials[each.trial].job.url}")
    .join(", ")
}

fn absences_after(story: Str) -> Text { absences_in(revisions_of(story)) }

test absences_after {
  "x? y+; x? y+"     => "x never_ran 2/test/1"
  "x?; x+"           => ""
  "x+; x?"           => "x stopped 2/test/1"
  "x- y+; y+"        => "x stopped 2/test/1"
  "y+; x+ y+"        => ""
  "x+ y+; x+ y-, y+" => ""
  "x+; "             => ""
}

test "a test isn't missed on a platform or a branch that never had it" {
  past = history_of([
    record_of(run_of(1, "a", branch: "topic"), [played("linux", 1, "new+ x+")]),
    record_of(run_of(2, "b"), [played("linux", 1, "x+"), played("windows", 1, "x?")]),
  ])
  expect absences_in(past) == ""
}
