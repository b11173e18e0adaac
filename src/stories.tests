// Turns what became of each job into what the fake GitHub lists.
import ./fake_github { FakeArtifact, FakeJob, Start, upload }
import ./fixtures { junit_of, zip_of }

// With no `conclusion`, the job fails if one of its tests does.
pub table Fate  | conclusion: Text? | start: Start {
  fine          | none              | :started
  canceled      | "cancelled"       | :started
  timed_out     | "timed_out"       | :started
  machine_lost  | "lost"            | :started
  most_failed   | "failure"         | :started
  left_in_queue | "cancelled"       | :no_time
  had_no_runner | "cancelled"       | :no_labels
  skipped       | "skipped"         | :started
  no_report     | none              | :started
  expired       | none              | :started
  cut_off       | none              | :started
  damaged       | none              | :started
  one_expired   | none              | :started  // It has two reports.
  one_unmatched | none              | :started  // So has this.
}

// One attempt of the job "test (`matrix`)". `cases_of` reads its cases, and with none there's no
// report.
pub data Play { run: Int, matrix: Text, cases: Text, fate: Fate, attempt: Int }

pub fn play(run: Int, matrix: Str, cases: Str, fate: Fate = :fine, attempt: Int = 1) -> Play {
  Play { run, matrix, cases, fate, attempt }
}

pub fn jobs_of(plays: [Play]) -> List<FakeJob> {
  plays.map(each => FakeJob {
    run: each.run,
    name: if each.matrix.is_empty() { "test" } else { "test ({each.matrix})" },
    attempt: each.attempt,
    ending: each.fate.conclusion else if each.cases.has('-') { "failure" } else { "success" },
    start: each.fate.start,
  })
}

pub fn artifacts_of(plays: [Play]) -> List<FakeArtifact> { plays.flat_map(each => each.uploads()) }

fn Play.uploads(self) -> List<FakeArtifact> {
  if @cases.is_empty() { return [] }
  name = "junit-{@matrix.cut('/').0}-attempt-{@attempt}"
  intact = upload(@run, name, @attempt, @cases)
  match @fate {
    :fine | :canceled | :timed_out | :machine_lost => [intact]
    :left_in_queue | :had_no_runner | :skipped | :no_report => []
    :most_failed => [upload(@run, name, @attempt, "{@cases} m- n- o- p- q- r- s- t- u- v-")]
    :expired => [FakeArtifact { ..intact, is_expired: true }]
    :damaged => [FakeArtifact { ..intact, archive: copy intact.archive[..40] }]
    :one_expired => [intact, FakeArtifact { ..intact, name: "{name}-slow", is_expired: true }]
    :one_unmatched => [intact, FakeArtifact { ..intact, name: "junit-attempt-99" }]
    :cut_off => {
      report = junit_of(@cases, stamp: name).trim_suffix("</testcase></testsuite>")
      [FakeArtifact { ..intact, archive: zip_of([("junit.xml", report)]) }]
    }
  }
}
