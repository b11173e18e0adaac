// A slow, plain statement of where a report with a timestamp counts. It shares no code with the
// program.
import ./fake_github { FakeArtifact, FakeJob }
import ./fixtures { junit_of, zip_of }

// Each attempt of a run's one job may upload any of three files. There can be more runs than are
// read at once, and an upload can come after a later attempt's.
pub type Uploads = List<Attempts> where it.size <= 10
pub data Attempts { first: Upload, rerun: Upload? }
pub data Upload { has_file: [Bool; 3], is_late: Bool, is_canceled: Bool }

// File 0 says that t0 passed on a retry, so it's a flake wherever the file counts.
pub const tests: List<Text> = ["t0", "t1", "t2"]

data Row { run: Int, attempt: Int, upload: Upload, url: Text }

fn Row.minute(self) -> Int {
  if @upload.is_late { 75 } else { 9 }
}

pub type Model { rows: List<Row> }

pub fn of(drawn: Uploads) -> Model {
  var rows = List<Row>()
  for index, attempts in drawn {
    for at, upload in [attempts.first, attempts.rerun] {
      if upload is some(made) {
        rows.push(Row { run: index + 1, attempt: at + 1, upload: made, url: "job/{rows.size}" })
      }
    }
  }

  Model { rows }
}

pub fn Model.jobs(self) -> List<FakeJob> {
  @rows.map(row => FakeJob {
    run: row.run,
    name: "test",
    attempt: row.attempt,
    ending: if row.upload.is_canceled { "cancelled" } else { "success" },
  })
}

pub fn Model.artifacts(self) -> List<FakeArtifact> {
  reports = tests.map(test => junit_of("{test}~", stamp: "monday"))
  @rows.map(row => {
    files = [0, 1, 2].filter(file => row.upload.has_file[file])
    FakeArtifact {
      run: row.run,
      name: "junit-attempt-{row.attempt}",
      attempt: row.attempt,
      minute: row.minute(),
      archive: zip_of(files.map(file => ("junit.xml", reports[file][..]))),
    }
  })
}

fn Model.first_run_with(self, file: Int) -> Int? {
  uploads = @rows.filter(row => row.upload.has_file[file])
  uploads.min_by(row => (60 * row.attempt + row.minute(), row.run))?.run
}

// Returns the page of the one job that a file counts for, if there is one.
pub fn Model.counted_in(self, file: Int) -> Text? {
  run = try @first_run_with(file)
  row = try @rows.first_where(each => each.run == run and each.upload.has_file[file])
  if row.upload.is_canceled { none } else { row.url }
}

// Returns the pages of the jobs that are listed for having another run's file.
pub fn Model.listed(self) -> List<Text> {
  listed = @rows.filter(row => {
    not row.upload.is_canceled
      and [0, 1, 2].any(file => row.upload.has_file[file] and @first_run_with(file) != row.run)
  })

  listed.map(row => row.url).sorted()
}
