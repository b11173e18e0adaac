// Builds the values that tests need, with times in minutes.
import crc
import sha256
import ./builds { Ending, Job, Run }
import ./carry_over { ReportFile }
import ./history { History }
import ./junit { Case, Outcome, Report, Status, TestId }
import ./records { RunRecord }

pub fn minute(count: Int) -> Moment { Moment.epoch() + 1m * count }

pub fn run_of(id: Int, commit: Str, branch: Str = "main", event: Str = "push") -> Run {
  Run { id, workflow: "ci.yml", event, branch, commit, url: "run/{id}" }
}

pub fn job_of(name: Str, attempt: Int, from: Int, to: Int, ending: Ending = :succeeded) -> Job {
  Job {
    name,
    runner: "ubuntu",
    attempt,
    started: minute(from),
    finished: minute(to),
    ending,
    has_steps: true,
    url: "{name}/{attempt}",
  }
}

pub fn test_named(label: Str) -> TestId {
  (group, some(name)) = label.cut_text("::") else return TestId { group: "", name: label }
  TestId { group, name }
}

// In "a+ b- c~ d?", a passed, b failed, c passed on a retry and d was skipped.
pub fn cases_of(words: Str) -> List<Case> {
  words.words().map(word => {
    status: Status = match word.last_bytes(1) {
      "+" => :passed
      "-" => :failed
      "~" => :passed_on_retry
      else => :skipped
    }

    Frozen.of(Outcome { test: test_named(word.first_bytes(word.size - 1)), status })
  })
}

// A job and its report, as `cases_of` reads it. With no cases, there's no report. The job fails if
// a test does, unless it's given an ending.
pub data Reported { name: Text, attempt: Int, cases: Text, ending: Ending?, minutes: Int }

pub fn reported(
  name: Str,
  attempt: Int,
  cases: Str,
  ending: Ending? = none,
  minutes: Int = 5,
) -> Reported {
  Reported { name, attempt, cases, ending, minutes }
}

pub fn record_of(run: Run, jobs: [Reported]) -> RunRecord {
  var record = RunRecord { run, jobs: [], unstarted: [], files: [], gaps: [] }
  for index, each in jobs {
    start = 100 * each.attempt
    ending = each.ending else if each.cases.has('-') { Ending.failed } else { Ending.succeeded }
    job = job_of(each.name, each.attempt, start, start + each.minutes, ending)
    record.jobs.push(Job { ..job, url: "{run.id}/{job.url}" })
    if each.cases.is_empty() { continue }

    report = Report { cases: cases_of(each.cases), is_cut_off: false }
    digest = sha256.sha256(job.url)
    record.files.push(ReportFile { job: index, uploaded: job.started, digest, report })
  }

  record
}

pub fn history_of(records: [RunRecord]) -> History {
  var all = History()
  for record in records { all.add(record) }
  all
}

// One job's history, oldest first, with "; " between revisions and ", " between attempts.
pub fn revisions_of(story: Str) -> History {
  var records = List<RunRecord>()
  for index, revision in story.split_text("; ").list() {
    attempts = revision.split_text(", ").list()
    jobs = List.filled_by(attempts.size, at => reported("test", at + 1, attempts[at]))
    records.push(record_of(run_of(index + 1, "commit{index}"), jobs))
  }

  history_of(records.reversed())
}

// Writes the cases that `cases_of` reads. Reports with different stamps have different bytes.
pub fn junit_of(words: Str, stamp: Str = "") -> Text {
  cases = cases_of(words).map(case => {
    child = match case.status {
      :passed => ""
      :failed => "<failure/>"
      :passed_on_retry => "<flakyFailure/>"
      :skipped => "<skipped/>"
    }

    "<testcase classname='{case.test.group}' name='{case.test.name}'>{child}</testcase>"
  })

  "<testsuite timestamp='{stamp}'>{cases.join("")}</testsuite>"
}

// Stores each name and its contents in an archive, uncompressed.
pub fn zip_of(files: [(Str, Str)]) -> List<u8> {
  var archive = List<u8>(), directory = List<u8>()
  for (name, contents) in files {
    var header = List.filled(10, u8(0))
    header.put_le32(crc.crc32(0, contents))
    for _ in 0..2 { header.put_le32(u32(contents.size)) }
    header.put_le32(u32(name.size))
    directory += concat(["PK", [1, 2, 0, 0], header, [0; 10], u32(archive.size).le_bytes(), name])
    archive += concat(["PK", [3, 4], header, name, contents])
  }

  count = u16(files.size).le_bytes()
  place = concat([u32(directory.size).le_bytes(), u32(archive.size).le_bytes()])
  concat([archive, directory, "PK", [5, 6, 0, 0, 0, 0], count, count, place, [0, 0]])
}
