import ./fixtures { job_of, minute }

fn source_among(jobs: [Job], name: Str, uploaded: Int) -> Text {
  artifact = Artifact { id: 1, name, uploaded: minute(uploaded), is_expired: false }
  jobs[find_sources(jobs, [artifact])[0] else return "unknown"].url
}

fn source_in_matrix(name: Str, uploaded: Int) -> Text {
  jobs = [
    job_of("lint", 1, 0, 20),
    job_of("test (ubuntu-latest, 3.1)", 1, 0, 10),
    job_of("test (ubuntu-latest, 3.12)", 1, 0, 12),
    job_of("test (windows-latest, 3.12)", 1, 0, 20),
    job_of("test (windows-latest, 3.12)", 2, 30, 40),
  ]
  source_among(jobs, name, uploaded)
}

test source_in_matrix {
  "junit-ubuntu-latest-3.1", 9      => "test (ubuntu-latest, 3.1)/1"
  "junit-Ubuntu-py3.12", 9          => "test (ubuntu-latest, 3.12)/1"
  "junit-ubuntu-3.12", 35           => "test (ubuntu-latest, 3.12)/1"
  "junit-windows", 19               => "test (windows-latest, 3.12)/1"
  "junit-windows", 25               => "test (windows-latest, 3.12)/1"
  "junit-windows", 39               => "test (windows-latest, 3.12)/2"
  "junit-windows-attempt-1", 39     => "test (windows-latest, 3.12)/1"
  "junit-ubuntu", 11                => "unknown"
  "junit-ubuntu", 9                 => "unknown"
  "junit", 9                        => "unknown"
  "junit-windows", -1               => "unknown"
  "junit-windows-3.12-attempt-3", 9 => "unknown"
}

test "a plain name goes to the plain test job" {
  jobs = [job_of("lint", 1, 0, 9), job_of("test", 1, 0, 9), job_of("test docs", 1, 0, 9)]
  expect source_among(jobs, "test-results", 8) == "test/1"
}

test "a shard's number isn't mistaken for the count of shards" {
  jobs = [job_of("test (1/2)", 1, 0, 9), job_of("test (2/2)", 1, 0, 9)]
  expect source_among(jobs, "junit-1", 8) == "test (1/2)/1"
  expect source_among(jobs, "junit-2", 8) == "test (2/2)/1"
  expect source_among(jobs, "junit-2-attempt-1", 8) == "test (2/2)/1"
}

test "a report that arrives during the next attempt goes to the attempt that lacks one" {
  jobs = [job_of("test", 1, 0, 9, :failed), job_of("test", 2, 10, 19)]
  late = Artifact { id: 1, name: "junit", uploaded: minute(11), is_expired: false }
  on_time = Artifact { ..late, id: 2, uploaded: minute(18) }
  expect find_sources(jobs, [on_time, late]) == [1, 0]
}

test "a report that's uploaded twice stays with the attempt that it names" {
  jobs = [job_of("test", 1, 0, 9, :failed), job_of("test", 2, 10, 19)]
  first = Artifact { id: 1, name: "junit-attempt-2", uploaded: minute(17), is_expired: false }
  again = Artifact { ..first, id: 2, uploaded: minute(18) }
  expect find_sources(jobs, [first, again]) == [1, 1]
}

test "a report that arrives during the next attempt stays on its own runner" {
  on_windows = [job_of("test", 1, 0, 9), job_of("test", 2, 10, 19)].map(job => Job {
    ..job,
    runner: "windows",
  })

  late = Artifact { id: 1, name: "junit-windows", uploaded: minute(11), is_expired: false }
  on_time = Artifact { ..late, id: 2, uploaded: minute(18) }
  expect find_sources([job_of("test", 1, 0, 5)] + on_windows, [on_time, late]) == [2, 1]
}

// The first job has ended by the time of the upload, and the second is still running.
fn source_after_first_ends(ended: Str, running: Str, name: Str) -> Text {
  source_among([job_of(ended, 1, 0, 5), job_of(running, 1, 0, 9)], name, 6)
}

test source_after_first_ends {
  "test (linux)", "test (linux, debug)", "junit-linux" => "test (linux)/1"
  "unit (linux)", "unit (linux-arm)", "junit-linux"    => "unit (linux)/1"
  "test (2/2)", "test (1/2)", "junit-2"                => "test (2/2)/1"
  "unit", "unit (2)", "junit-unit"                     => "unknown"
  "test (linux)", "build (linux)", "junit-linux"       => "unknown"
  "test (15, 16)", "test (16, 15)", "junit-15-16"      => "unknown"
  "test", "test-windows", "junit"                      => "unknown"
  "test", "e2e", "playwright-test-report"              => "e2e/1"
  "linux", "linux tests", "junit-linux"                => "linux tests/1"
  "Test Report", "build", "test-results"               => "build/1"
  "build (linux)", "test (linux)", "junit-linux"       => "test (linux)/1"
  "build (linux)", "unit (linux)", "junit-linux"       => "unit (linux)/1"
  "test (linux)", "test (windows)", "junit"            => "unknown"
  "test", "test (windows)", "junit-all"                => "unknown"
  "unit (linux)", "unit", "junit"                      => "unknown"
  "test (linux)", "test", "junit"                      => "test/1"
  "test (1/2)", "test (2/2)", "junit"                  => "test (2/2)/1"
  "ci (a) / unit", "ci (b) / unit", "junit"            => "unknown"
  "ci (a) / build", "ci (a) / unit", "junit"           => "ci (a) / unit/1"
}

test "a late report doesn't go to a running job that only has more words, or another order" {
  (ended, running, name) = each(
    ("Test on linux", "Test on linux debug", "junit-linux"),
    ("unit-linux", "unit-linux-arm", "junit-linux"),
    ("unit (true, false)", "unit (false, true)", "junit-true-false"),
  )
  expect source_after_first_ends(ended, running, name) == "unknown"
}

test "a late report that names its runner doesn't go to a namesake on another" {
  on_windows = Job { ..job_of("test", each(1, 2), 5, 15), runner: "windows" }
  jobs = [job_of("test", 1, 0, 3), on_windows]
  expect source_among(jobs, each("junit-ubuntu", "junit"), 11) == "unknown"
  expect source_among(jobs, "junit-windows", 11) == on_windows.url
}

test "a report can go to the only platform that had started" {
  jobs = [job_of("test (linux)", 1, 0, 9), job_of("test (windows)", 1, 10, 19)]
  expect source_among(jobs, "junit", 8) == "test (linux)/1"
}

// Returns the attempt that each upload of "junit" goes to, or 0. Attempts start ten minutes apart.
fn attempts_after(endings: [builds.Ending], uploads: [Int]) -> List<Int> {
  jobs =
    List.filled_by(endings.size, at => job_of("test", at + 1, 10 * at, 10 * at + 5, endings[at]))
  found = find_sources(jobs, uploads.map(at => Artifact {
    id: 1,
    name: "junit",
    uploaded: minute(at),
    is_expired: false,
  }))

  found.map(source => source.map(at => jobs[at].attempt) else 0)
}

test attempts_after {
  [:machine_lost, :failed], [9]                    => [1]
  [:machine_lost, :failed], [10]                   => [0]
  [:machine_lost, :failed], [0, 14]                => [1, 2]
  [:machine_lost, :failed], [11, 14]               => [0, 0]
  [:machine_lost, :failed, :failed], [14, 24]      => [0, 0]
  [:failed, :machine_lost, :failed], [4, 24]       => [1, 0]
  [:machine_lost, :machine_lost, :failed], [4, 24] => [1, 0]
  [:setup_failed, :failed], [14]                   => [2]
}

test "a lost machine casts doubt on its own job's reports, on any runner, and on no other's" {
  lost = job_of("test", 1, 0, 5, :machine_lost)
  rerun = job_of("test", 2, 10, 15)
  on_windows = [job_of("test", 1, 0, 5), rerun].map(job => Job { ..job, runner: "windows" })
  expect source_among([lost, rerun, job_of("docs", 2, 10, 15)], "junit-docs", 14) == "docs/2"
  expect source_among([lost, on_windows[1]], "junit-windows", 14) == "unknown"
  expect source_among([lost] + on_windows, "junit-windows", 14) == "test/2"
}

test "a name is whole without the count of shards" {
  jobs = [job_of("test (linux, 1/2)", 1, 0, 9), job_of("test (linux-arm, 1/2)", 1, 0, 9)]
  expect source_among(jobs, "junit-linux-1", 8) == "test (linux, 1/2)/1"
}

table Title | text: Str {
  plain     | "test"
  unit      | "unit"
  unit_docs | "unit docs"
}

table Value | text: Str {
  linux     | "linux"
  linux_arm | "linux-arm"
  debug     | "debug"
  two       | "2"
}

type Values = List<Value> where it.size <= 2
type Shard = Int where 1 <= it <= 2
type Minutes = Int where 0 <= it <= 4

// Attempts start ten minutes apart, so a report can arrive during the next one, or after it.
type Delay = Int where 0 <= it <= 20

data DrawnAttempt { start: Minutes, length: Minutes, uploads_after: Delay? }

data DrawnJob {
  title: Title,
  values: Values,
  shard: Shard?,
  first: DrawnAttempt,
  rerun: DrawnAttempt?,
}

type DrawnJobs = List<DrawnJob> where it.size <= 8

// What a workflow puts in its artifacts' names, besides the matrix values.
data Naming { has_title: Bool, has_shard_count: Bool, has_attempt: Bool }

// `sources` has the position of the job that really made each artifact.
data DrawnRun { jobs: List<Job> = [], artifacts: List<Artifact> = [], sources: List<Size> = [] }

fn DrawnRun.add(edit self, job: Str, runner: Str, attempt: Int, times: DrawnAttempt, report: Str) {
  start = 10 * (attempt - 1) + times.start
  if times.uploads_after is some(delay) {
    uploaded = minute(start + delay)
    @artifacts.push(Artifact { id: 1, name: report, uploaded, is_expired: false })
    @sources.push(@jobs.size)
  }

  @jobs.push(Job { ..job_of(job, attempt, start, start + times.length), runner })
}

fn DrawnJob.name(self) -> Text {
  var values: List<Text> = @values.map(value => "{value.text}")
  if @shard is some(shard) { values.push("{shard}/2") }
  if values.is_empty() { @title.text } else { "{@title.text} ({values.join(", ")})" }
}

fn DrawnJob.artifact_name(self, naming: Naming, attempt: Int) -> Text {
  var name = "junit"
  if naming.has_title { name += "-{@title.text}" }
  for value in @values { name += "-{value.text}" }
  if @shard is some(shard) {
    name += if naming.has_shard_count { "-{shard}-of-2" } else { "-{shard}" }
  }

  if naming.has_attempt { name += "-attempt-{attempt}" }
  name
}

fn run_with(drawn: [DrawnJob], naming: Naming) -> DrawnRun {
  var run = DrawnRun {}
  for job in drawn {
    if run.jobs.any(other => other.name == job.name()) { continue }
    var attempts: List<DrawnAttempt> = [job.first]
    if job.rerun is some(rerun) { attempts.push(rerun) }
    for index, attempt in attempts {
      run.add(job.name(), "ubuntu", index + 1, attempt, job.artifact_name(naming, index + 1))
    }
  }

  run
}

test "a report that's named for its job never goes to another, however late it is" (
  drawn: DrawnJobs,
  has_shard_count: Bool,
  has_attempt: Bool,
) {
  run = run_with(drawn, Naming { has_title: true, has_shard_count, has_attempt })
  for index, source in find_sources(run.jobs, run.artifacts) {
    found = run.jobs[source else continue]
    real = run.jobs[run.sources[index]]
    expect found.name == real.name
    if has_attempt { expect found.attempt == real.attempt }
  }
}

test "in one matrix, its values and the attempt are enough to match every report" (
  title: Title,
  attempts: [(DrawnAttempt, DrawnAttempt?); 8],
  has_shard_count: Bool,
) {
  rows: List<Values> = [[:linux], [:linux_arm], [:linux, :debug], [:linux_arm, :debug]]
  matrix = List.filled_by(8, at => {
    (first, rerun) = attempts[at]
    DrawnJob { title, values: rows[at / 2], shard: at % 2 + 1, first, rerun }
  })

  run = run_with(matrix, Naming { has_title: false, has_shard_count, has_attempt: true })
  for index, source in find_sources(run.jobs, run.artifacts) { expect source == run.sources[index] }
}

// How a workflow names a matrix's jobs.
table Style | before: Str | between: Str | after: Str {
  default   | "unit ("    | ", "         | ")"
  dashes    | "unit-"     | "-"          | ""
  sentence  | "Test on "  | " "          | ""
  called    | "ci / "     | " / "        | " / test"
}

table Runner | label: Str            | word: Str {
  ubuntu     | "ubuntu-latest"       | "ubuntu"
  large      | "ubuntu-latest-large" | "ubuntu-large"
  windows    | "windows-latest"      | "windows"
}

data Row { value: Value, other_values: Values, runner: Runner, attempts: Attempts }
type Attempts = List<DrawnAttempt> where it.size <= 2
type Rows = List<Row> where it.size <= 8

// A report's name has its job's runner and values, and a job's name has only the values.
fn run_of_rows(rows: [Row], style: Style, has_attempt: Bool) -> DrawnRun {
  var run = DrawnRun {}
  for row in rows {
    values = ([row.value] + row.other_values).map(value => value.text)
    name = "{style.before}{values.join(style.between)}{style.after}"
    report = "junit-{row.runner.word}-{values.join("-")}"
    for index, attempt in row.attempts {
      suffix = if has_attempt { "-attempt-{index + 1}" } else { "" }
      run.add(name, row.runner.label, index + 1, attempt, report + suffix)
    }
  }

  run
}

test "a report with its job's values and runner never goes to another platform" (
  rows: Rows,
  style: Style,
  has_attempt: Bool,
) {
  run = run_of_rows(rows, style, has_attempt)
  for index, source in find_sources(run.jobs, run.artifacts) {
    found = run.jobs[source else continue]
    real = run.jobs[run.sources[index]]
    expect (found.name, found.runner) == (real.name, real.runner)
  }
}

// Which of its job's details a workflow puts in a report's name.
data Details {
  has_title: Bool,
  has_system: Bool,
  has_version: Bool,
  has_runner: Bool,
  has_attempt: Bool,
}

data Cell { is_linux: Bool, is_new: Bool, is_on_arm: Bool, attempts: Attempts }
type Cells = List<Cell> where it.size <= 8

fn run_of_cells(cells: [Cell], details: Details) -> DrawnRun {
  var run = DrawnRun {}
  for cell in cells {
    system = if cell.is_linux { "linux" } else { "windows" }
    version = if cell.is_new { "3.12" } else { "3.8" }
    runner = if cell.is_on_arm { "arm" } else { "intel" }
    for index, attempt in cell.attempts {
      var report = "junit"
      if details.has_title { report += "-unit" }
      if details.has_system { report += "-{system}" }
      if details.has_version { report += "-{version}" }
      if details.has_runner { report += "-{runner}" }
      if details.has_attempt { report += "-attempt-{index + 1}" }
      run.add("unit ({system}, {version})", runner, index + 1, attempt, report)
    }
  }

  run
}

test "in one matrix, a report never goes to another platform, whatever its name leaves out" (
  cells: Cells,
  details: Details,
) {
  run = run_of_cells(cells, details)
  for index, source in find_sources(run.jobs, run.artifacts) {
    found = run.jobs[source else continue]
    real = run.jobs[run.sources[index]]
    expect (found.name, found.runner) == (real.name, real.runner)
  }
}

data Try { times: DrawnAttempt, is_lost: Bool }
type Tries = List<Try> where it.size <= 4

test "a lost machine's report never goes to a rerun, however late it is" (
  tries: Tries,
  has_attempt: Bool,
) {
  var run = DrawnRun {}
  for index, each in tries {
    report = if has_attempt { "junit-attempt-{index + 1}" } else { "junit" }
    run.add("test", "ubuntu", index + 1, each.times, report)
    if each.is_lost { run.jobs[index].ending = :machine_lost }
  }

  for index, source in find_sources(run.jobs, run.artifacts) {
    real = run.sources[index]
    if has_attempt { expect source == real }
    if not tries.any(each => each.is_lost) { expect source is not none }

    if tries[real].is_lost and source is some(found) {
      // The one exception is when an earlier attempt's late report passed for the machine's own.
      expect found <= real or run.artifacts[..index].any(other => {
        other.uploaded is some(time) and run.jobs[real].started <= time < run.jobs[real + 1].started
      })
    }
  }
}

// Returns where each name goes if it's uploaded at that minute, with "?" for nowhere.
fn sources_by(texts: [Str], jobs: [Job], uploads: [(Str, Int)]) -> Text {
  uploaded =
    uploads.map(((name, at)) => Artifact { id: 1, name, uploaded: minute(at), is_expired: false })

  found = find_sources(jobs, uploaded, texts.map(text => rules.parse(text)))
  found.map(source => source.map(at => jobs[at].url) else "?").join(" ")
}

// Three attempts of one job start ten minutes apart, and `late` starts after them.
fn attempts_by(rule: Str, uploads: [(Str, Int)]) -> Text {
  jobs = [1, 2, 3][..].map(attempt => job_of("t", attempt, 10 * attempt, 10 * attempt + 5))
  sources_by([rule], jobs + [job_of("late", 3, 40, 45)], uploads)
}

test attempts_by {
  `j: *`, [("j", 9), ("j", 10), ("j", 39), ("j", 40)]       => "? t/1 t/3 ?"
  `j: t`, [("j", 21), ("j", 24)]                            => "t/1 t/2"
  `j-*: t`, [("j-attempt-1", 35), ("j-attempt-3", 25)]      => "t/1 ?"
  `j-{attempt}: t`, [("j-2", 24), ("j-2", 35), ("j-3", 25)] => "t/2 t/2 ?"
  `j-*-{attempt}: t`, [("j-login-attempt-3-1", 35)]         => "t/1"
  `j*{attempt}*: t`, [("j-1-3", 31), ("j-1-3", 34)]         => "t/1 t/3"
}

test "a report names its attempt only if every rule that pairs it says which" {
  jobs = [job_of("t", 1, 0, 5, :machine_lost), job_of("t", 2, 10, 15)]
  expect sources_by([`j-{attempt}: t`, `j-*: other`], jobs, [("j-2", 14)]) == "t/2"
  expect sources_by([`j-{attempt}: t`, `j-*: t`], jobs, [("j-1", 11), ("j-2", 14)]) == "? ?"
  expect sources_by([`j*{attempt}*: t`], jobs, [("j-2-1", 11)]) == "?"
}

test "a rerun on another runner is the same job, but only gets what a rule pairs it with" {
  jobs = [job_of("t", 1, 0, 5), Job { ..job_of("t", 2, 10, 15), runner: "mac" }]
  expect sources_by([`j: t`], jobs, [("j", 4), ("j", 14)]) == "t/1 t/2"
  expect sources_by([`{runner}: t`], jobs, [("ubuntu", 11), ("mac", 12), ("mac", 14)])
    == "t/1 t/2 t/2"
}

test "two jobs of one attempt aren't one job, even with the same name and runner" {
  expect sources_by([`j: t`], [job_of("t", 1, 0, 5), job_of("t", 1, 0, 9)], [("j", 8)]) == "?"
}

test "a rule that has the whole name, runner and attempt matches every report" (
  rows: Rows,
  style: Style,
) {
  var run = DrawnRun {}
  for row in rows {
    values = ([row.value] + row.other_values).map(value => value.text).join(style.between)
    name = "{style.before}{values}{style.after}"
    if run.jobs.any(job => job.name == name and job.runner == row.runner.label) { continue }
    for index, attempt in row.attempts {
      run.add(name, row.runner.label, index + 1, attempt, "{values}@{row.runner.label}@{index + 1}")
    }
  }

  rule = rules.parse(`{values}@{runner}@{attempt}: ` + "{style.before}\{values}{style.after}")
  for index, source in find_sources(run.jobs, run.artifacts, [rule]) {
    expect source == run.sources[index]
  }
}

test "rules change nothing for the reports that they don't cover" (rows: Rows, style: Style) {
  run = run_of_rows(rows, style, has_attempt: false)
  guessed = find_sources(run.jobs, run.artifacts)
  for index, source in find_sources(run.jobs, run.artifacts, [rules.parse("*-windows-*: *2*")]) {
    if not run.artifacts[index].name.contains("-windows-") { expect source == guessed[index] }
  }
}
