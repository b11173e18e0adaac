// Which runs and artifacts are read.
import server/scenarios { Peers, run_command }
import ../fake_github { FakeJob, FakeRun, upload }
import ../main { have_reports, job_on_ubuntu, output_of, shop, with_github }
import ../printed { outline_of }

with scenarios
with Peers = shop()

fn have_runs(count: Size) {
  Peers.page_size = 100
  Peers.jobs = List.filled_by(count, at => FakeJob {
    run: at + 1,
    name: "test",
    attempt: 1,
    ending: "success",
  })

  Peers.artifacts = []
}

test "options choose the runs and the artifacts" {
  with_github(() => {
    expect output_of("--runs 1")
      .starts_with("Read 1 run, with test reports from 2 jobs.\nNo test both")
    expect output_of("--artifact *-Windows --artifact examples*").contains("from 4 jobs")
    expect output_of("--artifact other").contains("no results to judge")
  })
}

test "--workflow reads only that workflow's runs" {
  with_github(() => {
    have_reports(["T::a-", "T::b-"], "failure")
    Peers.runs[2] = FakeRun { commit: "commit2", workflow: "night.yml" }
    expect outline_of(output_of("--workflow ci.yml")) == """
      Read 1 run, with test reports from 1 job.
      No test both passed and failed on the same revision and platform.

      Failed once, and not run since (1)
        T::a: failed in 1 job
      """
  })
}

test "with no --artifact, only the artifacts that are named as test reports are downloaded" {
  with_github(() => {
    Peers.jobs = [job_on_ubuntu("test", "failure")]
    Peers.artifacts = [
      upload(1, "JUnit", 1, "T::a-"),
      upload(1, "Test_Results", 1, "T::b-"),
      upload(1, "my-test-report", 1, "T::c-"),
      upload(1, "testresults", 1, "T::d-"),
      upload(1, "coverage", 1, "T::e-"),
    ]
    expect outline_of(output_of()) == """
      Read 1 run, with test reports from 1 job.
      No test both passed and failed on the same revision and platform.

      Failed once, and not run since (3)
        T::a: failed in 1 job
        T::b: failed in 1 job
        T::c: failed in 1 job
      """
    expect Peers.downloads == [0, 1, 2]
  })
}

test "a branch's list that the server cuts short says so" {
  set_time_limit(120s)
  with_github(() => {
    have_runs(1200)
    cut = run_command("acme/shop --branch main --runs 1200")
    expect cut.exit_code == 0
    expect cut.stdout.lines()[1] == "The server lists only 1,000 of this branch's 1,200 runs."
    expect not output_of("--branch main --runs 1000").contains("lists only")
  })
}

test "the second line says so just when fewer runs are read than were asked for and exist" {
  set_time_limit(120s)
  (total, wanted, branch) = (each(999, 1000, 1001), each(10, 11), each("", "--branch main"))
  with_github(() => {
    have_runs(total)

    // Unfinished runs count toward the server's limit. A failed download has its own notice.
    for id in 1..=total {
      if id % 100 != 1 { Peers.runs[id] = FakeRun { commit: "abc", status: "queued" } }
    }

    Peers.broken_path = "runs/101/jobs"
    lines = run_command("acme/shop --runs {wanted} {branch}").stdout.lines()
    is_short = not lines[0].starts_with("Read {min(wanted, (total + 99) / 100)} runs")
    expect (lines[1] == "The server lists only 1,000 of this branch's 1,001 runs.") == is_short
    expect lines[1 + Int(is_short)].contains("these findings are incomplete")
  })
}
