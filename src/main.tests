// These tests run the real main against a fake GitHub, on a simulated network and clock. So do
// those in end_to_end/, which has a file for each subject. They share the helpers here.
import server/scenarios { CommandResult, Peers, peer_address, run_command }
import ./fake_github { FakeArtifact, FakeGithub, FakeJob, upload }
import ./stories { Play, play }

with scenarios
with Peers = shop()

// In run 1, `pays` flakes on Linux, and Windows isn't rerun. In run 2, Linux loses its machine and
// its next report expires, while `tax` is broken on Windows.
pub fn shop() -> FakeGithub {
  FakeGithub {
    jobs: [
      FakeJob { run: 1, name: "test (linux)", attempt: 1, ending: "failure" },
      FakeJob { run: 1, name: "test (windows)", attempt: 1, ending: "success" },
      FakeJob { run: 1, name: "lint", attempt: 1, ending: "success" },
      FakeJob { run: 1, name: "test (linux)", attempt: 2, ending: "success" },
      FakeJob { run: 1, name: "test (windows)", attempt: 2, ending: "success", ran_in: 1 },
      FakeJob { run: 2, name: "test (linux)", attempt: 1, ending: "lost" },
      FakeJob { run: 2, name: "test (windows)", attempt: 1, ending: "failure" },
      FakeJob { run: 2, name: "test (linux)", attempt: 2, ending: "success" },
      FakeJob { run: 2, name: "test (windows)", attempt: 2, ending: "failure" },
    ],
    artifacts: [
      upload(1, "junit-linux", 1, "pays- tax+"),
      upload(1, "junit-windows", 1, "pays+ tax+"),
      upload(1, "junit-linux", 2, "pays+ tax+"),
      upload(1, "examples-linux", 2, "pays+ tax-"),
      upload(2, "junit-linux", 1, "pays- tax-"),
      upload(2, "junit-windows", 1, "pays+ tax-"),
      FakeArtifact { ..upload(2, "junit-linux", 2, "pays+ tax+"), is_expired: true },
      upload(2, "junit-windows", 2, "pays+ tax-"),
    ],
  }
}

pub const shop_summary = """
  Read 2 runs, with test reports from 5 jobs.

  Flaky, by the rerun time that they caused (1)
    pays: 10m 00s of reruns, 1 flake in 5 results
      main at commit1, ci.yml: test (linux) on x64
        failed job/0
        passed job/3

  Broken: failed at least twice, and not passed since (1)
    tax: failed in 2 jobs
      main at commit2, ci.yml: test (windows) on x64
        failed job/8
        failed job/6

  Jobs set aside (1)
    test (linux): the machine was lost
        job/5

  Missing results, which don't count as passes (1)
    junit-linux: the report has expired
        job/7

  """

pub fn with_github(token: Str = fake_github.token, scene: fn()) {
  Peers.storage_url = peer_address("storage")
  variables: [Str] = ["GITHUB_API_URL={peer_address("api")}", "GITHUB_TOKEN={token}"]
  scenarios.run(main, autostart: false, settings: variables, scene)
}

// Runs the command on acme/shop, and expects it to succeed with no complaint.
pub fn output_of(options: Str = "") -> Text {
  run = run_command("acme/shop {options}")
  expect run.exit_code == 0 and run.stderr == ""
  run.stdout
}

// Gives the option once for each value.
pub fn repeated(option: Str, values: [Str]) -> Text {
  values.map(value => "{option} '{value}'").join(" ")
}

pub fn job_on_ubuntu(
  name: Str,
  ending: Str = "success",
  attempt: Int = 1,
  run: Int = 1,
) -> FakeJob {
  FakeJob { run, name, attempt, ending, labels: ["ubuntu-latest"] }
}

// Each run has one job, `test`, with one of these reports.
pub fn have_reports(reports: [Text], ending: Str = "success") {
  Peers.jobs = List.filled_by(reports.size, at => job_on_ubuntu("test", ending, run: at + 1))
  Peers.artifacts = List.filled_by(reports.size, at => upload(at + 1, "junit", 1, reports[at]))
}

pub fn have_plays(plays: [Play]) {
  Peers.jobs = stories.jobs_of(plays)
  Peers.artifacts = stories.artifacts_of(plays)
}

// In run 1, each of two shards passes its two tests.
pub fn have_good_run_before(later: [Play]) {
  have_plays([play(1, "1/2", "a+ b+"), play(1, "2/2", "c+ d+")] + later)
}

test "a history is sorted into flaky tests, broken tests and failed machines" {
  with_github(() => {
    expect run_command("acme/shop") == CommandResult { stdout: shop_summary }
  })
}

test "a wrong command line or token is explained" {
  with_github(token: "wrong", () => {
    expect run_command(each("", "shop", "acme/..", "acme/shop --runs 0")).exit_code == 2
    expect run_command("acme/shop") == CommandResult {
      exit_code: 1,
      stderr: "flaky: can't list the runs: the server answered 401, so check GITHUB_TOKEN\n",
    }
  })
}

test "with no GITHUB_API_URL, the token is for github.com" {
  scenarios.run(main, autostart: false, settings: ["GITHUB_TOKEN=placeholder"], () => {
    run = run_command("acme/shop")

    // The call is allowed and is made, but nothing listens there on the simulated network.
    expect run.exit_code == 1 and run.stderr.ends_with("connection refused\n")
  })
}

test "output that's lost to a full disk is an error" {
  with_github(() => {
    have_reports(["T::a-"], "failure")
    Stdout.flush.answer_next(:failed(:full))
    run = run_command("acme/shop")
    expect run.exit_code == 1 and run.stderr.starts_with("flaky: the output is incomplete: ")
  })
}
