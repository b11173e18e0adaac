// What's said of a test that failed, and which results are compared to decide that.
import server/scenarios { Peers }
import ../fake_github { FakeJob, FakeRun, Start, upload }
import ../main { have_plays, have_reports, output_of, shop, with_github }
import ../printed { outline_of, section_of }
import ../stories { play }

with scenarios
with Peers = shop()

test "waiting for a runner isn't rerun time" {
  start = each(Start.no_steps, Start.started)
  with_github(() => {
    Peers.jobs = [
      FakeJob { run: 1, name: "test (linux)", attempt: 1, ending: "failure" },
      FakeJob { run: 1, name: "test (mac)", attempt: 1, ending: "cancelled" },
      FakeJob { run: 1, name: "test (linux)", attempt: 2, ending: "success" },
      FakeJob { run: 1, name: "test (mac)", attempt: 2, ending: "cancelled", start, minutes: 1440 },
    ]
    Peers.artifacts = [upload(1, "junit-linux", 1, "a-"), upload(1, "junit-linux", 2, "a+")]
    time = if start == :started { "24h 10m" } else { "10m 00s" }
    expect section_of(output_of(), "Flaky").first() == "a: {time} of reruns, 1 flake in 2 results"
  })
}

test "a test that keeps being retried is unclear, however often it passes later" {
  options = each("", "--test 'A::x'")
  with_github(() => {
    have_reports(List.filled_by(10, at => if at % 2 == 0 { "A::x- A::x+" } else { "A::x+" }))
    expect output_of(options) == """
      Read 10 runs, with test reports from 10 jobs.

      Unclear: passed and failed in one job, so it was retried or shares its name (1)
        A::x: failed in 5 jobs
          main at commit9, ci.yml: test on ubuntu-latest
            failed job/8
            failed job/6
            failed job/4

      """
  })
}

test "a test that was retried, and has broken since, is listed as both" {
  with_github(() => {
    have_reports(["A::x- A::x+ A::y+", "A::x- A::y+", "A::x- A::y+"])
    expect outline_of(output_of()) == """
      Read 3 runs, with test reports from 3 jobs.

      Broken: failed at least twice, and not passed since (1)
        A::x: failed in 2 jobs

      Unclear: passed and failed in one job, so it was retried or shares its name (1)
        A::x: failed in 1 job
      """
    expect output_of("--test 'A::y'") == """
      Read 3 runs, with test reports from 3 jobs.
      No chosen test both passed and failed on the same revision and platform.

      """
  })
}

test "a test that always fails isn't flaky because another shard has a test of its name" {
  with_github(() => {
    have_plays([play(1, "1/2", "x+"), play(1, "2/2", "x-"), play(1, "2/2", "x-", attempt: 2)])
    output = output_of()
    expect section_of(output, "Flaky") == []
    expect section_of(output, "Unclear").first() == "x: failed in 2 jobs"
  })
}

test "a merge queue's run is the same revision as a push of its commit, and a manual run isn't" {
  with_github(() => {
    have_reports(["T::a-", "T::a+"])
    Peers.jobs[0].ending = "failure"
    Peers.runs[2] = FakeRun { commit: "commit1", event: "merge_group" }
    expect outline_of(output_of()) == """
      Read 2 runs, with test reports from 2 jobs.

      Flaky, by the rerun time that they caused (1)
        T::a: 0s of reruns, 1 flake in 2 results
      """

    Peers.runs[2].event = "workflow_dispatch"
    expect output_of() == """
      Read 2 runs, with test reports from 2 jobs.
      No test both passed and failed on the same revision and platform.

      """
  })
}

test "workflows whose names differ only after an @ are two platforms" {
  with_github(() => {
    have_reports(["A::x-", "A::x+", "A::x-", "A::x+"])
    for run in 1..=4 {
      workflow = if run % 2 == 1 { "python@3.8.yml" } else { "python@3.12.yml" }
      Peers.runs[run] = FakeRun { commit: "commit{(run + 1) / 2}", workflow }
    }

    expect output_of() == """
      Read 4 runs, with test reports from 4 jobs.
      No test both passed and failed on the same revision and platform.

      Broken: failed at least twice, and not passed since (1)
        A::x: failed in 2 jobs
          main at commit2, python@3.8.yml: test on ubuntu-latest
            failed job/2
            failed job/0

      """
  })
}

test "a ref after a workflow's file name is left out" {
  with_github(() => {
    have_reports(["A::x-", "A::x+"])
    Peers.runs[1] = FakeRun { commit: "commit1", workflow: "ci.yml@main" }
    Peers.runs[2] = FakeRun { commit: "commit1", workflow: "ci.yml@refs/heads/main" }
    expect section_of(output_of(), "Flaky").first_items(2) == [
      "A::x: 0s of reruns, 1 flake in 2 results",
      "main at commit1, ci.yml: test on ubuntu-latest",
    ]
  })
}

test "a job counts though its fork, branch, runner and page aren't known" {
  with_github(() => {
    have_reports(["T::a-"], "failure")
    Peers.runs[1] = FakeRun { commit: "commit1", branch: none, repository: none }
    Peers.jobs[0].labels = []
    Peers.jobs[0].has_url = false
    expect section_of(output_of(), "Failed once") == [
      "T::a: failed in 1 job",
      "a deleted fork:no branch at commit1, ci.yml: test on a runner group",
      "failed run/1/attempts/1",
    ]
  })
}
