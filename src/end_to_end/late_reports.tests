// Waiting for a report, and finding the job of one that's late or has no time.
import server/scenarios { Peers, run_command, wait }
import ../fake_github { FakeArtifact, FakeJob, upload }
import ../main { output_of, shop, with_github }
import ../printed { missing_in, section_of, stopped_in }
import ../stories { play }

with scenarios
with Peers = shop()

// Goes to just after a job of attempt 9 has ended, whose report takes another `delay` to appear.
fn finish_late_job(delay: Duration) {
  wait(10m)
  Peers.jobs = [
    FakeJob { run: 1, name: "test", attempt: 8, ending: "failure" },
    FakeJob { run: 1, name: "test", attempt: 9, ending: "success" },
  ]
  Peers.artifacts = [
    upload(1, "junit", 8, "pays-"),
    FakeArtifact { ..upload(1, "junit", 9, "pays+"), listed_from: Clock.now() + delay },
  ]
}

test "a late report is waited for" {
  with_github(() => {
    finish_late_job(40s)
    expect output_of().contains("pays: 10m 00s of reruns")
  })
}

test "a late report is waited for, though its job has delivered another" {
  with_github(() => {
    finish_late_job(40s)
    Peers.artifacts.push(upload(1, "junit-docs", 9, "links+"))
    expect output_of().contains("pays: 10m 00s of reruns")
  })
}

test "a report that's later than --wait is missing, though its job succeeded" {
  with_github(() => {
    finish_late_job(40s)
    output = output_of("--wait 20s")
    expect output.contains("Failed once") and not output.contains("Flaky")
    expect output.contains("test: no new report was uploaded")
  })
}

test "nothing is waited for once the jobs are old" {
  with_github(() => {
    start = Clock.now()
    expect run_command("acme/shop").exit_code == 0 and Clock.now() - start < 5s
  })
}

test "a report that could be from either of two jobs is listed, and not counted" {
  with_github(() => {
    Peers.artifacts = [upload(2, "junit", 1, "pays-"), upload(2, "junit", 2, "pays+")]
    output = output_of()
    expect output.contains("from 0 jobs") and output.contains("junit: can't tell which job")
  })
}

test "a late report from one platform doesn't make a test flaky on another" {
  with_github(() => {
    Peers.jobs = [
      FakeJob { run: 1, name: "test (linux)", attempt: 1, ending: "success" },
      FakeJob { run: 1, name: "test (linux, debug)", attempt: 1, ending: "failure" },
      FakeJob { run: 1, name: "test (linux, debug)", attempt: 2, ending: "failure" },
    ]
    Peers.artifacts = [
      upload(1, "junit-linux-debug", 1, "pays-"),
      upload(1, "junit-linux", 2, "pays+"),
    ]
    output = output_of()
    expect output.contains("from 2 jobs.\nNo test both") and output.contains("Failed once")
  })
}

test "a late report that names no platform doesn't go to the one that's still running" {
  with_github(() => {
    Peers.jobs = [
      FakeJob { run: 1, name: "test (linux)", attempt: 1, ending: "success" },
      FakeJob { run: 1, name: "test (windows)", attempt: 1, ending: "failure", minutes: 20 },
      FakeJob { run: 1, name: "test (windows)", attempt: 2, ending: "failure" },
    ]
    Peers.artifacts = [
      FakeArtifact { ..upload(1, "junit", 1, "a+"), minute: 11 },
      upload(1, "junit-windows", 2, "a-"),
    ]
    output = output_of()
    expect section_of(output, "Flaky") == []
    expect section_of(output, "Failed once").first_items(2)
      == ["a: failed in 1 job", "main at commit1, ci.yml: test (windows) on x64"]
    expect missing_in(output).has("junit: can't tell which job made the report at run/1")
  })
}

test "a lost machine's late report doesn't count for its rerun" {
  name = each("junit", "junit-attempt-1")
  with_github(() => {
    Peers.jobs = [
      FakeJob { run: 1, name: "test", attempt: 1, ending: "lost" },
      FakeJob { run: 1, name: "test", attempt: 2, ending: "failure" },
      FakeJob { run: 1, name: "test", attempt: 3, ending: "success" },
    ]
    Peers.artifacts = [
      FakeArtifact { ..upload(1, name, 1, "a-"), minute: 65 },
      upload(1, "junit-attempt-3", 3, "a+"),
    ]
    output = output_of()
    expect output.contains("from 1 job.\nNo test both")
    expect section_of(output, "Jobs set aside") == ["test: the machine was lost", "job/0"]

    var missing: List<Text> = ["test: no new report was uploaded at job/1"]
    if name == "junit" {
      missing.insert(0, "junit: can't tell which job made the report at run/1")
    }

    expect missing_in(output) == missing
  })
}

test "an artifact with no time doesn't lose its run" {
  with_github(() => {
    Peers.jobs = [
      FakeJob { run: 1, name: "test", attempt: 1, ending: "failure" },
      FakeJob { run: 1, name: "test", attempt: 2, ending: "success" },
    ]
    Peers.artifacts = [
      upload(1, "junit", 1, "a-"),
      FakeArtifact { ..upload(1, "coverage", 1, "a+"), has_time: false },
      FakeArtifact { ..upload(1, "junit-extra", 1, "b-"), has_time: false },
      upload(1, "junit", 2, "a+"),
    ]
    run = run_command("acme/shop")
    expect run.exit_code == 0 and run.stdout.contains("a: 10m 00s of reruns")
    expect missing_in(run.stdout) == ["junit-extra: can't tell which job made the report at run/1"]
  })
}

test "an artifact with no time costs only its own results" (has_time: [Bool; 4]) {
  plays = [play(2, "1/2", "a+ b+"), play(2, "2/2", "c+ d+"), play(2, "2/2", "c+ d+", attempt: 2)]
  with_github(() => {
    earlier = [play(1, "1/2", "a+ b+"), play(1, "2/2", "c+ d+")]
    Peers.jobs = stories.jobs_of(plays[..] + earlier)
    var uploads = stories.artifacts_of(plays) + [upload(2, "coverage", 1, "e-")]
    for at, edit artifact in uploads { artifact.has_time = has_time[at] }
    Peers.artifacts = uploads + stories.artifacts_of(earlier)

    run = run_command("acme/shop")
    refused = uploads[..plays.size].filter(report => not report.has_time)
    expect run.exit_code == 0 and run.stdout.contains("from {5 - refused.size} jobs.")
    expect stopped_in(run.stdout) == []
    expect missing_in(run.stdout).filter(entry => not entry.contains("no new report"))
      == refused.map(report => "{report.name}: can't tell which job made the report at run/2")
  })
}
