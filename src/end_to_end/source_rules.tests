// The rules that --source gives, and what --show-sources says of them.
import server/scenarios { Peers, run_command }
import ../fake_github { FakeArtifact, FakeJob, upload }
import ../main { have_plays, job_on_ubuntu, output_of, repeated, shop, shop_summary, with_github }
import ../printed { missing_in, opening_of, section_of, stopped_in, unreported, untold }
import ../stories { Fate, play }

with scenarios
with Peers = shop()

fn have_tests_beside_an_image_build(artifact: Str) {
  Peers.jobs = [
    job_on_ubuntu("Unit tests", "failure"),
    FakeJob { ..job_on_ubuntu("Docker image"), minutes: 20 },
    job_on_ubuntu("Unit tests", attempt: 2),
  ]
  Peers.artifacts = [upload(1, artifact, 1, "a-"), upload(1, artifact, 2, "a+")]
}

test "a rule finds the job that a report's name doesn't, whatever --artifact says" {
  (artifact, options) = (each("test-results", "out"), each("", "--artifact other"))
  with_github(() => {
    have_tests_beside_an_image_build(artifact)
    expect section_of(output_of(), "Flaky") == []

    output = output_of("--source '{artifact}: Unit tests' {options}")
    expect output.contains("from 2 jobs.") and missing_in(output) == []
    expect section_of(output, "Flaky").first() == "a: 10m 00s of reruns, 1 flake in 2 results"
  })
}

test "a report isn't guessed at if its rule fits no job" {
  with_github(() => {
    have_tests_beside_an_image_build("test-results")
    expect missing_in(output_of("--source 'test-results: Unit test'"))
      == List.filled(2, "test-results: no job fits its --source rule at run/1")
  })
}

test "a report isn't guessed at if its rule fits two jobs" {
  with_github(() => {
    have_tests_beside_an_image_build("test-results")
    expect missing_in(output_of("--source 'test-results: *'")) == [
      untold("test-results"),
      untold("test-results"),
      unreported("Unit tests", 0),
      unreported("Docker image", 1),
      unreported("Unit tests", 2),
    ]
  })
}

test "a covered report with no time is refused, and says if no job could have made it" {
  with_github(() => {
    Peers.jobs = [job_on_ubuntu("test")]
    Peers.artifacts = [
      upload(1, "out", 1, "a+"),
      FakeArtifact { ..upload(1, "out-slow", 1, "b+"), has_time: false },
      FakeArtifact { ..upload(1, "e2e", 1, "c+"), has_time: false },
    ]
    expect missing_in(output_of("--source 'out*: test' --source 'e2e: e2e'"))
      == [untold("out-slow"), "e2e: no job fits its --source rule at run/1"]
  })
}

test "a run isn't whole if a rule refuses one of its reports" {
  rule = each("extra: test", "extra: *", "extra: other")
  with_github(() => {
    Peers.jobs = [
      job_on_ubuntu("test"),
      job_on_ubuntu("test", run: 2),
      job_on_ubuntu("lint", run: 2),
    ]
    Peers.artifacts = [
      upload(1, "junit", 1, "a+ b+"),
      upload(2, "junit", 1, "a+"),
      upload(2, "extra", 1, "c+"),
    ]
    expect stopped_in(output_of("--source '{rule}'")).size == Int(rule == "extra: test")
  })
}

test "a rule tells namesakes apart by their runners" {
  with_github(() => {
    on_windows = FakeJob { ..job_on_ubuntu("test", "failure"), labels: ["windows-latest"] }
    Peers.jobs = [job_on_ubuntu("test"), on_windows]
    Peers.artifacts = [
      upload(1, "out-ubuntu-latest", 1, "a+"),
      upload(1, "out-windows-latest", 1, "a-"),
    ]
    output = output_of(`--source 'out-{runner}: test'`)
    expect section_of(output, "Flaky") == [] and missing_in(output) == []
    expect section_of(output, "Failed once")
      == ["a: failed in 1 job", "main at commit1, ci.yml: test on windows-latest", "failed job/1"]

    expect missing_in(output_of("--source 'out-*: test'")) == [
      untold("out-ubuntu-latest"),
      untold("out-windows-latest"),
      unreported("test", 0),
      unreported("test", 1),
    ]
  })
}

test "a rule tells a lost machine's late report from its rerun's, if it has the attempt" {
  with_github(() => {
    Peers.jobs = [job_on_ubuntu("test", "lost"), job_on_ubuntu("test", attempt: 2)]
    Peers.artifacts = [
      FakeArtifact { ..upload(1, "junit-1", 1, "a-"), minute: 65 },
      upload(1, "junit-2", 2, "a+"),
    ]
    output = output_of(`--source 'junit-{attempt}: test'`)
    expect output.contains("from 1 job.\nNo test both") and missing_in(output) == []
    expect section_of(output, "Jobs set aside") == ["test: the machine was lost", "job/0"]

    expect missing_in(output_of("--source 'junit-*: test'"))
      == [untold("junit-1"), untold("junit-2"), unreported("test", 1)]
  })
}

test "a wrong rule is named, and no server is called" {
  rule = each("junit", ": test", `junit-{os: test`, `junit: test {attempt}`, "", "-x")
  with_github(() => {
    run = run_command("acme/shop --source 'junit: test' --source '{rule}'")
    expect run.exit_code == 2 and run.stdout == ""
    expect run.stderr.starts_with("flaky: --source '{rule}': ")
    expect Peers.respond never called
  })
}

test "a job's name can have a colon" {
  with_github(() => {
    Peers.jobs = [job_on_ubuntu("test"), job_on_ubuntu("ci: test", "failure")]
    Peers.artifacts = [upload(1, "junit", 1, "a-")]
    expect section_of(output_of("--source 'junit: ci: test'"), "Failed once").get(1)
      == "main at commit1, ci.yml: ci: test on ubuntu-latest"
  })
}

test "a rule matches a matrix's late report, and lists the platform that never has one" {
  with_github(() => {
    Peers.jobs = [
      job_on_ubuntu("test (ubuntu-latest, 3.12)"),
      FakeJob { ..job_on_ubuntu("test (ubuntu-latest, 3.12-dev)", "failure"), minutes: 20 },
      job_on_ubuntu("test (ubuntu-latest, 3.13)"),
    ]
    Peers.artifacts = [
      FakeArtifact { ..upload(1, "junit-ubuntu-latest-3.12", 1, "a+"), minute: 10, second: 40 },
      FakeArtifact { ..upload(1, "junit-ubuntu-latest-3.12-dev", 1, "a-"), minute: 19 },
    ]
    expect not output_of().contains("3.13")

    output = output_of(`--source 'junit-{os}-{py}: test ({os}, {py})'`)
    expect output.contains("from 2 jobs.")
    expect section_of(output, "Failed once").first_items(2) == [
      "a: failed in 1 job",
      "main at commit1, ci.yml: test (ubuntu-latest, 3.12-dev) on ubuntu-latest",
    ]
    expect missing_in(output) == [unreported("test (ubuntu-latest, 3.13)", 2)]
  })
}

test "a job that a rule names owes a report only if it ran, and isn't set aside or already listed" {
  fate = each(Fate.all)
  with_github(() => {
    have_plays([play(1, "linux", if fate == :timed_out { "" } else { "a+" }, fate)])
    expect missing_in(output_of("--source 'other: test (*)'")).has(unreported("test (linux)", 0))
      == (fate is :no_report | :timed_out)
  })
}

test "each rule that covers no artifact of the runs read gets a line, in the order given" {
  with_github(() => {
    // A rule is used even if its artifacts are refused. Only run 1 has examples-linux.
    options = repeated("--source", ["z :  lint", "junit-linux: none", "examples-*: none", "a: *"])
    expect opening_of(output_of("{options} --runs 1 --top 1")) == """
      Read 1 run, with test reports from 2 jobs.
      No test both passed and failed on the same revision and platform.
      No artifact fits --source 'z :  lint'.
      No artifact fits --source 'examples-*: none'.
      No artifact fits --source 'a: *'.
      """
    expect not output_of(options).contains("'examples-*: none'")
  })
}

test "--show-sources shows a wrong guess, and the rule that mends it" {
  with_github(() => {
    Peers.jobs = [job_on_ubuntu("test"), FakeJob { ..job_on_ubuntu("build (linux)"), minutes: 20 }]
    Peers.artifacts = [upload(1, "junit-linux", 1, "a+")]
    expect section_of(output_of("--show-sources"), "Where the reports went")
      == ["ci.yml: junit-linux -> build (linux) on ubuntu-latest: 1 by guess"]
    expect output_of("--source 'junit-*: test' --source 'e2e-*: e2e' --show-sources") == """
      Read 1 run, with test reports from 1 job.
      No test both passed and failed on the same revision and platform.
      No artifact fits --source 'e2e-*: e2e'.

      Where the reports went (1)
        ci.yml: junit-linux -> test on ubuntu-latest: 1 by rule

      """
  })
}

test "--show-sources only adds a last section, which counts expired and set-aside reports too" {
  with_github(() => {
    expect output_of("--source 'junit-win*: test (win*)' --show-sources") == shop_summary + """

      Where the reports went (2)
        ci.yml: junit-linux -> test (linux) on x64: 4 by guess
        ci.yml: junit-windows -> test (windows) on x64: 3 by rule

      """
  })
}
