// These tests run the real main against a fake GitHub, on a simulated network and clock.
import server/scenarios { CommandResult, Peers, peer_address, run_command, set_peer, wait }
import ./fake_github { FakeArtifact, FakeGithub, FakeJob, FakeRun, Start, upload }
import ./fixtures { junit_of, zip_of }
import ./printed {
  Stopped, missing_in, opening_of, outline_of, section_of, stopped_in, unreported, untold,
}
import ./stale_model { Uploads }
import ./stopped_model { DrawnRuns }
import ./stories { Fate, Play, play }

with scenarios

// In run 1, `pays` flakes on Linux, and Windows isn't rerun. In run 2, Linux loses its machine and
// its next report expires, while `tax` is broken on Windows.
fn shop() -> FakeGithub {
  FakeGithub {
    jobs: [
      FakeJob { run: 1, name: "test (linux)", attempt: 1, ending: "failure" },
      FakeJob { run: 1, name: "test (windows)", attempt: 1, ending: "success" },
      FakeJob { run: 1, name: "lint", attempt: 1, ending: "success" },
      FakeJob { run: 1, name: "test (linux)", attempt: 2, ending: "success" },
      FakeJob { run: 1, name: "test (windows)", attempt: 2, ending: "success", ran_in: 1 },
      FakeJob { run: 2, name: "test (linux)", attempt: 1, ending: "lost" },
      FakeJob { run: 2, name: "test (windows)", attempt: 1, ending: "failure" },
      FakeJob { run: 2, name: "test (linux)", attempt: 2, ending: "success" },
      FakeJob { run: 2, name: "test (windows)", attempt: 2, ending: "failure" },
    ],
    artifacts: [
      upload(1, "junit-linux", 1, "pays- tax+"),
      upload(1, "junit-windows", 1, "pays+ tax+"),
      upload(1, "junit-linux", 2, "pays+ tax+"),
      upload(1, "examples-linux", 2, "pays+ tax-"),
      upload(2, "junit-linux", 1, "pays- tax-"),
      upload(2, "junit-windows", 1, "pays+ tax-"),
      FakeArtifact { ..upload(2, "junit-linux", 2, "pays+ tax+"), is_expired: true },
      upload(2, "junit-windows", 2, "pays+ tax-"),
    ],
  }
}

const shop_summary = """
  Read 2 runs, with test reports from 5 jobs.

  Flaky, by the rerun time that they caused (1)
    pays: 10m 00s of reruns, 1 flake in 5 results
      main at commit1, ci.yml: test (linux) on x64
        failed job/0
        passed job/3

  Broken: failed at least twice, and not passed since (1)
    tax: failed in 2 jobs
      main at commit2, ci.yml: test (windows) on x64
        failed job/8
        failed job/6

  Jobs set aside (1)
    test (linux): the machine was lost
        job/5

  Missing results, which don't count as passes (1)
    junit-linux: the report has expired
        job/7

  """

with Peers = shop()

fn with_github(token: Str = fake_github.token, scene: fn()) {
  Peers.storage_url = peer_address("storage")
  variables: [Str] = ["GITHUB_API_URL={peer_address("api")}", "GITHUB_TOKEN={token}"]
  scenarios.run(main, autostart: false, settings: variables, scene)
}

// Runs the command on acme/shop, and expects it to succeed with no complaint.
fn output_of(options: Str = "") -> Text {
  run = run_command("acme/shop {options}")
  expect run.exit_code == 0 and run.stderr == ""
  run.stdout
}

// Gives the option once for each value.
fn repeated(option: Str, values: [Str]) -> Text {
  values.map(value => "{option} '{value}'").join(" ")
}

test "a history is sorted into flaky tests, broken tests and failed machines" {
  with_github(() => {
    expect run_command("acme/shop") == CommandResult { stdout: shop_summary }
  })
}

test "options choose the runs and the artifacts" {
  with_github(() => {
    expect output_of("--runs 1")
      .starts_with("Read 1 run, with test reports from 2 jobs.\nNo test both")
    expect output_of("--artifact *-Windows --artifact examples*").contains("from 4 jobs")
    expect output_of("--artifact other").contains("no results to judge")
  })
}

test "a wrong command line or token is explained" {
  with_github(token: "wrong", () => {
    expect run_command(each("", "shop", "acme/..", "acme/shop --runs 0")).exit_code == 2
    expect run_command("acme/shop") == CommandResult {
      exit_code: 1,
      stderr: "flaky: can't list the runs: the server answered 401, so check GITHUB_TOKEN\n",
    }
  })
}

// Goes to just after a job of attempt 9 has ended, whose report takes another `delay` to appear.
fn finish_late_job(delay: Duration) {
  wait(10m)
  Peers.jobs = [
    FakeJob { run: 1, name: "test", attempt: 8, ending: "failure" },
    FakeJob { run: 1, name: "test", attempt: 9, ending: "success" },
  ]
  Peers.artifacts = [
    upload(1, "junit", 8, "pays-"),
    FakeArtifact { ..upload(1, "junit", 9, "pays+"), listed_from: Clock.now() + delay },
  ]
}

test "a late report is waited for" {
  with_github(() => {
    finish_late_job(40s)
    expect output_of().contains("pays: 10m 00s of reruns")
  })
}

test "a late report is waited for, though its job has delivered another" {
  with_github(() => {
    finish_late_job(40s)
    Peers.artifacts.push(upload(1, "junit-docs", 9, "links+"))
    expect output_of().contains("pays: 10m 00s of reruns")
  })
}

test "a report that's later than --wait is missing, though its job succeeded" {
  with_github(() => {
    finish_late_job(40s)
    output = output_of("--wait 20s")
    expect output.contains("Failed once") and not output.contains("Flaky")
    expect output.contains("test: no new report was uploaded")
  })
}

test "nothing is waited for once the jobs are old" {
  with_github(() => {
    start = Clock.now()
    expect run_command("acme/shop").exit_code == 0 and Clock.now() - start < 5s
  })
}

test "a report that a rerun uploads again is counted once" {
  with_github(() => {
    failure = upload(1, "junit", 1, "pays-")
    Peers.jobs = [1, 2].map(attempt => FakeJob { run: 1, name: "test", attempt, ending: "failure" })
    Peers.artifacts = [failure, FakeArtifact { ..failure, attempt: 2 }]
    output = output_of()
    expect output.contains("pays: failed in 1 job\n") and not output.contains("Broken")
  })
}

test "a pass that's left over from another run doesn't make a test flaky, if it has a timestamp" {
  stamp = each("2027-03-01T01:00:00", "")
  with_github(() => {
    Peers.jobs = [
      FakeJob { run: 1, name: "test", attempt: 1, ending: "success" },
      FakeJob { run: 2, name: "test", attempt: 1, ending: "failure" },
      FakeJob { run: 2, name: "test", attempt: 2, ending: "failure" },
    ]
    archive = zip_of([("junit.xml", junit_of("a+ b+", stamp))])
    pass = FakeArtifact { run: 1, name: "junit", attempt: 1, archive }
    Peers.artifacts = [pass, FakeArtifact { ..pass, run: 2 }, upload(2, "junit", 2, "a- b+")]
    output = output_of()
    if stamp == "" {
      expect output.contains("from 3 jobs.\n\nFlaky") and missing_in(output) == []
    } else {
      expect output.contains("from 2 jobs.\nNo test both")
      expect section_of(output, "Failed once").first() == "a: failed in 1 job"
      expect missing_in(output) == ["test: a report was carried over from another run at job/1"]
    }
  })
}

test "an old run's rerun doesn't count a newer run's report" {
  with_github(() => {
    Peers.jobs = [
      FakeJob { run: 1, name: "test", attempt: 1, ending: "failure" },
      FakeJob { run: 2, name: "test", attempt: 1, ending: "success" },
      FakeJob { run: 1, name: "test", attempt: 2, ending: "success" },
    ]
    pass = upload(2, "junit", 1, "a+")
    Peers.artifacts = [
      upload(1, "junit", 1, "a-"),
      pass,
      FakeArtifact { ..pass, run: 1, attempt: 2 },
    ]
    expect output_of() == """
      Read 2 runs, with test reports from 2 jobs.
      No test both passed and failed on the same revision and platform.

      Missing results, which don't count as passes (1)
        test: a report was carried over from another run
            job/2

      """
  })
}

test "a job's other files still count, and the tests of its stale one haven't stopped" {
  with_github(() => {
    Peers.jobs = [1, 2].map(run => FakeJob { run, name: "test", attempt: 1, ending: "success" })
    stale = junit_of("a+", stamp: "monday")
    Peers.artifacts = [(1, "b+"), (2, "b-")].map(((run, cases)) => {
      archive = zip_of([("a.xml", stale), ("b.xml", junit_of(cases))])
      FakeArtifact { run, name: "junit", attempt: 1, archive }
    })

    output = output_of()
    expect stopped_in(output) == [] and output.contains("b: failed in 1 job\n")
    expect missing_in(output) == ["test: a report was carried over from another run at job/1"]
  })
}

test "a report with a timestamp counts once, in the run that uploaded it first" (drawn: Uploads) {
  model = stale_model.of(drawn)
  with_github(() => {
    Peers.jobs = model.jobs()
    Peers.artifacts = model.artifacts()
    output = output_of("--top 100")
    flaky = section_of(output, "Flaky")
    for file, test in stale_model.tests {
      counted = flaky.find_where(line => line.starts_with(test))
      expect counted.map(at => flaky[at + 2].cut_last(' ').1 else "") == model.counted_in(file)
      if counted is some(at) { expect flaky[at].ends_with(" 1 flake in 1 result") }
    }

    expect missing_in(output).filter(entry => entry.contains("another run")).sorted()
      == model.listed().map(url => "test: a report was carried over from another run at {url}")
  })
}

table Fault   | description: Str {
  cut_report  | "the report is cut off"
  cut_archive | "the archive is damaged"
  huge        | "larger than --max-report-mb"
}

test "a pass that can't be read doesn't make a test flaky" {
  fault = each(Fault.all)
  with_github(() => {
    report = junit_of("tax+ pays+")
    Peers.artifacts[2].archive = match fault {
      :cut_report => zip_of([("junit.xml", report.trim_suffix("</testcase></testsuite>"))])
      :cut_archive => copy zip_of([("junit.xml", report)])[..report.size]
      :huge => zip_of([("junit.xml", report + " ".repeat(1 << 20))])
    }

    run = run_command("acme/shop --max-report-mb 1")
    expect run.exit_code == 0 and run.stdout.contains(fault.description)
    expect not run.stdout.contains("Flaky")
  })
}

test "a report that could be from either of two jobs is listed, and not counted" {
  with_github(() => {
    Peers.artifacts = [upload(2, "junit", 1, "pays-"), upload(2, "junit", 2, "pays+")]
    output = output_of()
    expect output.contains("from 0 jobs") and output.contains("junit: can't tell which job")
  })
}

test "a late report from one platform doesn't make a test flaky on another" {
  with_github(() => {
    Peers.jobs = [
      FakeJob { run: 1, name: "test (linux)", attempt: 1, ending: "success" },
      FakeJob { run: 1, name: "test (linux, debug)", attempt: 1, ending: "failure" },
      FakeJob { run: 1, name: "test (linux, debug)", attempt: 2, ending: "failure" },
    ]
    Peers.artifacts = [
      upload(1, "junit-linux-debug", 1, "pays-"),
      upload(1, "junit-linux", 2, "pays+"),
    ]
    output = output_of()
    expect output.contains("from 2 jobs.\nNo test both") and output.contains("Failed once")
  })
}

test "a late report that names no platform doesn't go to the one that's still running" {
  with_github(() => {
    Peers.jobs = [
      FakeJob { run: 1, name: "test (linux)", attempt: 1, ending: "success" },
      FakeJob { run: 1, name: "test (windows)", attempt: 1, ending: "failure", minutes: 20 },
      FakeJob { run: 1, name: "test (windows)", attempt: 2, ending: "failure" },
    ]
    Peers.artifacts = [
      FakeArtifact { ..upload(1, "junit", 1, "a+"), minute: 11 },
      upload(1, "junit-windows", 2, "a-"),
    ]
    output = output_of()
    expect section_of(output, "Flaky") == []
    expect section_of(output, "Failed once").first_items(2)
      == ["a: failed in 1 job", "main at commit1, ci.yml: test (windows) on x64"]
    expect missing_in(output).has("junit: can't tell which job made the report at run/1")
  })
}

test "a lost machine's late report doesn't count for its rerun" {
  name = each("junit", "junit-attempt-1")
  with_github(() => {
    Peers.jobs = [
      FakeJob { run: 1, name: "test", attempt: 1, ending: "lost" },
      FakeJob { run: 1, name: "test", attempt: 2, ending: "failure" },
      FakeJob { run: 1, name: "test", attempt: 3, ending: "success" },
    ]
    Peers.artifacts = [
      FakeArtifact { ..upload(1, name, 1, "a-"), minute: 65 },
      upload(1, "junit-attempt-3", 3, "a+"),
    ]
    output = output_of()
    expect output.contains("from 1 job.\nNo test both")
    expect section_of(output, "Jobs set aside") == ["test: the machine was lost", "job/0"]

    var missing: List<Text> = ["test: no new report was uploaded at job/1"]
    if name == "junit" {
      missing.insert(0, "junit: can't tell which job made the report at run/1")
    }

    expect missing_in(output) == missing
  })
}

test "waiting for a runner isn't rerun time" {
  start = each(Start.no_steps, Start.started)
  with_github(() => {
    Peers.jobs = [
      FakeJob { run: 1, name: "test (linux)", attempt: 1, ending: "failure" },
      FakeJob { run: 1, name: "test (mac)", attempt: 1, ending: "cancelled" },
      FakeJob { run: 1, name: "test (linux)", attempt: 2, ending: "success" },
      FakeJob { run: 1, name: "test (mac)", attempt: 2, ending: "cancelled", start, minutes: 1440 },
    ]
    Peers.artifacts = [upload(1, "junit-linux", 1, "a-"), upload(1, "junit-linux", 2, "a+")]
    time = if start == :started { "24h 10m" } else { "10m 00s" }
    expect section_of(output_of(), "Flaky").first() == "a: {time} of reruns, 1 flake in 2 results"
  })
}

test "an artifact with no time doesn't lose its run" {
  with_github(() => {
    Peers.jobs = [
      FakeJob { run: 1, name: "test", attempt: 1, ending: "failure" },
      FakeJob { run: 1, name: "test", attempt: 2, ending: "success" },
    ]
    Peers.artifacts = [
      upload(1, "junit", 1, "a-"),
      FakeArtifact { ..upload(1, "coverage", 1, "a+"), has_time: false },
      FakeArtifact { ..upload(1, "junit-extra", 1, "b-"), has_time: false },
      upload(1, "junit", 2, "a+"),
    ]
    run = run_command("acme/shop")
    expect run.exit_code == 0 and run.stdout.contains("a: 10m 00s of reruns")
    expect missing_in(run.stdout) == ["junit-extra: can't tell which job made the report at run/1"]
  })
}

test "when storage is down, the findings are marked as incomplete" {
  with_github(() => {
    set_peer("storage", each(:down, :drop, :status(503)))
    run = run_command("acme/shop")
    expect run.exit_code == 3 and run.stdout.contains("these findings are incomplete")
    expect run.stderr.contains("can't download artifact 0") and not run.stderr.contains("signed")
  })
}

test "a run that can't be listed is missing, and the others are still read" {
  with_github(() => {
    Peers.broken_path = each("runs/2/jobs", "runs/2/artifacts")
    run = run_command("acme/shop")
    expect run.exit_code == 3 and run.stdout.contains("these findings are incomplete")
    expect section_of(run.stdout, "Missing") == ["run 2: it couldn't be downloaded", "run/2"]
    expect run.stdout.contains("pays: 10m 00s of reruns, 1 flake in 3 results")
  })
}

// Whatever went wrong, the answer is the right one or says that it isn't whole.
fn expect_honest(run: CommandResult) {
  match run.exit_code {
    0 => expect run.stdout == shop_summary
    1 => expect run.stdout == "" and run.stderr.contains("can't list the runs")
    else => {
      expect run.exit_code == 3 and run.stdout.contains("couldn't be downloaded")
      expect run.stdout.lines().all(line => not line.contains("of reruns") or line.contains("pays"))
    }
  }
}

test "unreliable servers never cause a wrong answer that looks whole" {
  with_github(() => {
    set_peer("api", :flaky(40))
    set_peer("storage", :flaky(40))
    expect_honest(simulate(only: [], () => run_command("acme/shop")))
  })
}

test "with no GITHUB_API_URL, the token is for github.com" {
  scenarios.run(main, autostart: false, settings: ["GITHUB_TOKEN=placeholder"], () => {
    run = run_command("acme/shop")

    // The call is allowed and is made, but nothing listens there on the simulated network.
    expect run.exit_code == 1 and run.stderr.ends_with("connection refused\n")
  })
}

fn have_plays(plays: [Play]) {
  Peers.jobs = stories.jobs_of(plays)
  Peers.artifacts = stories.artifacts_of(plays)
}

// In run 1, each of two shards passes its two tests.
fn have_good_run_before(later: [Play]) {
  have_plays([play(1, "1/2", "a+ b+"), play(1, "2/2", "c+ d+")] + later)
}

fn stopped_at_run_2(test: Str, job: Str = "test") -> List<Stopped> {
  [Stopped { test, place: "main at commit2, ci.yml: {job} on x64" }]
}

test "a test that always fails isn't flaky because another shard has a test of its name" {
  with_github(() => {
    have_plays([play(1, "1/2", "x+"), play(1, "2/2", "x-"), play(1, "2/2", "x-", attempt: 2)])
    output = output_of()
    expect section_of(output, "Flaky") == []
    expect section_of(output, "Unclear").first() == "x: failed in 2 jobs"
  })
}

test "the tests of a shard that was canceled haven't stopped" {
  with_github(() => {
    have_good_run_before([play(2, "1/2", "a- b+"), play(2, "2/2", "", :canceled)])
    output = output_of()
    expect stopped_in(output) == []
    expect output.contains("Failed once, and not run since (1)\n  a: failed in 1 job\n")
  })
}

test "the tests of a report that expired haven't stopped" {
  with_github(() => {
    have_good_run_before([play(2, "1/2", "a+ b+"), play(2, "2/2", "c+ d+", :expired)])
    output = output_of()
    expect stopped_in(output) == []
    expect output.contains("junit-2-attempt-1: the report has expired")
  })
}

test "the tests that a report lost when it was cut off haven't stopped" {
  with_github(() => {
    have_plays([play(1, "", "a+ b+ c+"), play(2, "", "a+ b+", :cut_off)])
    expect stopped_in(output_of()) == []
  })
}

test "a test that the newest whole run lacks has stopped, unless it has run since" {
  is_back = each(false, true)
  with_github(() => {
    have_good_run_before([
      play(2, "1/2", "a+"),
      play(2, "2/2", "c+ d+"),
      play(3, "1/2", if is_back { "a- b+" } else { "a-" }),
      play(3, "2/2", "", :canceled),
    ])
    expect stopped_in(output_of()) == if is_back { [] } else { stopped_at_run_2("b") }
  })
}

test "a rerun of the canceled shard makes a run whole" {
  with_github(() => {
    have_good_run_before([
      play(2, "1/2", "a+ b+"),
      play(2, "2/2", "", :canceled),
      play(2, "2/2", "c+ d?", attempt: 2),
    ])
    expect stopped_in(output_of()) == stopped_at_run_2("d")
  })
}

test "tests haven't stopped because their report was carried over from a job that was set aside" {
  ending = each("cancelled", "lost", "failure")
  with_github(() => {
    Peers.jobs = [
      FakeJob { run: 1, name: "test", attempt: 1, ending: "success" },
      FakeJob { run: 2, name: "test", attempt: 1, ending },
      FakeJob { run: 2, name: "test", attempt: 2, ending: "success" },
    ]

    // The rerun takes one module's report from its build cache, and runs only the other module.
    (cached, fresh) = (junit_of("a+", stamp: "cached"), junit_of("b+", stamp: "fresh"))
    Peers.artifacts = [
      upload(1, "junit", 1, "a+ b+"),
      FakeArtifact { run: 2, name: "junit", attempt: 1, archive: zip_of([("a.xml", cached)]) },
      FakeArtifact {
        run: 2,
        name: "junit",
        attempt: 2,
        archive: zip_of([("a.xml", cached), ("b.xml", fresh)]),
      },
    ]
    output = output_of()
    expect stopped_in(output) == []
    expect output.contains("test: a report was carried over from a job") == (ending != "failure")
  })
}

test "the tests that a shard didn't reach before it timed out haven't stopped" {
  with_github(() => {
    have_good_run_before([play(2, "1/2", "a+ b+"), play(2, "2/2", "c+", :timed_out)])
    expect stopped_in(output_of()) == []
  })
}

test "a run can be whole for one platform and not for another" {
  with_github(() => {
    have_plays([
      play(1, "linux", "a+ b+"),
      play(1, "windows", "a+ b+"),
      play(2, "linux", "a-"),
      play(2, "windows", "", :canceled),
    ])
    expect stopped_in(output_of()) == stopped_at_run_2("b", "test (linux)")
  })
}

test "while no test is dropped, none has stopped, whatever becomes of the jobs and reports" {
  (first, second) = (each(Fate.all), each(Fate.all))
  with_github(() => {
    // Only a job that's fine gets as far as its second test.
    have_good_run_before([
      play(2, "1/2", if first == :fine { "a+ b+" } else { "a+" }, first),
      play(2, "2/2", if second == :fine { "c+ d+" } else { "c+" }, second),
    ])
    expect stopped_in(output_of()) == []
  })
}

test "the stopped tests are just those that the rule describes" (drawn: DrawnRuns) {
  model = stopped_model.of(drawn)
  with_github(() => {
    Peers.runs = model.runs
    have_plays(model.plays)
    listed = stopped_in(output_of())
    expect listed.sorted_by(each => (each.test, each.place)) == model.stopped()
  })
}

// What the output has to say of a shard.
fn notice_of(fate: Fate, shard: Int) -> Text? {
  (job, report) = ("test ({shard}/2)", "junit-{shard}-attempt-1")
  match fate {
    :fine | :timed_out | :left_in_queue | :had_no_runner | :skipped => none
    :canceled => "{job}: it was canceled"
    :machine_lost => "{job}: the machine was lost"
    :most_failed => "{job}: most of its tests failed at once"
    :no_report => "{job}: no new report was uploaded"
    :expired => "{report}: the report has expired"
    :cut_off => "{report}: the report is cut off, so only its complete results count"
    :damaged => "{report}: the archive is damaged"
    :one_expired => "{report}-slow: the report has expired"
    :one_unmatched => "junit-attempt-99: can't tell which job made the report"
  }
}

test "each report that wasn't counted in full is listed, once, with its reason" {
  (first, second) = (each(Fate.all), each(Fate.all))
  with_github(() => {
    have_good_run_before([play(2, "1/2", "a+ b+", first), play(2, "2/2", "c+ d+", second)])
    output = output_of()
    lines = section_of(output, "Jobs set aside") + section_of(output, "Missing results")
    expected = [notice_of(first, 1), notice_of(second, 2)].filter_map(notice => notice)
    expect lines.chunks(2).map(entry => entry[0]).sorted() == expected.sorted()
  })
}

test "an artifact with no time costs only its own results" (has_time: [Bool; 4]) {
  plays = [play(2, "1/2", "a+ b+"), play(2, "2/2", "c+ d+"), play(2, "2/2", "c+ d+", attempt: 2)]
  with_github(() => {
    earlier = [play(1, "1/2", "a+ b+"), play(1, "2/2", "c+ d+")]
    Peers.jobs = stories.jobs_of(plays[..] + earlier)
    var uploads = stories.artifacts_of(plays) + [upload(2, "coverage", 1, "e-")]
    for at, edit artifact in uploads { artifact.has_time = has_time[at] }
    Peers.artifacts = uploads + stories.artifacts_of(earlier)

    run = run_command("acme/shop")
    refused = uploads[..plays.size].filter(report => not report.has_time)
    expect run.exit_code == 0 and run.stdout.contains("from {5 - refused.size} jobs.")
    expect stopped_in(run.stdout) == []
    expect missing_in(run.stdout).filter(entry => not entry.contains("no new report"))
      == refused.map(report => "{report.name}: can't tell which job made the report at run/2")
  })
}

fn have_runs(count: Size) {
  Peers.page_size = 100
  Peers.jobs = List.filled_by(count, at => FakeJob {
    run: at + 1,
    name: "test",
    attempt: 1,
    ending: "success",
  })

  Peers.artifacts = []
}

test "a branch's list that the server cuts short says so" {
  set_time_limit(120s)
  with_github(() => {
    have_runs(1200)
    cut = run_command("acme/shop --branch main --runs 1200")
    expect cut.exit_code == 0
    expect cut.stdout.lines()[1] == "The server lists only 1,000 of this branch's 1,200 runs."
    expect not output_of("--branch main --runs 1000").contains("lists only")
  })
}

test "the second line says so just when fewer runs are read than were asked for and exist" {
  set_time_limit(120s)
  (total, wanted, branch) = (each(999, 1000, 1001), each(10, 11), each("", "--branch main"))
  with_github(() => {
    have_runs(total)

    // Unfinished runs count toward the server's limit. A failed download has its own notice.
    for id in 1..=total {
      if id % 100 != 1 { Peers.runs[id] = FakeRun { commit: "abc", status: "queued" } }
    }

    Peers.broken_path = "runs/101/jobs"
    lines = run_command("acme/shop --runs {wanted} {branch}").stdout.lines()
    is_short = not lines[0].starts_with("Read {min(wanted, (total + 99) / 100)} runs")
    expect (lines[1] == "The server lists only 1,000 of this branch's 1,001 runs.") == is_short
    expect lines[1 + Int(is_short)].contains("these findings are incomplete")
  })
}

// A report of 100 tests, whose names take just over `kilobytes` thousand bytes in all.
fn long_report(letter: Str, kilobytes: Size) -> Text {
  cases = List.filled_by(100, at => "<testcase name='{at}'/>")
  "<testsuite name='{letter.repeat(10 * kilobytes)}'>{cases.join("")}</testsuite>"
}

fn have_numbered_jobs(archives: [List<u8>]) {
  Peers.jobs = List.filled_by(archives.size, at => FakeJob {
    run: 1,
    name: "test ({at + 1})",
    attempt: 1,
    ending: "success",
  })

  Peers.artifacts = List.filled_by(archives.size, at => FakeArtifact {
    run: 1,
    name: "junit-{at + 1}",
    attempt: 1,
    archive: archives[at],
  })
}

test "--max-report-mb holds the names of all of a run's reports together" {
  with_github(() => {
    have_numbered_jobs(["a", "b", "c"][..].map(letter => zip_of([
      ("a.xml", long_report(letter, 400)),
    ])))
    run = run_command("acme/shop --max-report-mb 1")
    expect run.exit_code == 0 and run.stdout.contains("from 2 jobs.")
    expect missing_in(run.stdout) == ["junit-3: the report is larger than --max-report-mb at job/2"]
  })
}

// An artifact with two files, each of which has 100 or 500 thousand bytes of names.
data Bulky { is_large: [Bool; 2], is_early: Bool }

test "each artifact takes what room is left, in order of upload and then of id" (
  drawn: [Bulky; 3],
) {
  sizes = drawn[..].map(each => each.is_large[..].map(is_large => if is_large { 500 } else { 100 }))
  var room = 1048, counted = 0, refused = List<Int>()
  for at in [0, 1, 2].sorted_by(each => (not drawn[each].is_early, each)) {
    for file, size in sizes[at] {
      if size > room {
        refused.push(at)
        break
      }

      room -= size
      if file == 0 { counted += 1 }
    }
  }

  with_github(() => {
    have_numbered_jobs(sizes.map(both => zip_of([
      ("a.xml", long_report("a", both[0])),
      ("b.xml", long_report("b", both[1])),
    ])))
    for at, each in drawn {
      Peers.artifacts[at].minute = if each.is_early { 8 } else { 9 }
    }

    output = output_of("--max-report-mb 1")
    expect output.contains("from {counted} job")
    expect missing_in(output) == refused.sorted().map(at => {
      "junit-{at + 1}: the report is larger than --max-report-mb at job/{at}"
    })
  })
}

fn job_on_ubuntu(name: Str, ending: Str = "success", attempt: Int = 1, run: Int = 1) -> FakeJob {
  FakeJob { run, name, attempt, ending, labels: ["ubuntu-latest"] }
}

fn have_tests_beside_an_image_build(artifact: Str) {
  Peers.jobs = [
    job_on_ubuntu("Unit tests", "failure"),
    FakeJob { ..job_on_ubuntu("Docker image"), minutes: 20 },
    job_on_ubuntu("Unit tests", attempt: 2),
  ]
  Peers.artifacts = [upload(1, artifact, 1, "a-"), upload(1, artifact, 2, "a+")]
}

test "a rule finds the job that a report's name doesn't, whatever --artifact says" {
  (artifact, options) = (each("test-results", "out"), each("", "--artifact other"))
  with_github(() => {
    have_tests_beside_an_image_build(artifact)
    expect section_of(output_of(), "Flaky") == []

    output = output_of("--source '{artifact}: Unit tests' {options}")
    expect output.contains("from 2 jobs.") and missing_in(output) == []
    expect section_of(output, "Flaky").first() == "a: 10m 00s of reruns, 1 flake in 2 results"
  })
}

test "a report isn't guessed at if its rule fits no job" {
  with_github(() => {
    have_tests_beside_an_image_build("test-results")
    expect missing_in(output_of("--source 'test-results: Unit test'"))
      == List.filled(2, "test-results: no job fits its --source rule at run/1")
  })
}

test "a report isn't guessed at if its rule fits two jobs" {
  with_github(() => {
    have_tests_beside_an_image_build("test-results")
    expect missing_in(output_of("--source 'test-results: *'")) == [
      untold("test-results"),
      untold("test-results"),
      unreported("Unit tests", 0),
      unreported("Docker image", 1),
      unreported("Unit tests", 2),
    ]
  })
}

test "a covered report with no time is refused, and says if no job could have made it" {
  with_github(() => {
    Peers.jobs = [job_on_ubuntu("test")]
    Peers.artifacts = [
      upload(1, "out", 1, "a+"),
      FakeArtifact { ..upload(1, "out-slow", 1, "b+"), has_time: false },
      FakeArtifact { ..upload(1, "e2e", 1, "c+"), has_time: false },
    ]
    expect missing_in(output_of("--source 'out*: test' --source 'e2e: e2e'"))
      == [untold("out-slow"), "e2e: no job fits its --source rule at run/1"]
  })
}

test "a run isn't whole if a rule refuses one of its reports" {
  rule = each("extra: test", "extra: *", "extra: other")
  with_github(() => {
    Peers.jobs = [
      job_on_ubuntu("test"),
      job_on_ubuntu("test", run: 2),
      job_on_ubuntu("lint", run: 2),
    ]
    Peers.artifacts = [
      upload(1, "junit", 1, "a+ b+"),
      upload(2, "junit", 1, "a+"),
      upload(2, "extra", 1, "c+"),
    ]
    expect stopped_in(output_of("--source '{rule}'")).size == Int(rule == "extra: test")
  })
}

test "a rule tells namesakes apart by their runners" {
  with_github(() => {
    on_windows = FakeJob { ..job_on_ubuntu("test", "failure"), labels: ["windows-latest"] }
    Peers.jobs = [job_on_ubuntu("test"), on_windows]
    Peers.artifacts = [
      upload(1, "out-ubuntu-latest", 1, "a+"),
      upload(1, "out-windows-latest", 1, "a-"),
    ]
    output = output_of(`--source 'out-{runner}: test'`)
    expect section_of(output, "Flaky") == [] and missing_in(output) == []
    expect section_of(output, "Failed once")
      == ["a: failed in 1 job", "main at commit1, ci.yml: test on windows-latest", "failed job/1"]

    expect missing_in(output_of("--source 'out-*: test'")) == [
      untold("out-ubuntu-latest"),
      untold("out-windows-latest"),
      unreported("test", 0),
      unreported("test", 1),
    ]
  })
}

test "a rule tells a lost machine's late report from its rerun's, if it has the attempt" {
  with_github(() => {
    Peers.jobs = [job_on_ubuntu("test", "lost"), job_on_ubuntu("test", attempt: 2)]
    Peers.artifacts = [
      FakeArtifact { ..upload(1, "junit-1", 1, "a-"), minute: 65 },
      upload(1, "junit-2", 2, "a+"),
    ]
    output = output_of(`--source 'junit-{attempt}: test'`)
    expect output.contains("from 1 job.\nNo test both") and missing_in(output) == []
    expect section_of(output, "Jobs set aside") == ["test: the machine was lost", "job/0"]

    expect missing_in(output_of("--source 'junit-*: test'"))
      == [untold("junit-1"), untold("junit-2"), unreported("test", 1)]
  })
}

test "a wrong rule is named, and no server is called" {
  rule = each("junit", ": test", `junit-{os: test`, `junit: test {attempt}`, "", "-x")
  with_github(() => {
    run = run_command("acme/shop --source 'junit: test' --source '{rule}'")
    expect run.exit_code == 2 and run.stdout == ""
    expect run.stderr.starts_with("flaky: --source '{rule}': ")
    expect Peers.respond never called
  })
}

test "a job's name can have a colon" {
  with_github(() => {
    Peers.jobs = [job_on_ubuntu("test"), job_on_ubuntu("ci: test", "failure")]
    Peers.artifacts = [upload(1, "junit", 1, "a-")]
    expect section_of(output_of("--source 'junit: ci: test'"), "Failed once").get(1)
      == "main at commit1, ci.yml: ci: test on ubuntu-latest"
  })
}

test "a rule matches a matrix's late report, and lists the platform that never has one" {
  with_github(() => {
    Peers.jobs = [
      job_on_ubuntu("test (ubuntu-latest, 3.12)"),
      FakeJob { ..job_on_ubuntu("test (ubuntu-latest, 3.12-dev)", "failure"), minutes: 20 },
      job_on_ubuntu("test (ubuntu-latest, 3.13)"),
    ]
    Peers.artifacts = [
      FakeArtifact { ..upload(1, "junit-ubuntu-latest-3.12", 1, "a+"), minute: 10, second: 40 },
      FakeArtifact { ..upload(1, "junit-ubuntu-latest-3.12-dev", 1, "a-"), minute: 19 },
    ]
    expect not output_of().contains("3.13")

    output = output_of(`--source 'junit-{os}-{py}: test ({os}, {py})'`)
    expect output.contains("from 2 jobs.")
    expect section_of(output, "Failed once").first_items(2) == [
      "a: failed in 1 job",
      "main at commit1, ci.yml: test (ubuntu-latest, 3.12-dev) on ubuntu-latest",
    ]
    expect missing_in(output) == [unreported("test (ubuntu-latest, 3.13)", 2)]
  })
}

test "a job that a rule names owes a report only if it ran, and isn't set aside or already listed" {
  fate = each(Fate.all)
  with_github(() => {
    have_plays([play(1, "linux", if fate == :timed_out { "" } else { "a+" }, fate)])
    expect missing_in(output_of("--source 'other: test (*)'")).has(unreported("test (linux)", 0))
      == (fate is :no_report | :timed_out)
  })
}

const rspec_rule = `junit-{shard}: rspec ({shard})`

// In run 1, `rspec (0)` passes a and fails b, and `rspec (1)` passes c and d. In run 2, `rspec (0)`
// passes a.
fn have_rspec_runs_with(last: FakeJob) {
  Peers.jobs = [
    job_on_ubuntu("rspec (0)", "failure"),
    job_on_ubuntu("rspec (1)"),
    job_on_ubuntu("rspec (0)", run: 2),
    last,
  ]
  Peers.artifacts = [
    upload(1, "junit-0", 1, "a+ b-"),
    upload(1, "junit-1", 1, "c+ d+"),
    upload(2, "junit-0", 1, "a+"),
  ]
}

test "a test can move between the shards that a rule declares" {
  with_github(() => {
    have_rspec_runs_with(job_on_ubuntu("rspec (1)", run: 2))
    Peers.artifacts.push(upload(2, "junit-1", 1, "b+ c+"))
    output = output_of("--source '{rspec_rule}'")
    expect stopped_in(output)
      == [Stopped { test: "d", place: "main at commit2, ci.yml: rspec (*) on ubuntu-latest" }]
    expect section_of(output, "Failed once") == []
  })
}

test "the tests of a declared shard that never started haven't stopped" {
  (ending, start) = (each("cancelled", "skipped"), each(Start.no_steps, :no_time, :no_labels))
  with_github(() => {
    have_rspec_runs_with(FakeJob { ..job_on_ubuntu("rspec (1)", ending, run: 2), start })
    output = output_of("--source '{rspec_rule}'")
    expect stopped_in(output) == [] and missing_in(output) == []
    expect section_of(output, "Failed once").first() == "b: failed in 1 job"
  })
}

test "a job isn't a shard if either of two numbers could be its shard's" {
  (rule, platform) = each(
    (`junit-{shard}*: e2e ({shard}, 20)`, "e2e (*, 20)"),
    (`junit-{shard}: e2e (*{shard}*)`, "e2e (12, 20)"),
  )
  with_github(() => {
    Peers.jobs = [job_on_ubuntu("e2e (1, 20)"), job_on_ubuntu("e2e (12, 20)", "failure")]
    Peers.artifacts = [upload(1, "junit-1", 1, "b+"), upload(1, "junit-12", 1, "a-")]
    output = output_of("--source '{rule}'")
    expect missing_in(output) == []
    expect section_of(output, "Failed once").first_items(2)
      == ["a: failed in 1 job", "main at commit1, ci.yml: {platform} on ubuntu-latest"]
  })
}

test "a job that's really named with a star isn't one of the shards" {
  with_github(() => {
    Peers.jobs = [job_on_ubuntu("rspec (0)", "failure"), job_on_ubuntu("rspec (*)", attempt: 2)]
    Peers.artifacts = [upload(1, "junit-0", 1, "a-"), upload(1, "all-*", 2, "a+")]
    output = output_of(repeated("--source", [rspec_rule, `all-{files}: rspec ({files})`]))
    expect output.contains("from 2 jobs.\nNo test both")
  })
}

test "declared shards are judged just as those that are named 1/2 and 2/2" (drawn: DrawnRuns) {
  set_time_limit(120s)
  model = stopped_model.of(drawn)
  options = repeated("--source", [
    `junit-{os}, {n}-attempt-*: test ({os}, {n}/2)`,
    `junit-{os}, {shard}-attempt-*: test ({os}, {shard})`,
  ])
  with_github(() => {
    Peers.runs = model.runs
    have_plays(model.plays)
    named = output_of(options)

    for edit job in Peers.jobs { job.name = job.name.replace("/2)", ")") }
    declared = output_of(options)
    expect declared.replace(", *)", ")").replace("/2)", ")") == named.replace("/2)", ")")
  })
}

test "each rule that covers no artifact of the runs read gets a line, in the order given" {
  with_github(() => {
    // A rule is used even if its artifacts are refused. Only run 1 has examples-linux.
    options = repeated("--source", ["z :  lint", "junit-linux: none", "examples-*: none", "a: *"])
    expect opening_of(output_of("{options} --runs 1 --top 1")) == """
      Read 1 run, with test reports from 2 jobs.
      No test both passed and failed on the same revision and platform.
      No artifact fits --source 'z :  lint'.
      No artifact fits --source 'examples-*: none'.
      No artifact fits --source 'a: *'.
      """
    expect not output_of(options).contains("'examples-*: none'")
  })
}

test "--show-sources shows a wrong guess, and the rule that mends it" {
  with_github(() => {
    Peers.jobs = [job_on_ubuntu("test"), FakeJob { ..job_on_ubuntu("build (linux)"), minutes: 20 }]
    Peers.artifacts = [upload(1, "junit-linux", 1, "a+")]
    expect section_of(output_of("--show-sources"), "Where the reports went")
      == ["ci.yml: junit-linux -> build (linux) on ubuntu-latest: 1 by guess"]
    expect output_of("--source 'junit-*: test' --source 'e2e-*: e2e' --show-sources") == """
      Read 1 run, with test reports from 1 job.
      No test both passed and failed on the same revision and platform.
      No artifact fits --source 'e2e-*: e2e'.

      Where the reports went (1)
        ci.yml: junit-linux -> test on ubuntu-latest: 1 by rule

      """
  })
}

test "--show-sources only adds a last section, which counts expired and set-aside reports too" {
  with_github(() => {
    expect output_of("--source 'junit-win*: test (win*)' --show-sources") == shop_summary + """

      Where the reports went (2)
        ci.yml: junit-linux -> test (linux) on x64: 4 by guess
        ci.yml: junit-windows -> test (windows) on x64: 3 by rule

      """
  })
}

test "--show-sources names each shard, leaves out what was refused, and keeps to --top" {
  with_github(() => {
    Peers.jobs = [2, 10, 1].map(shard => job_on_ubuntu("rspec ({shard})"))
    Peers.artifacts = [2, 10, 1, 0].map(shard => upload(1, "junit-{shard}", 1, "a+"))
    expect output_of("--source '{rspec_rule}' --show-sources --top 2").ends_with("""
      Where the reports went (3)
        ci.yml: junit-1 -> rspec (1) on ubuntu-latest: 1 by rule
        ci.yml: junit-10 -> rspec (10) on ubuntu-latest: 1 by rule
        and 1 more

      """)
  })
}

// In each of three runs, one test fails and then passes in a rerun.
fn have_three_flaky_tests() {
  cases = "Cart::pays+ Cart::adds[1]+ Search::sorts+ MiniCart::opens?"
  (Peers.jobs, Peers.artifacts) = ([], [])
  for (run, test, minutes) in [
    (1, "Cart::pays", 10),
    (2, "Search::sorts", 20),
    (3, "Cart::adds[1]", 5),
  ] {
    Peers.jobs.push(job_on_ubuntu("test", "failure", run: run))
    Peers.jobs.push(FakeJob { ..job_on_ubuntu("test", attempt: 2, run: run), minutes })
    Peers.artifacts.push(upload(run, "junit", 1, cases.replace("{test}+", "{test}-")))
    Peers.artifacts.push(FakeArtifact { ..upload(run, "junit", 2, cases), minute: minutes - 1 })
  }
}

test "--test lists only the chosen tests" {
  with_github(() => {
    have_three_flaky_tests()
    expect output_of("--test 'Cart::*'") == """
      Read 3 runs, with test reports from 6 jobs.

      Flaky, by the rerun time that they caused (2)
        Cart::pays: 10m 00s of reruns, 1 flake in 6 results
          main at commit1, ci.yml: test on ubuntu-latest
            failed job/0
            passed job/1
        Cart::adds[1]: 5m 00s of reruns, 1 flake in 6 results
          main at commit3, ci.yml: test on ubuntu-latest
            failed job/4
            passed job/5

      """
  })
}

test "--top counts only the chosen tests" {
  with_github(() => {
    have_three_flaky_tests()
    expect outline_of(output_of("--test 'Cart::*' --top 1")) == """
      Read 3 runs, with test reports from 6 jobs.

      Flaky, by the rerun time that they caused (2)
        Cart::pays: 10m 00s of reruns, 1 flake in 6 results
        and 1 more
      """
  })
}

test "a test that several patterns fit is listed once, in its usual place" {
  with_github(() => {
    have_three_flaky_tests()
    expect outline_of(output_of("--test '*::pays' --test 'Search::*' --test 'Cart::pays'")) == """
      Read 3 runs, with test reports from 6 jobs.

      Flaky, by the rerun time that they caused (2)
        Search::sorts: 20m 00s of reruns, 1 flake in 6 results
        Cart::pays: 10m 00s of reruns, 1 flake in 6 results
      """
  })
}

test "a test that's always skipped can be chosen" {
  with_github(() => {
    have_three_flaky_tests()
    expect outline_of(output_of("--test 'MiniCart::*'")) == """
      Read 3 runs, with test reports from 6 jobs.
      No chosen test both passed and failed on the same revision and platform.

      Never ran: skipped in every report (1)
        MiniCart::opens
      """
  })
}

test "only the chosen tests are listed as failing or stopped" {
  with_github(() => {
    Peers.jobs = [job_on_ubuntu("test"), job_on_ubuntu("test", "failure", run: 2)]
    Peers.artifacts = [
      upload(1, "junit", 1, "A::x+ A::y+ B::x+ B::y+"),
      upload(2, "junit", 1, "A::x- B::x+"),
    ]
    expect outline_of(output_of("--test 'A::*'")) == """
      Read 2 runs, with test reports from 2 jobs.
      No chosen test both passed and failed on the same revision and platform.

      Failed once, and not run since (1)
        A::x: failed in 1 job

      Stopped running: no pass or failure in the branch's latest whole run, or since (1)
        A::y
      """
    expect outline_of(output_of("--test 'B::*'")) == """
      Read 2 runs, with test reports from 2 jobs.
      No chosen test both passed and failed on the same revision and platform.

      Stopped running: no pass or failure in the branch's latest whole run, or since (1)
        B::y
      """
  })
}

test "an empty pattern is refused, and no server is called" {
  arguments = each("--test ''", "--test=", "--test 'Cart::*' --test ''")
  with_github(() => {
    run = run_command("acme/shop {arguments}")
    expect run.exit_code == 2 and run.stdout == "" and run.stderr.contains("--test")
    expect Peers.respond never called
  })
}

test "a chosen test still shares its rerun time with the tests that aren't chosen" {
  with_github(() => {
    Peers.jobs = [job_on_ubuntu("test", "failure"), job_on_ubuntu("test", attempt: 2)]
    Peers.artifacts = [upload(1, "junit", 1, "a- b-"), upload(1, "junit", 2, "a+ b+")]
    expect section_of(output_of("--test 'a'"), "Flaky").first()
      == "a: 5m 00s of reruns, 1 flake in 2 results"
  })
}

test "whether most of a job's tests failed goes by all of them, chosen or not" {
  with_github(() => {
    Peers.jobs = [job_on_ubuntu("test", "failure"), job_on_ubuntu("test", attempt: 2)]
    failures = "a0- a1- a2- a3- a4- a5- a6- a7- a8- a9-"
    passes = failures.replace("-", "+")
    Peers.artifacts = [upload(1, "junit", 1, failures), upload(1, "junit", 2, passes)]
    output = output_of("--test 'a0'")
    expect section_of(output, "Flaky") == []
    expect section_of(output, "Jobs set aside")
      == ["test: most of its tests failed at once", "job/0"]

    Peers.artifacts[0] = upload(1, "junit", 1, "{failures} {passes.replace("a", "b")}")
    expect output_of("--test 'a*'").contains("Flaky, by the rerun time that they caused (10)")
  })
}

test "--test hides nothing that went wrong with a job or a report, and keeps the exit code" {
  with_github(() => {
    Peers.broken_path = "artifacts/5/zip"
    all = run_command("acme/shop --show-sources")
    chosen = run_command("acme/shop --show-sources --test tax")
    expect all.exit_code == 3 and chosen.exit_code == 3
    expect chosen.stdout.lines()[..2] == all.stdout.lines()[..2]
    for heading in ["Jobs set aside", "Missing results", "Where the reports went"] {
      expect section_of(chosen.stdout, heading) == section_of(all.stdout, heading)
      expect section_of(chosen.stdout, heading) != []
    }
  })
}

test "each pattern that fits no test gets a line, in the order given" {
  with_github(() => {
    have_three_flaky_tests()
    options = repeated("--test", ["pays", "Cart::adds[1]", "cart::*", "Cart::pay?"])
    expect outline_of(output_of(options)) == """
      Read 3 runs, with test reports from 6 jobs.
      No test fits --test 'pays'.
      No test fits --test 'cart::*'.
      No test fits --test 'Cart::pay?'.

      Flaky, by the rerun time that they caused (1)
        Cart::adds[1]: 5m 00s of reruns, 1 flake in 6 results
      """
  })
}

test "the lines on patterns follow all other opening lines, whatever --top is" {
  with_github(() => {
    Peers.broken_path = "artifacts/5/zip"
    run = run_command("acme/shop --test z --test -a --test z --source 'e2e: e2e' --top 1")
    expect run.exit_code == 3 and opening_of(run.stdout) == """
      Read 2 runs, with test reports from 4 jobs.
      Some downloads failed, so these findings are incomplete.
      No chosen test both passed and failed on the same revision and platform.
      No artifact fits --source 'e2e: e2e'.
      No test fits --test 'z'.
      No test fits --test '-a'.
      No test fits --test 'z'.
      """
  })
}

test "a pattern is used by a test that only passes, but not by one in a job that's set aside" {
  with_github(() => {
    Peers.jobs = [job_on_ubuntu("test"), job_on_ubuntu("test", "lost", run: 2)]
    Peers.artifacts = [upload(1, "junit", 1, "fine+"), upload(2, "junit", 1, "lost+")]
    expect opening_of(output_of("--test 'fine' --test 'lost'")) == """
      Read 2 runs, with test reports from 1 job.
      No chosen test both passed and failed on the same revision and platform.
      No test fits --test 'lost'.
      """
  })
}

test "with no results to judge, even a star fits no test" {
  with_github(() => {
    expect opening_of(output_of("--test '*' --artifact other")) == """
      Read 2 runs, with test reports from 0 jobs.
      There are no results to judge. Does --artifact match the reports' names?
      No test fits --test '*'.
      """
  })
}

// The 12 tests of one shard, each with this mark.
fn shard_cases(shard: Int, mark: Str) -> Text {
  List.filled_by(12, at => "S{shard}::t{at}{mark}").join(" ")
}

// All of shard 1's tests fail in attempt 1. `merge` starts `delay` minutes after the shards, which
// take 10, and has `merged` for shard 1. Attempt 2 reruns that shard, which passes, and `merge`.
fn have_merged_shards(delay: Int, merged: Str) {
  others = "{shard_cases(2, "+")} {shard_cases(3, "+")}"
  Peers.jobs = [
    job_on_ubuntu("test (1/3)", "failure"),
    job_on_ubuntu("test (2/3)"),
    job_on_ubuntu("test (3/3)"),
    FakeJob { ..job_on_ubuntu("merge"), delay },
    job_on_ubuntu("test (1/3)", attempt: 2),
    FakeJob { ..job_on_ubuntu("test (2/3)", attempt: 2), ran_in: 1 },
    FakeJob { ..job_on_ubuntu("test (3/3)", attempt: 2), ran_in: 1 },
    FakeJob { ..job_on_ubuntu("merge", attempt: 2), delay: 11 },
  ]
  Peers.artifacts = [
    upload(1, "junit-1", 1, shard_cases(1, "-")),
    upload(1, "junit-2", 1, shard_cases(2, "+")),
    upload(1, "junit-3", 1, shard_cases(3, "+")),
    FakeArtifact { ..upload(1, "junit-merged", 1, "{merged} {others}"), minute: delay + 9 },
    upload(1, "junit-1", 2, shard_cases(1, "+")),
    FakeArtifact { ..upload(1, "junit-merged", 2, "{shard_cases(1, "+")} {others}"), minute: 20 },
  ]
}

test "a merged report doesn't blame tests for a shard's bad machine" {
  delay = each(10, 11)
  with_github(() => {
    have_merged_shards(delay, shard_cases(1, "-"))
    expect output_of() == """
      Read 1 run, with test reports from 4 jobs.
      No test both passed and failed on the same revision and platform.

      Jobs set aside (2)
        test (1/3): most of its tests failed at once
            job/0
        merge: it repeats the failures of a job that was set aside
            job/3

      """
  })
}

test "a job counts if it began before the bad machine's job ended, or passed one of its failures" {
  (delay, first, flaky) = each((9, "S1::t0-", 12), (11, "S1::t0+", 11))
  with_github(() => {
    have_merged_shards(delay, shard_cases(1, "-").replace("S1::t0-", first))
    output = output_of()
    expect output.contains("from 5 jobs.\n\nFlaky, by the rerun time that they caused ({flaky})\n")
    expect section_of(output, "Jobs set aside")
      == ["test (1/3): most of its tests failed at once", "job/0"]
  })
}

// Each run has one job, `test`, with one of these reports.
fn have_reports(reports: [Text], ending: Str = "success") {
  Peers.jobs = List.filled_by(reports.size, at => job_on_ubuntu("test", ending, run: at + 1))
  Peers.artifacts = List.filled_by(reports.size, at => upload(at + 1, "junit", 1, reports[at]))
}

test "a test that keeps being retried is unclear, however often it passes later" {
  options = each("", "--test 'A::x'")
  with_github(() => {
    have_reports(List.filled_by(10, at => if at % 2 == 0 { "A::x- A::x+" } else { "A::x+" }))
    expect output_of(options) == """
      Read 10 runs, with test reports from 10 jobs.

      Unclear: passed and failed in one job, so it was retried or shares its name (1)
        A::x: failed in 5 jobs
          main at commit9, ci.yml: test on ubuntu-latest
            failed job/8
            failed job/6
            failed job/4

      """
  })
}

test "a test that was retried, and has broken since, is listed as both" {
  with_github(() => {
    have_reports(["A::x- A::x+ A::y+", "A::x- A::y+", "A::x- A::y+"])
    expect outline_of(output_of()) == """
      Read 3 runs, with test reports from 3 jobs.

      Broken: failed at least twice, and not passed since (1)
        A::x: failed in 2 jobs

      Unclear: passed and failed in one job, so it was retried or shares its name (1)
        A::x: failed in 1 job
      """
    expect output_of("--test 'A::y'") == """
      Read 3 runs, with test reports from 3 jobs.
      No chosen test both passed and failed on the same revision and platform.

      """
  })
}

// Run 1 passes CartTest::pays and B::o. Each later run fails, and its `junit` has these files.
fn have_failed_runs(count: Size, files: [Text]) {
  Peers.jobs = [job_on_ubuntu("test")]
  Peers.artifacts = [upload(1, "junit", 1, "CartTest::pays+ B::o+")]
  for run in 2..2 + count {
    stamped = files.map(file => file.replace("STAMP", "{run}"))
    archive = zip_of(stamped.map(file => ("junit.xml", file[..])))
    Peers.jobs.push(job_on_ubuntu("test", "failure", run: run))
    Peers.artifacts.push(FakeArtifact { run, name: "junit", attempt: 1, archive })
  }
}

// A report with a pass of B::o, and then `rest`.
fn report_with(rest: Str) -> Text {
  "<testsuite timestamp='STAMP'><testcase classname='B' name='o'/>{rest}</testsuite>"
}

const failed_setup =
  `<testcase name="" classname="CartTest"><error message="BeforeAll"/></testcase>`

test "a failed class setup is listed as missing, and its tests haven't stopped" {
  (rest, group) = each(
    (failed_setup, "CartTest"),
    (`<testsuite name="Checkout"><error message="BeforeAll"/></testsuite>`, "Checkout"),
  )
  with_github(() => {
    have_failed_runs(2, [report_with(rest)])
    expect output_of() == """
      Read 3 runs, with test reports from 3 jobs.
      No test both passed and failed on the same revision and platform.

      Missing results, which don't count as passes (2)
        junit: a failure in {group} names no test
            job/2
        junit: a failure in {group} names no test
            job/1

      """
  })
}

test "a nameless case that passes is ignored" {
  with_github(() => {
    have_failed_runs(2, [report_with(`<testcase name="" classname="CartTest"></testcase>`)])
    output = output_of()
    expect missing_in(output) == []
      and stopped_in(output).map(each => each.test) == ["CartTest::pays"]
  })
}

// Something that a report may have. If it's a failure that names no test, `class` is its class.
table Part      | class: Text? | xml: Text {
  named_failure | none         | `<testcase classname="B" name="f"><error/></testcase>`
  passed        | none         | `<testcase classname="C"/>`
  skipped       | none         | `<testcase name=""><skipped/></testcase>`
  retried       | none         | `<testcase name=""><flakyFailure/></testcase>`
  printed       | none         | `<system-out><error/></system-out>`
  empty_name    | "C"          | `<testcase classname="C" name=""><failure/></testcase>`
  no_name       | "D"          | `<testcase classname="D"><error/></testcase>`
  stated        | "E"          | `<testcase classname="E" status="failed"/>`
  no_class      | ""           | `<testcase><error/></testcase>`
  suite_error   | ""           | `<error message="BeforeAll">trace</error>`
  suite_failure | ""           | `<failure/>`
}

// A part is in the outer suite, which has no name, or in a suite of its own.
data Placed { part: Part, is_in_named_suite: Bool }
type PlacedParts = List<Placed> where it.size <= 3
data DrawnFile { parts: PlacedParts, is_cut_off: Bool }
type DrawnFiles = List<DrawnFile> where 1 <= it.size <= 2

fn DrawnFile.xml(self) -> Text {
  parts = @parts.map(each => {
    if each.is_in_named_suite {
      "<testsuite name='S'>{each.part.xml}</testsuite>"
    } else {
      each.part.xml
    }
  })

  whole = report_with(parts.join(""))
  if @is_cut_off { whole.trim_suffix("</testsuite>") } else { whole }
}

// What the output has to say of a part.
fn Placed.notice(self) -> Text? {
  class = try @part.class
  if class != "" { return "a failure in {class} names no test" }
  if @is_in_named_suite { "a failure in S names no test" } else { "a failure names no test" }
}

test "a report's first failure that names no test is listed, once, and stops no test" (
  files: DrawnFiles,
) {
  parts = files.flat_map(file => file.parts)
  var notices = parts.filter_map(each => each.notice())
  if files.any(file => file.is_cut_off) {
    notices.push("the report is cut off, so only its complete results count")
  }

  with_github(() => {
    have_failed_runs(1, files.map(file => file.xml()))
    output = output_of()
    expect missing_in(output) == notices.first_items(1).map(notice => "junit: {notice} at job/1")
    expect stopped_in(output).is_empty() == not notices.is_empty()
    expect output.contains("B::f: failed in 1 job")
      == parts.any(each => each.part == :named_failure)
  })
}

test "two jobs of one name aren't compared, though they're rerun singly" {
  with_github(() => {
    // Each attempt lists Python 3.8's job, and then 3.12's.
    Peers.jobs = [
      job_on_ubuntu("test", "failure"),
      job_on_ubuntu("test", "failure"),
      FakeJob { ..job_on_ubuntu("test", "failure", attempt: 2), ran_in: 1 },
      job_on_ubuntu("test", attempt: 2),
      job_on_ubuntu("test", "failure", attempt: 3),
      FakeJob { ..job_on_ubuntu("test", attempt: 3), ran_in: 2 },
    ]
    Peers.artifacts = [
      upload(1, "junit-3.8-attempt-1", 1, "A::x- A::y+"),
      upload(1, "junit-3.12-attempt-1", 1, "A::x+ A::y-"),
      upload(1, "junit-3.12-attempt-2", 2, "A::x+ A::y+"),
      upload(1, "junit-3.8-attempt-3", 3, "A::x- A::y+"),
    ]
    output = output_of()
    reason = "test: another job has the same name, so its platform is unknown"
    expect not output.contains("A::")
    expect section_of(output, "Jobs set aside") == [reason, "job/3", reason, "job/4"]
  })
}

test "workflows whose names differ only after an @ are two platforms" {
  with_github(() => {
    have_reports(["A::x-", "A::x+", "A::x-", "A::x+"])
    for run in 1..=4 {
      workflow = if run % 2 == 1 { "python@3.8.yml" } else { "python@3.12.yml" }
      Peers.runs[run] = FakeRun { commit: "commit{(run + 1) / 2}", workflow }
    }

    expect output_of() == """
      Read 4 runs, with test reports from 4 jobs.
      No test both passed and failed on the same revision and platform.

      Broken: failed at least twice, and not passed since (1)
        A::x: failed in 2 jobs
          main at commit2, python@3.8.yml: test on ubuntu-latest
            failed job/2
            failed job/0

      """
  })
}

test "a ref after a workflow's file name is left out" {
  with_github(() => {
    have_reports(["A::x-", "A::x+"])
    Peers.runs[1] = FakeRun { commit: "commit1", workflow: "ci.yml@main" }
    Peers.runs[2] = FakeRun { commit: "commit1", workflow: "ci.yml@refs/heads/main" }
    expect section_of(output_of(), "Flaky").first_items(2) == [
      "A::x: 0s of reruns, 1 flake in 2 results",
      "main at commit1, ci.yml: test on ubuntu-latest",
    ]
  })
}

test "--workflow reads only that workflow's runs" {
  with_github(() => {
    have_reports(["T::a-", "T::b-"], "failure")
    Peers.runs[2] = FakeRun { commit: "commit2", workflow: "night.yml" }
    expect outline_of(output_of("--workflow ci.yml")) == """
      Read 1 run, with test reports from 1 job.
      No test both passed and failed on the same revision and platform.

      Failed once, and not run since (1)
        T::a: failed in 1 job
      """
  })
}

test "with no --artifact, only the artifacts that are named as test reports are downloaded" {
  with_github(() => {
    Peers.jobs = [job_on_ubuntu("test", "failure")]
    Peers.artifacts = [
      upload(1, "JUnit", 1, "T::a-"),
      upload(1, "Test_Results", 1, "T::b-"),
      upload(1, "my-test-report", 1, "T::c-"),
      upload(1, "testresults", 1, "T::d-"),
      upload(1, "coverage", 1, "T::e-"),
    ]
    expect outline_of(output_of()) == """
      Read 1 run, with test reports from 1 job.
      No test both passed and failed on the same revision and platform.

      Failed once, and not run since (3)
        T::a: failed in 1 job
        T::b: failed in 1 job
        T::c: failed in 1 job
      """
    expect Peers.downloads == [0, 1, 2]
  })
}

test "a merge queue's run is the same revision as a push of its commit, and a manual run isn't" {
  with_github(() => {
    have_reports(["T::a-", "T::a+"])
    Peers.jobs[0].ending = "failure"
    Peers.runs[2] = FakeRun { commit: "commit1", event: "merge_group" }
    expect outline_of(output_of()) == """
      Read 2 runs, with test reports from 2 jobs.

      Flaky, by the rerun time that they caused (1)
        T::a: 0s of reruns, 1 flake in 2 results
      """

    Peers.runs[2].event = "workflow_dispatch"
    expect output_of() == """
      Read 2 runs, with test reports from 2 jobs.
      No test both passed and failed on the same revision and platform.

      """
  })
}

test "a job is set aside if it failed its setup or hasn't finished, and not if it's neutral" {
  with_github(() => {
    have_reports(["T::a-", "T::b-", "T::c-", "T::d-"], "failure")
    Peers.jobs[0].step = "Initialize containers"
    Peers.jobs[1].ending = "startup_failure"
    Peers.jobs[2].ending = none
    Peers.jobs[3].ending = "neutral"
    expect output_of() == """
      Read 4 runs, with test reports from 1 job.
      No test both passed and failed on the same revision and platform.

      Failed once, and not run since (1)
        T::d: failed in 1 job
          main at commit4, ci.yml: test on ubuntu-latest
            failed job/3

      Jobs set aside (3)
        test: it hasn't finished
            job/2
        test: the machine couldn't be set up
            job/1
        test: the machine couldn't be set up
            job/0

      """
  })
}

test "a job counts though its fork, branch, runner and page aren't known" {
  with_github(() => {
    have_reports(["T::a-"], "failure")
    Peers.runs[1] = FakeRun { commit: "commit1", branch: none, repository: none }
    Peers.jobs[0].labels = []
    Peers.jobs[0].has_url = false
    expect section_of(output_of(), "Failed once") == [
      "T::a: failed in 1 job",
      "a deleted fork:no branch at commit1, ci.yml: test on a runner group",
      "failed run/1/attempts/1",
    ]
  })
}

test "a shared name gives way to a job's own mass failure as its reason, but not to a repeated one" {
  with_github(() => {
    Peers.jobs = ["test", "test", "merge", "merge"].map(name => job_on_ubuntu(name))
    Peers.jobs.push(job_on_ubuntu("test", "failure", attempt: 2))
    Peers.jobs.push(FakeJob { ..job_on_ubuntu("merge", attempt: 2), delay: 11 })
    merged = "{shard_cases(1, "-")} {shard_cases(2, "+")} {shard_cases(3, "+")}"
    Peers.artifacts = [
      upload(1, "junit-attempt-2", 2, shard_cases(1, "-")),
      FakeArtifact { ..upload(1, "junit-merge-attempt-2", 2, merged), minute: 20 },
    ]
    expect outline_of(output_of()) == """
      Read 1 run, with test reports from 0 jobs.
      There are no results to judge. Does --artifact match the reports' names?

      Jobs set aside (2)
        test: most of its tests failed at once
        merge: another job has the same name, so its platform is unknown
      """
  })
}

test "an archive that arrives damaged is asked for just once more" {
  (cut_downloads, heading, entry) = each(
    (1, "Failed once, and not run since", "T::a: failed in 1 job"),
    (99, "Missing results, which don't count as passes", "junit: the archive is damaged"),
  )
  with_github(() => {
    have_reports(["T::a-"], "failure")
    Peers.artifacts[0].cut_downloads = cut_downloads
    expect outline_of(output_of()).cut_text("\n\n").1 == "{heading} (1)\n  {entry}"
    expect Peers.downloads == [0, 0]
  })
}

test "output that's lost to a full disk is an error" {
  with_github(() => {
    have_reports(["T::a-"], "failure")
    Stdout.flush.answer_next(:failed(:full))
    run = run_command("acme/shop")
    expect run.exit_code == 1 and run.stderr.starts_with("flaky: the output is incomplete: ")
  })
}
