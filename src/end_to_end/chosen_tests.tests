// The patterns that --test gives.
import server/scenarios { Peers, run_command }
import ../fake_github { FakeArtifact, FakeJob, upload }
import ../main { job_on_ubuntu, output_of, repeated, shop, with_github }
import ../printed { opening_of, outline_of, section_of }

with scenarios
with Peers = shop()

// In each of three runs, one test fails and then passes in a rerun.
fn have_three_flaky_tests() {
  cases = "Cart::pays+ Cart::adds[1]+ Search::sorts+ MiniCart::opens?"
  (Peers.jobs, Peers.artifacts) = ([], [])
  for (run, test, minutes) in [
    (1, "Cart::pays", 10),
    (2, "Search::sorts", 20),
    (3, "Cart::adds[1]", 5),
  ] {
    Peers.jobs.push(job_on_ubuntu("test", "failure", run: run))
    Peers.jobs.push(FakeJob { ..job_on_ubuntu("test", attempt: 2, run: run), minutes })
    Peers.artifacts.push(upload(run, "junit", 1, cases.replace("{test}+", "{test}-")))
    Peers.artifacts.push(FakeArtifact { ..upload(run, "junit", 2, cases), minute: minutes - 1 })
  }
}

test "--test lists only the chosen tests" {
  with_github(() => {
    have_three_flaky_tests()
    expect output_of("--test 'Cart::*'") == """
      Read 3 runs, with test reports from 6 jobs.

      Flaky, by the rerun time that they caused (2)
        Cart::pays: 10m 00s of reruns, 1 flake in 6 results
          main at commit1, ci.yml: test on ubuntu-latest
            failed job/0
            passed job/1
        Cart::adds[1]: 5m 00s of reruns, 1 flake in 6 results
          main at commit3, ci.yml: test on ubuntu-latest
            failed job/4
            passed job/5

      """
  })
}

test "--top counts only the chosen tests" {
  with_github(() => {
    have_three_flaky_tests()
    expect outline_of(output_of("--test 'Cart::*' --top 1")) == """
      Read 3 runs, with test reports from 6 jobs.

      Flaky, by the rerun time that they caused (2)
        Cart::pays: 10m 00s of reruns, 1 flake in 6 results
        and 1 more
      """
  })
}

test "a test that several patterns fit is listed once, in its usual place" {
  with_github(() => {
    have_three_flaky_tests()
    expect outline_of(output_of("--test '*::pays' --test 'Search::*' --test 'Cart::pays'")) == """
      Read 3 runs, with test reports from 6 jobs.

      Flaky, by the rerun time that they caused (2)
        Search::sorts: 20m 00s of reruns, 1 flake in 6 results
        Cart::pays: 10m 00s of reruns, 1 flake in 6 results
      """
  })
}

test "a test that's always skipped can be chosen" {
  with_github(() => {
    have_three_flaky_tests()
    expect outline_of(output_of("--test 'MiniCart::*'")) == """
      Read 3 runs, with test reports from 6 jobs.
      No chosen test both passed and failed on the same revision and platform.

      Never ran: skipped in every report (1)
        MiniCart::opens
      """
  })
}

test "only the chosen tests are listed as failing or stopped" {
  with_github(() => {
    Peers.jobs = [job_on_ubuntu("test"), job_on_ubuntu("test", "failure", run: 2)]
    Peers.artifacts = [
      upload(1, "junit", 1, "A::x+ A::y+ B::x+ B::y+"),
      upload(2, "junit", 1, "A::x- B::x+"),
    ]
    expect outline_of(output_of("--test 'A::*'")) == """
      Read 2 runs, with test reports from 2 jobs.
      No chosen test both passed and failed on the same revision and platform.

      Failed once, and not run since (1)
        A::x: failed in 1 job

      Stopped running: no pass or failure in the branch's latest whole run, or since (1)
        A::y
      """
    expect outline_of(output_of("--test 'B::*'")) == """
      Read 2 runs, with test reports from 2 jobs.
      No chosen test both passed and failed on the same revision and platform.

      Stopped running: no pass or failure in the branch's latest whole run, or since (1)
        B::y
      """
  })
}

test "an empty pattern is refused, and no server is called" {
  arguments = each("--test ''", "--test=", "--test 'Cart::*' --test ''")
  with_github(() => {
    run = run_command("acme/shop {arguments}")
    expect run.exit_code == 2 and run.stdout == "" and run.stderr.contains("--test")
    expect Peers.respond never called
  })
}

test "a chosen test still shares its rerun time with the tests that aren't chosen" {
  with_github(() => {
    Peers.jobs = [job_on_ubuntu("test", "failure"), job_on_ubuntu("test", attempt: 2)]
    Peers.artifacts = [upload(1, "junit", 1, "a- b-"), upload(1, "junit", 2, "a+ b+")]
    expect section_of(output_of("--test 'a'"), "Flaky").first()
      == "a: 5m 00s of reruns, 1 flake in 2 results"
  })
}

test "whether most of a job's tests failed goes by all of them, chosen or not" {
  with_github(() => {
    Peers.jobs = [job_on_ubuntu("test", "failure"), job_on_ubuntu("test", attempt: 2)]
    failures = "a0- a1- a2- a3- a4- a5- a6- a7- a8- a9-"
    passes = failures.replace("-", "+")
    Peers.artifacts = [upload(1, "junit", 1, failures), upload(1, "junit", 2, passes)]
    output = output_of("--test 'a0'")
    expect section_of(output, "Flaky") == []
    expect section_of(output, "Jobs set aside")
      == ["test: most of its tests failed at once", "job/0"]

    Peers.artifacts[0] = upload(1, "junit", 1, "{failures} {passes.replace("a", "b")}")
    expect output_of("--test 'a*'").contains("Flaky, by the rerun time that they caused (10)")
  })
}

test "--test hides nothing that went wrong with a job or a report, and keeps the exit code" {
  with_github(() => {
    Peers.broken_path = "artifacts/5/zip"
    all = run_command("acme/shop --show-sources")
    chosen = run_command("acme/shop --show-sources --test tax")
    expect all.exit_code == 3 and chosen.exit_code == 3
    expect chosen.stdout.lines()[..2] == all.stdout.lines()[..2]
    for heading in ["Jobs set aside", "Missing results", "Where the reports went"] {
      expect section_of(chosen.stdout, heading) == section_of(all.stdout, heading)
      expect section_of(chosen.stdout, heading) != []
    }
  })
}

test "each pattern that fits no test gets a line, in the order given" {
  with_github(() => {
    have_three_flaky_tests()
    options = repeated("--test", ["pays", "Cart::adds[1]", "cart::*", "Cart::pay?"])
    expect outline_of(output_of(options)) == """
      Read 3 runs, with test reports from 6 jobs.
      No test fits --test 'pays'.
      No test fits --test 'cart::*'.
      No test fits --test 'Cart::pay?'.

      Flaky, by the rerun time that they caused (1)
        Cart::adds[1]: 5m 00s of reruns, 1 flake in 6 results
      """
  })
}

test "the lines on patterns follow all other opening lines, whatever --top is" {
  with_github(() => {
    Peers.broken_path = "artifacts/5/zip"
    run = run_command("acme/shop --test z --test -a --test z --source 'e2e: e2e' --top 1")
    expect run.exit_code == 3 and opening_of(run.stdout) == """
      Read 2 runs, with test reports from 4 jobs.
      Some downloads failed, so these findings are incomplete.
      No chosen test both passed and failed on the same revision and platform.
      No artifact fits --source 'e2e: e2e'.
      No test fits --test 'z'.
      No test fits --test '-a'.
      No test fits --test 'z'.
      """
  })
}

test "a pattern is used by a test that only passes, but not by one in a job that's set aside" {
  with_github(() => {
    Peers.jobs = [job_on_ubuntu("test"), job_on_ubuntu("test", "lost", run: 2)]
    Peers.artifacts = [upload(1, "junit", 1, "fine+"), upload(2, "junit", 1, "lost+")]
    expect opening_of(output_of("--test 'fine' --test 'lost'")) == """
      Read 2 runs, with test reports from 1 job.
      No chosen test both passed and failed on the same revision and platform.
      No test fits --test 'lost'.
      """
  })
}

test "with no results to judge, even a star fits no test" {
  with_github(() => {
    expect opening_of(output_of("--test '*' --artifact other")) == """
      Read 2 runs, with test reports from 0 jobs.
      There are no results to judge. Does --artifact match the reports' names?
      No test fits --test '*'.
      """
  })
}
