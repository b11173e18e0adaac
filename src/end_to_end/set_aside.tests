// Jobs whose results don't count, and the reason that's given for each.
import server/scenarios { Peers }
import ../fake_github { FakeArtifact, FakeJob, upload }
import ../main { have_reports, job_on_ubuntu, output_of, shop, with_github }
import ../printed { outline_of, section_of }

with scenarios
with Peers = shop()

// The 12 tests of one shard, each with this mark.
fn shard_cases(shard: Int, mark: Str) -> Text {
  List.filled_by(12, at => "S{shard}::t{at}{mark}").join(" ")
}

// All of shard 1's tests fail in attempt 1. `merge` starts `delay` minutes after the shards, which
// take 10, and has `merged` for shard 1. Attempt 2 reruns that shard, which passes, and `merge`.
fn have_merged_shards(delay: Int, merged: Str) {
  others = "{shard_cases(2, "+")} {shard_cases(3, "+")}"
  Peers.jobs = [
    job_on_ubuntu("test (1/3)", "failure"),
    job_on_ubuntu("test (2/3)"),
    job_on_ubuntu("test (3/3)"),
    FakeJob { ..job_on_ubuntu("merge"), delay },
    job_on_ubuntu("test (1/3)", attempt: 2),
    FakeJob { ..job_on_ubuntu("test (2/3)", attempt: 2), ran_in: 1 },
    FakeJob { ..job_on_ubuntu("test (3/3)", attempt: 2), ran_in: 1 },
    FakeJob { ..job_on_ubuntu("merge", attempt: 2), delay: 11 },
  ]
  Peers.artifacts = [
    upload(1, "junit-1", 1, shard_cases(1, "-")),
    upload(1, "junit-2", 1, shard_cases(2, "+")),
    upload(1, "junit-3", 1, shard_cases(3, "+")),
    FakeArtifact { ..upload(1, "junit-merged", 1, "{merged} {others}"), minute: delay + 9 },
    upload(1, "junit-1", 2, shard_cases(1, "+")),
    FakeArtifact { ..upload(1, "junit-merged", 2, "{shard_cases(1, "+")} {others}"), minute: 20 },
  ]
}

test "a job is set aside if it failed its setup or hasn't finished, and not if it's neutral" {
  with_github(() => {
    have_reports(["T::a-", "T::b-", "T::c-", "T::d-"], "failure")
    Peers.jobs[0].step = "Initialize containers"
    Peers.jobs[1].ending = "startup_failure"
    Peers.jobs[2].ending = none
    Peers.jobs[3].ending = "neutral"
    expect output_of() == """
      Read 4 runs, with test reports from 1 job.
      No test both passed and failed on the same revision and platform.

      Failed once, and not run since (1)
        T::d: failed in 1 job
          main at commit4, ci.yml: test on ubuntu-latest
            failed job/3

      Jobs set aside (3)
        test: it hasn't finished
            job/2
        test: the machine couldn't be set up
            job/1
        test: the machine couldn't be set up
            job/0

      """
  })
}

test "a merged report doesn't blame tests for a shard's bad machine" {
  delay = each(10, 11)
  with_github(() => {
    have_merged_shards(delay, shard_cases(1, "-"))
    expect output_of() == """
      Read 1 run, with test reports from 4 jobs.
      No test both passed and failed on the same revision and platform.

      Jobs set aside (2)
        test (1/3): most of its tests failed at once
            job/0
        merge: it repeats the failures of a job that was set aside
            job/3

      """
  })
}

test "a job counts if it began before the bad machine's job ended, or passed one of its failures" {
  (delay, first, flaky) = each((9, "S1::t0-", 12), (11, "S1::t0+", 11))
  with_github(() => {
    have_merged_shards(delay, shard_cases(1, "-").replace("S1::t0-", first))
    output = output_of()
    expect output.contains("from 5 jobs.\n\nFlaky, by the rerun time that they caused ({flaky})\n")
    expect section_of(output, "Jobs set aside")
      == ["test (1/3): most of its tests failed at once", "job/0"]
  })
}

test "two jobs of one name aren't compared, though they're rerun singly" {
  with_github(() => {
    // Each attempt lists Python 3.8's job, and then 3.12's.
    Peers.jobs = [
      job_on_ubuntu("test", "failure"),
      job_on_ubuntu("test", "failure"),
      FakeJob { ..job_on_ubuntu("test", "failure", attempt: 2), ran_in: 1 },
      job_on_ubuntu("test", attempt: 2),
      job_on_ubuntu("test", "failure", attempt: 3),
      FakeJob { ..job_on_ubuntu("test", attempt: 3), ran_in: 2 },
    ]
    Peers.artifacts = [
      upload(1, "junit-3.8-attempt-1", 1, "A::x- A::y+"),
      upload(1, "junit-3.12-attempt-1", 1, "A::x+ A::y-"),
      upload(1, "junit-3.12-attempt-2", 2, "A::x+ A::y+"),
      upload(1, "junit-3.8-attempt-3", 3, "A::x- A::y+"),
    ]
    output = output_of()
    reason = "test: another job has the same name, so its platform is unknown"
    expect not output.contains("A::")
    expect section_of(output, "Jobs set aside") == [reason, "job/3", reason, "job/4"]
  })
}

test "a shared name gives way to a job's own mass failure as its reason, but not to a repeated one" {
  with_github(() => {
    Peers.jobs = ["test", "test", "merge", "merge"].map(name => job_on_ubuntu(name))
    Peers.jobs.push(job_on_ubuntu("test", "failure", attempt: 2))
    Peers.jobs.push(FakeJob { ..job_on_ubuntu("merge", attempt: 2), delay: 11 })
    merged = "{shard_cases(1, "-")} {shard_cases(2, "+")} {shard_cases(3, "+")}"
    Peers.artifacts = [
      upload(1, "junit-attempt-2", 2, shard_cases(1, "-")),
      FakeArtifact { ..upload(1, "junit-merge-attempt-2", 2, merged), minute: 20 },
    ]
    expect outline_of(output_of()) == """
      Read 1 run, with test reports from 0 jobs.
      There are no results to judge. Does --artifact match the reports' names?

      Jobs set aside (2)
        test: most of its tests failed at once
        merge: another job has the same name, so its platform is unknown
      """
  })
}
