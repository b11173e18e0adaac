// The shards that a --source rule declares with {shard}.
import server/scenarios { Peers }
import ../fake_github { FakeJob, Start, upload }
import ../main { have_plays, job_on_ubuntu, output_of, repeated, shop, with_github }
import ../printed { Stopped, missing_in, section_of, stopped_in }
import ../stopped_model { DrawnRuns }

with scenarios
with Peers = shop()

const rspec_rule = `junit-{shard}: rspec ({shard})`

// In run 1, `rspec (0)` passes a and fails b, and `rspec (1)` passes c and d. In run 2, `rspec (0)`
// passes a.
fn have_rspec_runs_with(last: FakeJob) {
  Peers.jobs = [
    job_on_ubuntu("rspec (0)", "failure"),
    job_on_ubuntu("rspec (1)"),
    job_on_ubuntu("rspec (0)", run: 2),
    last,
  ]
  Peers.artifacts = [
    upload(1, "junit-0", 1, "a+ b-"),
    upload(1, "junit-1", 1, "c+ d+"),
    upload(2, "junit-0", 1, "a+"),
  ]
}

test "a test can move between the shards that a rule declares" {
  with_github(() => {
    have_rspec_runs_with(job_on_ubuntu("rspec (1)", run: 2))
    Peers.artifacts.push(upload(2, "junit-1", 1, "b+ c+"))
    output = output_of("--source '{rspec_rule}'")
    expect stopped_in(output)
      == [Stopped { test: "d", place: "main at commit2, ci.yml: rspec (*) on ubuntu-latest" }]
    expect section_of(output, "Failed once") == []
  })
}

test "the tests of a declared shard that never started haven't stopped" {
  (ending, start) = (each("cancelled", "skipped"), each(Start.no_steps, :no_time, :no_labels))
  with_github(() => {
    have_rspec_runs_with(FakeJob { ..job_on_ubuntu("rspec (1)", ending, run: 2), start })
    output = output_of("--source '{rspec_rule}'")
    expect stopped_in(output) == [] and missing_in(output) == []
    expect section_of(output, "Failed once").first() == "b: failed in 1 job"
  })
}

test "a job isn't a shard if either of two numbers could be its shard's" {
  (rule, platform) = each(
    (`junit-{shard}*: e2e ({shard}, 20)`, "e2e (*, 20)"),
    (`junit-{shard}: e2e (*{shard}*)`, "e2e (12, 20)"),
  )
  with_github(() => {
    Peers.jobs = [job_on_ubuntu("e2e (1, 20)"), job_on_ubuntu("e2e (12, 20)", "failure")]
    Peers.artifacts = [upload(1, "junit-1", 1, "b+"), upload(1, "junit-12", 1, "a-")]
    output = output_of("--source '{rule}'")
    expect missing_in(output) == []
    expect section_of(output, "Failed once").first_items(2)
      == ["a: failed in 1 job", "main at commit1, ci.yml: {platform} on ubuntu-latest"]
  })
}

test "a job that's really named with a star isn't one of the shards" {
  with_github(() => {
    Peers.jobs = [job_on_ubuntu("rspec (0)", "failure"), job_on_ubuntu("rspec (*)", attempt: 2)]
    Peers.artifacts = [upload(1, "junit-0", 1, "a-"), upload(1, "all-*", 2, "a+")]
    output = output_of(repeated("--source", [rspec_rule, `all-{files}: rspec ({files})`]))
    expect output.contains("from 2 jobs.\nNo test both")
  })
}

test "declared shards are judged just as those that are named 1/2 and 2/2" (drawn: DrawnRuns) {
  set_time_limit(120s)
  model = stopped_model.of(drawn)
  options = repeated("--source", [
    `junit-{os}, {n}-attempt-*: test ({os}, {n}/2)`,
    `junit-{os}, {shard}-attempt-*: test ({os}, {shard})`,
  ])
  with_github(() => {
    Peers.runs = model.runs
    have_plays(model.plays)
    named = output_of(options)

    for edit job in Peers.jobs { job.name = job.name.replace("/2)", ")") }
    declared = output_of(options)
    expect declared.replace(", *)", ")").replace("/2)", ")") == named.replace("/2)", ")")
  })
}

test "--show-sources names each shard, leaves out what was refused, and keeps to --top" {
  with_github(() => {
    Peers.jobs = [2, 10, 1].map(shard => job_on_ubuntu("rspec ({shard})"))
    Peers.artifacts = [2, 10, 1, 0].map(shard => upload(1, "junit-{shard}", 1, "a+"))
    expect output_of("--source '{rspec_rule}' --show-sources --top 2").ends_with("""
      Where the reports went (3)
        ci.yml: junit-1 -> rspec (1) on ubuntu-latest: 1 by rule
        ci.yml: junit-10 -> rspec (10) on ubuntu-latest: 1 by rule
        and 1 more

      """)
  })
}
