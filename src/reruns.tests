import ./fixtures { job_of }

fn minutes_charged(jobs: [Job]) -> List<Int> { charges(jobs).map(ms => ms / 60_000) }

test "each failure is charged for the rerun that followed it" {
  jobs = [
    job_of("test", 1, 0, 5, :failed),
    job_of("test", 2, 10, 17, :failed),
    job_of("test", 3, 20, 29, :failed),
  ]
  expect minutes_charged(jobs) == [7, 9, 0]
  expect minutes_charged(jobs.reversed()) == [0, 9, 7]
}

test "failed jobs pay for their own reruns, and share the rest of the attempt" {
  jobs = [
    job_of("short", 1, 0, 2, :failed),
    job_of("long", 1, 0, 60, :machine_lost),
    job_of("stopped", 1, 0, 2, :canceled),
    job_of("short", 2, 100, 102),
    job_of("long", 2, 100, 160),
    job_of("stopped", 2, 100, 106),
    job_of("deploy", 2, 160, 164),
  ]
  expect minutes_charged(jobs) == [7, 65, 0, 0, 0, 0, 0]
}

test "a failure isn't charged for an attempt that didn't rerun it" {
  jobs = [
    job_of("a", 1, 0, 5, :failed),
    job_of("b", 1, 0, 5),
    job_of("b", 2, 10, 15),
    job_of("a", 3, 20, 23),
  ]
  expect minutes_charged(jobs) == [3, 0, 0, 0]
}

test "of two jobs with one name, the one on the rerun's own runner is charged" {
  jobs = [
    job_of("test", 1, 0, 5, each(builds.Ending.succeeded, builds.Ending.failed)),
    Job { ..job_of("test", 1, 0, 5, :failed), runner: "windows" },
    Job { ..job_of("test", 2, 10, 17), runner: "windows" },
  ]
  expect minutes_charged(jobs) == [0, 7, 0]
}
