import ./fixtures { job_of, run_of }

test without_shard {
  "test"                       => "test"
  "test (2/4)"                 => "test"
  "test (linux, 3.12, 4/4)"    => "test (linux, 3.12)"
  "test (shard 2, linux)"      => "test (linux)"
  "test (linux, 18)"           => "test (linux, 18)"
  "test (linux/arm64)"         => "test (linux/arm64)"
  "test (sharded-cluster, 64)" => "test (sharded-cluster, 64)"
}

test without_values {
  "test"                       => "test"
  "test (linux, 2/4)"          => "test"
  "test (gcc (old), linux)"    => "test"
  "test (linux, a long val..." => "test"
  "ci (linux) / unit (3.12)"   => "ci / unit"
}

test "runs of a pushed commit share a revision, and runs of a pull request don't" {
  pull_request = run_of(3, "abc", event: "pull_request")
  expect run_of(1, "abc").revision() == run_of(2, "abc", event: "schedule").revision()
  expect run_of(1, "abc").revision() != run_of(2, "def").revision()
  expect pull_request.revision() != run_of(1, "abc").revision()
  expect pull_request.revision() != run_of(4, "abc", event: "pull_request").revision()
}

test "a job that's listed again in later attempts ran once" {
  linux = job_of("linux", 1, 0, 5)
  windows = job_of("windows", 1, 0, 5, :failed)
  windows_again = job_of("windows", 2, 10, 15)
  listed = [Job { ..linux, attempt: 3 }, windows_again, Job { ..linux, attempt: 2 }, linux, windows]
  expect executions(listed) == [windows_again, linux, windows]
}
