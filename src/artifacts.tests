import ./fixtures { job_of, minute }

fn source_among(jobs: [Job], name: Str, uploaded: Int) -> Text {
  artifact = Artifact { id: 1, name, uploaded: minute(uploaded), is_expired: false }
  jobs[find_sources(jobs, [artifact])[0] else return "unknown"].url
}

fn source_in_matrix(name: Str, uploaded: Int) -> Text {
  jobs = [
    job_of("lint", 1, 0, 20),
    job_of("test (ubuntu-latest, 3.1)", 1, 0, 10),
    job_of("test (ubuntu-latest, 3.12)", 1, 0, 12),
    job_of("test (windows-latest, 3.12)", 1, 0, 20),
    job_of("test (windows-latest, 3.12)", 2, 30, 40),
  ]
  source_among(jobs, name, uploaded)
}

test source_in_matrix {
  "junit-ubuntu-latest-3.1", 9      => "test (ubuntu-latest, 3.1)/1"
  "junit-Ubuntu-py3.12", 9          => "test (ubuntu-latest, 3.12)/1"
  "junit-ubuntu-3.12", 35           => "test (ubuntu-latest, 3.12)/1"
  "junit-windows", 19               => "test (windows-latest, 3.12)/1"
  "junit-windows", 25               => "test (windows-latest, 3.12)/1"
  "junit-windows", 39               => "test (windows-latest, 3.12)/2"
  "junit-windows-attempt-1", 39     => "test (windows-latest, 3.12)/1"
  "junit-ubuntu", 11                => "test (ubuntu-latest, 3.12)/1"
  "junit-ubuntu", 9                 => "unknown"
  "junit", 9                        => "unknown"
  "junit-windows", -1               => "unknown"
  "junit-windows-3.12-attempt-3", 9 => "unknown"
}

test "a plain name goes to the plain test job" {
  jobs = [job_of("lint", 1, 0, 9), job_of("test", 1, 0, 9), job_of("test docs", 1, 0, 9)]
  expect source_among(jobs, "test-results", 8) == "test/1"
}

test "a shard's number isn't mistaken for the count of shards" {
  jobs = [job_of("test (1/2)", 1, 0, 9), job_of("test (2/2)", 1, 0, 9)]
  expect source_among(jobs, "junit-1", 8) == "test (1/2)/1"
  expect source_among(jobs, "junit-2", 8) == "test (2/2)/1"
  expect source_among(jobs, "junit-2-attempt-1", 8) == "test (2/2)/1"
}

test "a report that arrives during the next attempt goes to the attempt that lacks one" {
  jobs = [job_of("test", 1, 0, 9, :failed), job_of("test", 2, 10, 19)]
  late = Artifact { id: 1, name: "junit", uploaded: minute(11), is_expired: false }
  on_time = Artifact { ..late, id: 2, uploaded: minute(18) }
  expect find_sources(jobs, [on_time, late]) == [1, 0]
}
