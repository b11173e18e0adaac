import ./fake_github { FakeJob, FakeRun, job_json, run_json }
import ./fixtures { run_of }

fn shop() -> Repository { Repository("https://api.example", none, "acme", "shop") }

const push = FakeRun { commit: "abc" }

fn page_of(key: Str, items: [Text], has_next: Bool = false) -> web.SendResult {
  link = if has_next { `<page>; rel="next"` } else { `<page>; rel="prev"` }
  web.reply(200, "\{\"{key}\": [{items.join(",")}]}", [("link", link)])
}

test "finished runs are read across pages, each once, until there are enough" {
  unfinished = FakeRun { ..push, status: "in_progress" }
  forked = FakeRun { ..push, repository: "bo/shop" }
  var http = web.FakeHttp {
    replies: [
      page_of("workflow_runs", [run_json(9, unfinished), run_json(8, push)], has_next: true),
      web.reply(502),
      page_of("workflow_runs", [run_json(8, push), run_json(7, forked), run_json(6, push)], true),
    ],
  }

  with Http = edit http {
    expect shop().runs(2, "ci.yml", "a&b").runs
      == [run_of(8, "abc"), run_of(7, "abc", "bo/shop:main")]
  }

  expect http.sent[2].url
    == "https://api.example/repos/acme/shop/actions/workflows/ci.yml/runs?per_page=100&branch=a%26b&page=2"
}

table Piece | text: Str {
  word      | "ci"
  at        | "@"
  version   | "3.8"
  yml       | ".yml"
  yaml      | ".yaml"
}

type Pieces = List<Piece> where it.size <= 4

fn spelled(pieces: [Piece]) -> Text { pieces.map(piece => piece.text).join("") }

test "a run's workflow is its whole file name, whatever ref follows it" (
  stem: Pieces,
  ref: Pieces?,
) {
  // An extension and then an @ would start a ref, so this name has something between them.
  file = spelled(stem).replace("l@", "l-@") + each(".yml", ".yaml")
  path = if ref is some(pieces) { "{file}@{spelled(pieces)}" } else { file }
  var http = web.FakeHttp {
    replies: [page_of("workflow_runs", [run_json(1, FakeRun { ..push, workflow: path })])],
  }

  with Http = edit http { expect shop().runs(1, none, none).runs[0].workflow == file }
}

// A run was added while the list was read, so one comes twice.
test "a branch's list is known to be cut, despite a repeat and a last page that counts nothing" {
  items = List.filled_by(999, at => run_json(2000 - at, push)) + [run_json(1002, push)]
  first = "\{\"total_count\": 2000, \"workflow_runs\": [{items.join(",")}]}"
  var http = web.FakeHttp {
    replies: [
      web.reply(200, first, [("link", `<page>; rel="next"`)]),
      web.reply(200, `{"total_count": 0, "workflow_runs": []}`),
    ],
  }

  with Http = edit http { expect shop().runs(1000, none, "main").cut_from == 2000 }
}

test "a list that never moves on, or isn't one, is an error" {
  page = page_of("workflow_runs", [run_json(8, push)], has_next: true)
  var http = web.FakeHttp { replies: [page, each(page, web.reply(200, "<html>"), web.reply(404))] }
  with Http = edit http { expect shop().runs(5, none, none) fails CallFailed { .. } }
}

// A job that's listed with no steps.
const stepless = FakeJob {
  run: 1,
  name: "test",
  attempt: 1,
  ending: "success",
  start: :no_steps,
  labels: ["x64", "linux"],
}

fn jobs_from(items: [Text]) -> RunJobs {
  var http = web.FakeHttp { replies: [page_of("jobs", items)] }
  with Http = edit http { shop().jobs(run_of(1, "abc")) }
}

test "copies, skipped jobs and posted checks aren't jobs that ran" {
  found = jobs_from([
    job_json(1, stepless),
    job_json(2, FakeJob { ..stepless, attempt: 2, ran_in: 1 }),
    job_json(3, FakeJob { ..stepless, ending: "skipped" }),
    job_json(4, FakeJob { ..stepless, ending: "failure", start: :no_labels }),
  ])
  expect found.ran.map(job => (job.attempt, job.runner)) == [(1, "linux+x64")]
}

test "a job may be listed with no end, and with no field for its steps or its page" {
  item = """
    \{"id": 1, "name": "test", "run_attempt": 1, "conclusion": "success",
     "started_at": "2027-01-05T10:00:00Z", "completed_at": null, "labels": ["x64"]}
    """
  expect jobs_from([item]).ran.map(job => (job.finished is none, job.has_steps, job.url))
    == [(true, false, "run/1/attempts/1")]
}

test "jobs that never started are kept apart, without posted checks or a skipped matrix" {
  found = jobs_from([
    job_json(1, FakeJob { ..stepless, ending: "skipped" }),
    job_json(2, FakeJob { ..stepless, ending: "failure", start: :no_labels }),
    job_json(3, FakeJob { ..stepless, ending: "cancelled", start: :no_time }),
    job_json(4, FakeJob { ..stepless, name: "test (1/2)", ending: "skipped" }),
    job_json(5, FakeJob { ..stepless, name: "test (2/2)", ending: "cancelled", start: :no_labels }),
  ])
  expect found == RunJobs {
    ran: [],
    unstarted: [
      Slot { name: "test", runner: "linux+x64", attempt: 1 },
      Slot { name: "test (1/2)", runner: "linux+x64", attempt: 1 },
      Slot { name: "test (2/2)", runner: none, attempt: 1 },
    ],
  }
}

test ending_of {
  none, []        => :unfinished
  "success", []   => :succeeded
  "cancelled", [] => :canceled
  "failure", [Step { name: "Test", conclusion: "failure" }] => :failed
  "failure", [Step { name: "Test", conclusion: none }] => :machine_lost
  "failure", [Step { name: "Set up job", conclusion: "failure" }] => :setup_failed
}

const report = Artifact { id: 5, name: "junit", uploaded: Moment.epoch(), is_expired: false }

fn link() -> web.SendResult {
  web.reply(302, "", [("location", "https://store.example/5?sig=x")])
}

test "a download that isn't ready or breaks off is tried again" {
  var http = web.FakeHttp {
    replies: [web.reply(404), link(), :truncated(200, :ended_early), link(), web.reply(200, "zip")],
  }

  with Http = edit http {
    expect shop().download(report, 100) == :archive(copy "zip".bytes)
  }
}

test "an expired report is told from one that can't be had" {
  var http = web.FakeHttp { replies: [web.reply(410)] + List.filled(4, web.reply(404)) }
  with Http = edit http {
    expect shop().download(Artifact { ..report, is_expired: true }, 100) == :expired
    expect shop().download(report, 100) == :expired
    expect shop().download(report, 100) fails CallFailed { .. }
  }
}

fn pause_after(status: u16, headers: [(Str, Str)]) -> Duration? {
  rate_limit_pause(web.Response { status, headers: web.Headers.of(headers) }, Moment.epoch() + 100s)
}

test pause_after {
  403, []                      => none
  429, []                      => 1m
  403, [("retry-after", "30")] => 30s
  403, [("x-ratelimit-remaining", "0"), ("x-ratelimit-reset", "700")] => 601s
  403, [("x-ratelimit-remaining", "0"), ("x-ratelimit-reset", "99999")] => 1h
  200, [("x-ratelimit-remaining", "0"), ("x-ratelimit-reset", "700")] => none
}

test "a call waits out a rate limit, but not forever" {
  limited = web.reply(403, "", [("retry-after", "600")])
  var http = web.FakeHttp { replies: [limited, page_of("artifacts", [])] + List.filled(4, limited) }
  start = Clock.now()
  with Http = edit http {
    expect shop().artifacts(run_of(1, "abc")).is_empty() and Clock.now() - start >= 600s
    expect shop().artifacts(run_of(1, "abc")) fails CallFailed { .. }
  }
}

test "a repository that has moved is explained" {
  var http = web.FakeHttp { replies: [web.reply(301, "", [("location", "/repositories/1")])] }
  with Http = edit http {
    expect shop().runs(5, none, none) fails CallFailed {
      reason: "the server answered 301, so the repository may have been renamed",
    }
  }
}
