// GitHub's API and its artifact storage, as they behave on a good day.
import server/scenarios { FakeResponse, PeerRequest, Peers }
import ./fixtures { junit_of, zip_of }

pub const token = "placeholder-token"

// The simulated clock starts at 09:00 on this day.
fn time_at(minute: Int, second: Int = 0) -> Text {
  (day, hour) = (1 + minute / 1440, minute / 60 % 24)
  "2027-03-{day.zero_pad(2)}T{hour.zero_pad(2)}:{(minute % 60).zero_pad(2)}:{second.zero_pad(2)}Z"
}

pub data FakeRun {
  commit: Text,
  branch: Text = "main",
  event: Text = "push",
  status: Text = "completed",
  workflow: Text = "ci.yml",  // the end of its path
}

// A job that never started is listed with no steps, and perhaps no start time or runner's labels.
pub type Start = started | no_steps | no_time | no_labels

// An attempt starts on the hour of its number, and a job `delay` minutes later. A copy keeps the
// times of the attempt that it `ran_in`.
pub data FakeJob {
  run: Int,
  name: Text,
  attempt: Int,
  ending: Text,
  ran_in: Int? = none,
  start: Start = :started,
  delay: Int = 0,
  minutes: Int = 10,
  runner: Text = "x64",
}

pub data FakeArtifact {
  run: Int,
  name: Text,
  attempt: Int,
  archive: List<u8>,
  minute: Int = 9,  // when it's uploaded, counting from its attempt's start
  second: Int = 0,
  has_time: Bool = true,
  is_expired: Bool = false,
  listed_from: Moment = Moment.epoch(),
}

pub fn upload(run: Int, name: Str, attempt: Int, cases: Str) -> FakeArtifact {
  report = junit_of(cases, stamp: "{run} {name} {attempt}")
  FakeArtifact { run, name, attempt, archive: zip_of([("junit.xml", report)]) }
}

pub shared type FakeGithub {
  pub jobs: List<FakeJob>,
  pub artifacts: List<FakeArtifact>,
  pub runs: Map<Int, FakeRun> = Map(),  // Any other run is a push of a new commit to main.
  pub storage_url: Text = "",
  pub broken_path: Text? = none,  // The API answers 500 to a path that ends with this.
  pub page_size: Size = 4,
}

pub FakeGithub is Peers {
  fn respond(self, request: PeerRequest) -> FakeResponse {
    expect request.route[0] == "GET"
    if request.peer == "storage" {
      expect not request.header_text.contains(token)
      return FakeResponse { binary_body: @artifacts[number(request.route[1])].archive }
    }

    if request.header("authorization") != "Bearer {token}" { return FakeResponse { status: 401 } }
    if @broken_path is some(end) and request.route.join("/").ends_with(end) {
      return FakeResponse { status: 500 }
    }

    match request.route {
      [_, "repos", "acme", "shop", "actions", "runs"] => {
        ids = Set.of(@jobs.map(job => job.run)).keys().sorted().reversed()
        items = ids.map(id => run_json(id, @runs.get(id) else FakeRun { commit: "commit{id}" }))
        limit = if request.query.has("branch") { 1000 } else { items.size }
        @page_of(request, "workflow_runs", items, limit)
      }
      [_, "repos", "acme", "shop", "actions", "runs", run, "jobs"] => {
        expect request.query.get("filter") == "all"
        var items = List<Text>()
        for id, job in @jobs {
          if job.run == number(run) { items.push(job_json(id, job)) }
        }

        @page_of(request, "jobs", items, items.size)
      }
      [_, "repos", "acme", "shop", "actions", "runs", run, "artifacts"] => {
        var items = List<Text>()
        for id, artifact in @artifacts {
          if artifact.run == number(run) and artifact.listed_from <= request.at {
            items.push(artifact_json(id, artifact))
          }
        }

        @page_of(request, "artifacts", items, items.size)
      }
      [_, "repos", "acme", "shop", "actions", "artifacts", id, "zip"] => {
        FakeResponse { status: 302, headers: [("location", "{@storage_url}/{id}?sig=signed")] }
      }
      else => FakeResponse { status: 404 }
    }
  }
}

fn number(text: Str) -> Int { text.to_int() else panic("an id or a page is a number") }

// Only the first `limit` items are listed, but all are counted.
fn FakeGithub.page_of(
  self,
  request: PeerRequest,
  key: Str,
  items: [Text],
  limit: Size,
) -> FakeResponse {
  rest = items.first_items(limit)[(number(request.query.get("page") else "1") - 1) * @page_size..]
  FakeResponse {
    headers: if rest.size > @page_size { [("link", `<page>; rel="next"`)] } else { [] },
    body: "\{\"total_count\": {items.size}, \"{key}\": [{rest.first_items(@page_size).join(",")}]}",
  }
}

fn run_json(id: Int, run: FakeRun) -> Text {
  """
    \{"id": {id}, "path": ".github/workflows/{run.workflow}", "event": "{run.event}",
     "status": "{run.status}", "head_branch": "{run.branch}", "head_sha": "{run.commit}",
     "html_url": "run/{id}", "repository": \{"full_name": "acme/shop"},
     "head_repository": \{"full_name": "acme/shop"}}
    """
}

fn job_json(id: Int, job: FakeJob) -> Text {
  start = 60 * (job.ran_in else job.attempt) + job.delay
  conclusion = if job.ending == "lost" { "failure" } else { job.ending }
  started_at = if job.start == :no_time { "null" } else { "\"{time_at(start)}\"" }
  labels = if job.start == :no_labels { "" } else { "\"{job.runner}\"" }
  step = if job.start == :started {
    "\{\"name\": \"Test\", \"conclusion\": \"{job.ending}\"}"
  } else {
    ""
  }

  """
    \{"id": {id}, "name": "{job.name}", "run_attempt": {job.attempt}, "conclusion": "{conclusion}",
     "started_at": {started_at}, "completed_at": "{time_at(start + job.minutes)}", "labels": [{labels}],
     "steps": [{step}], "html_url": "job/{id}"}
    """
}

fn artifact_json(id: Int, artifact: FakeArtifact) -> Text {
  time = time_at(60 * artifact.attempt + artifact.minute, artifact.second)
  """
    \{"id": {id}, "name": "{artifact.name}", "expired": {artifact.is_expired},
     "created_at": {if artifact.has_time { "\"{time}\"" } else { "null" }}}
    """
}
