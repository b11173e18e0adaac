// GitHub's API and its artifact storage, as they behave on a good day.
import server/scenarios { FakeResponse, PeerRequest, Peers }
import ./fixtures { junit_of, zip_of }

pub const token = "placeholder-token"

// The simulated clock starts at 09:00 on this day.
fn time_at(minute: Int, second: Int = 0) -> Text {
  (day, hour) = (1 + minute / 1440, minute / 60 % 24)
  "2027-03-{day.zero_pad(2)}T{hour.zero_pad(2)}:{(minute % 60).zero_pad(2)}:{second.zero_pad(2)}Z"
}

pub data FakeRun {
  commit: Text,
  branch: Text? = "main",
  repository: Text? = "acme/shop",  // the one that has the branch
  event: Text = "push",
  status: Text = "completed",
  workflow: Text = "ci.yml",  // the end of its path
}

// A job that never started is listed with no steps, and perhaps no start time or runner's labels.
pub type Start = started | no_steps | no_time | no_labels

// An attempt starts on the hour of its number, and a job `delay` minutes later. A copy keeps the
// times of the attempt that it `ran_in`.
pub data FakeJob {
  run: Int,
  name: Text,
  attempt: Int,
  ending: Text?,  // its conclusion and its one step's, or "lost" for a failure in no step
  ran_in: Int? = none,
  start: Start = :started,
  delay: Int = 0,
  minutes: Int = 10,
  labels: List<Text> = ["x64"],
  step: Text = "Test",
  has_url: Bool = true,
}

pub data FakeArtifact {
  run: Int,
  name: Text,
  attempt: Int,
  archive: List<u8>,
  minute: Int = 9,  // when it's uploaded, counting from its attempt's start
  second: Int = 0,
  has_time: Bool = true,
  is_expired: Bool = false,
  listed_from: Moment = Moment.epoch(),
  cut_downloads: Size = 0,  // Storage gives only the first 40 bytes, this many times.
}

pub fn upload(run: Int, name: Str, attempt: Int, cases: Str) -> FakeArtifact {
  report = junit_of(cases, stamp: "{run} {name} {attempt}")
  FakeArtifact { run, name, attempt, archive: zip_of([("junit.xml", report)]) }
}

pub shared type FakeGithub {
  pub jobs: List<FakeJob>,
  pub artifacts: List<FakeArtifact>,
  pub runs: Map<Int, FakeRun> = Map(),  // Any other run is a push of a new commit to main.
  pub storage_url: Text = "",
  pub broken_path: Text? = none,  // The API answers 500 to a path that ends with this.
  pub page_size: Size = 4,
  pub downloads: List<Int> = [],  // the position of each artifact that storage was asked for
}

pub FakeGithub is Peers {
  fn respond(edit self, request: PeerRequest) -> FakeResponse {
    expect request.route[0] == "GET"
    if request.peer == "storage" {
      expect not request.header_text.contains(token)
      return @download(number(request.route[1]))
    }

    if request.header("authorization") != "Bearer {token}" { return FakeResponse { status: 401 } }
    if @broken_path is some(end) and request.route.join("/").ends_with(end) {
      return FakeResponse { status: 500 }
    }

    match request.route {
      [_, "repos", "acme", "shop", "actions", "runs"] => @list_runs(request, none)
      [_, "repos", "acme", "shop", "actions", "workflows", file, "runs"] =>
        @list_runs(request, file)
      [_, "repos", "acme", "shop", "actions", "runs", run, "jobs"] => {
        expect request.query.get("filter") == "all"
        var items = List<Text>()
        for id, job in @jobs {
          if job.run == number(run) { items.push(job_json(id, job)) }
        }

        @page_of(request, "jobs", items, items.size)
      }
      [_, "repos", "acme", "shop", "actions", "runs", run, "artifacts"] => {
        var items = List<Text>()
        for id, artifact in @artifacts {
          if artifact.run == number(run) and artifact.listed_from <= request.at {
            items.push(artifact_json(id, artifact))
          }
        }

        @page_of(request, "artifacts", items, items.size)
      }
      [_, "repos", "acme", "shop", "actions", "artifacts", id, "zip"] => {
        FakeResponse { status: 302, headers: [("location", "{@storage_url}/{id}?sig=signed")] }
      }
      else => FakeResponse { status: 404 }
    }
  }
}

fn FakeGithub.download(edit self, id: Int) -> FakeResponse {
  @downloads.push(id)
  artifact = @artifacts[id]
  is_cut = @downloads.count(each => each == id) <= artifact.cut_downloads
  FakeResponse { binary_body: if is_cut { copy artifact.archive[..40] } else { artifact.archive } }
}

fn FakeGithub.list_runs(self, request: PeerRequest, workflow: Text?) -> FakeResponse {
  var items = List<Text>()
  for id in reverse Set.of(@jobs.map(job => job.run)).keys().sorted() {
    run = @runs.get(id) else FakeRun { commit: "commit{id}" }
    if workflow is none or workflow == run.workflow { items.push(run_json(id, run)) }
  }

  limit = if request.query.has("branch") { 1000 } else { items.size }
  @page_of(request, "workflow_runs", items, limit)
}

fn number(text: Str) -> Int { text.to_int() else panic("an id or a page is a number") }

// Only the first `limit` items are listed, but all are counted.
fn FakeGithub.page_of(
  self,
  request: PeerRequest,
  key: Str,
  items: [Text],
  limit: Size,
) -> FakeResponse {
  rest = items.first_items(limit)[(number(request.query.get("page") else "1") - 1) * @page_size..]
  FakeResponse {
    headers: if rest.size > @page_size { [("link", `<page>; rel="next"`)] } else { [] },
    body: "\{\"total_count\": {items.size}, \"{key}\": [{rest.first_items(@page_size).join(",")}]}",
  }
}

pub fn run_json(id: Int, run: FakeRun) -> Text {
  head = run.repository.map(name => "\{\"full_name\": \"{name}\"}") else "null"
  """
    \{"id": {id}, "path": ".github/workflows/{run.workflow}", "event": "{run.event}",
     "status": "{run.status}", "head_branch": {quoted(run.branch)}, "head_sha": "{run.commit}",
     "html_url": "run/{id}", "repository": \{"full_name": "acme/shop"}, "head_repository": {head}}
    """
}

pub fn job_json(id: Int, job: FakeJob) -> Text {
  start = 60 * (job.ran_in else job.attempt) + job.delay
  conclusion: Text? = if job.ending == "lost" { "failure" } else { job.ending }
  started_at: Text? = if job.start == :no_time { none } else { time_at(start) }
  labels = if job.start == :no_labels { "" } else { job.labels.map(each => quoted(each)).join(",") }
  url: Text? = if job.has_url { "job/{id}" } else { none }
  step = if job.start == :started {
    "\{\"name\": \"{job.step}\", \"conclusion\": {quoted(job.ending)}}"
  } else {
    ""
  }

  """
    \{"id": {id}, "name": "{job.name}", "run_attempt": {job.attempt}, "labels": [{labels}],
     "started_at": {quoted(started_at)}, "completed_at": "{time_at(start + job.minutes)}",
     "conclusion": {quoted(conclusion)}, "steps": [{step}], "html_url": {quoted(url)}}
    """
}

fn artifact_json(id: Int, artifact: FakeArtifact) -> Text {
  time = time_at(60 * artifact.attempt + artifact.minute, artifact.second)
  """
    \{"id": {id}, "name": "{artifact.name}", "expired": {artifact.is_expired},
     "created_at": {quoted(if artifact.has_time { time } else { none })}}
    """
}

fn quoted(text: Text?) -> Text { text.map(each => "\"{each}\"") else "null" }
