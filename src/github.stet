// Reads runs, jobs and artifacts from the GitHub Actions API. It only ever sends GET requests.
import json { Json }
import system
import tasks
import web
import ./artifacts { Artifact }
import ./builds { Ending, Job, Run, Slot }
import ./rules { Rule, find_shard }

pub type Repository { api: web.Client, url: Url, owner: Text, name: Text }

// A call that failed for good, after any retries.
pub data CallFailed { reason: Text }

pub CallFailed is Shown {
  fn text(self) -> LogLine { system.unquoted_line(@reason) }
}

pub fn Repository.new(url: Url, take auth: web.Auth?, owner: Str, name: Str) -> Repository {
  api = web.Client {
    site: web.site(url),
    auth,
    timeout: 30s,
    headers: [("accept", "application/vnd.github+json"), ("user-agent", "flaky")],
    retry: web.Retry { statuses: [500, 502, 503, 504], first_delay: 1s, max_delay: 10s },
  }

  Repository { api, url, owner, name }
}

data ListedRun is Json {
  id: Int,
  path: Text,
  event: Text,
  status: Text?,
  head_branch: Text?,
  head_sha: Text,
  head_repository: Source?,
  repository: Source,
  html_url: Text,
}

data Source is Json { full_name: Text }

// The server lists no more of one branch's runs than this.
pub const branch_limit = 1000

// `cut_from` is how many runs the branch has, if the server's limit ended the list too soon.
pub data RunList { runs: List<Run>, cut_from: Int? }

// Returns up to `count` finished runs, with the newest first.
pub fn Repository.runs(self, count: Size, workflow: Text?, branch: Text?) -> RunList {
  path: Url = if workflow is some(file) {
    "{@actions()}/workflows/{file}/runs?per_page=100"
  } else {
    "{@actions()}/runs?per_page=100"
  }

  query: Url = if branch is some(name) { "{path}&branch={name}" } else { path }

  var runs = List<Run>()
  extent = @each_item(query, "workflow_runs", item => {
    listed = item.decode<ListedRun>()
    if listed.status == "completed" { runs.push(listed.run()) }
    runs.size < count
  })

  is_cut = branch is not none and runs.size < count and extent.was_cut_at(branch_limit)
  RunList { runs, cut_from: if is_cut { extent.total } else { none } }
}

fn ListedRun.run(self) -> Run {
  // A fork's "main" isn't this repository's.
  source = @head_repository?.full_name else "a deleted fork"
  name = @head_branch else "no branch"
  branch = if source == @repository.full_name { name } else { "{source}:{name}" }
  workflow = without_ref(@path).trim_prefix(".github/workflows/")
  Run { id: @id, workflow, event: @event, branch, commit: @head_sha, url: @html_url }
}

// A ref may follow the file's extension, as in "python@3.8.yml@main".
fn without_ref(path: Str) -> Str {
  ends = [".yml", ".yaml"].filter_map(extension => {
    path.bytes.find_bytes("{extension}@").map(at => at + extension.size)
  })

  path.first_bytes(ends.min() else path.size)
}

data ListedJob is Json {
  name: Text,
  run_attempt: Int,
  conclusion: Text?,
  started_at: Moment?,
  completed_at: Moment?,
  labels: List<Text> = [],
  steps: List<Step> = [],
  html_url: Text?,
}

data Step is Json { name: Text, conclusion: Text? }

pub data RunJobs { ran: List<Job>, unstarted: List<Slot> }

// Returns the jobs of all of a run's attempts, with what the rules say of each.
pub fn Repository.jobs(self, run: Run, rules: [Rule] = []) -> RunJobs {
  var jobs = List<Job>(), unstarted = List<Slot>()
  _ = @each_item("{@actions()}/runs/{run.id}/jobs?filter=all&per_page=100", "jobs", item => {
    listed = item.decode<ListedJob>()
    if listed.job(run, rules) is some(job) {
      jobs.push(job)
      return true
    }

    // A shard's tests are missed, however it's listed.
    shard_at = find_shard(rules, listed.name)
    if listed.is_meant_to_run() or builds.names_a_shard(listed.name) or shard_at is not none {
      unstarted.push(Slot {
        name: listed.name,
        runner: listed.runner(),
        attempt: listed.run_attempt,
        shard_at,
      })
    }

    true
  })

  RunJobs { ran: builds.executions(jobs), unstarted }
}

// The list also has checks that actions post, which have neither a runner nor steps. A matrix that
// was skipped is listed as one job, without its values.
fn ListedJob.is_meant_to_run(self) -> Bool {
  @conclusion != "skipped" and not (@labels.is_empty() and @steps.is_empty())
}

fn ListedJob.runner(self) -> Text? {
  if @labels.is_empty() { none } else { @labels.sorted().join("+") }
}

fn ListedJob.job(self, run: Run, rules: [Rule]) -> Job? {
  if not @is_meant_to_run() { return none }

  Job {
    name: @name,
    runner: @runner() else "a runner group",
    attempt: @run_attempt,
    started: try @started_at,
    finished: @completed_at,
    ending: ending_of(@conclusion, @steps),
    has_steps: not @steps.is_empty(),
    url: @html_url else "{run.url}/attempts/{@run_attempt}",
    shard_at: find_shard(rules, @name),
    owes_report: rules.any(rule => rule.names_job(@name)),
  }
}

fn ending_of(conclusion: Text?, steps: [Step]) -> Ending {
  match conclusion else return :unfinished {
    "success" | "neutral" => :succeeded
    "timed_out" => :timed_out
    "startup_failure" => :setup_failed
    "failure" => {
      step = steps.first_where(each => each.conclusion == "failure") else return :machine_lost
      is_setup = step.name is "Set up job" | "Set up runner" | "Initialize containers"
      if is_setup { :setup_failed } else { :failed }
    }
    else => :canceled
  }
}

data ListedArtifact is Json { id: Int, name: Text, created_at: Moment?, expired: Bool }

pub fn Repository.artifacts(self, run: Run) -> List<Artifact> {
  var found = List<Artifact>()
  _ = @each_item("{@actions()}/runs/{run.id}/artifacts?per_page=100", "artifacts", item => {
    ListedArtifact { id, name, created_at, expired } = item.decode<ListedArtifact>()
    found.push(Artifact { id, name, uploaded: created_at, is_expired: expired })
    true
  })

  found
}

pub type Download = archive(List<u8>) | expired | too_large

// An artifact can be listed before it's ready, and a transfer can break off. Each try starts from
// the API, because the link that it gives is only good for a minute.
pub fn Repository.download(self, artifact: Artifact, max_bytes: Int) -> Download {
  if artifact.is_expired { return :expired }

  for pause in [2s, 4s, 8s] {
    _ = { return @try_download(artifact, max_bytes) } catch _ { tasks.sleep(pause) }
  }

  @try_download(artifact, max_bytes)
}

fn Repository.try_download(self, artifact: Artifact, max_bytes: Int) -> Download {
  redirect = @get("{@actions()}/artifacts/{artifact.id}/zip", web.Request {})
  if redirect.status == 410 { return :expired }
  if redirect.status is not 302 | 303 | 307 { fail refusal(redirect.status) }
  link = redirect.header("location") else fail CallFailed { reason: "the server gave no link" }

  // The link is signed, and leads to a storage service that mustn't be given the token.
  request = web.Request { max_body: max_bytes, timeout: 10m, max_redirects: 5 }
  match take web.send_public(web.full_url(link), request, also: [@url.origin()]) {
    :response(response) if response.status == 200 => :archive(response.body)
    :too_large(200, _) => :too_large
    other => fail CallFailed { reason: "from its storage: {other.describe()}" }
  }
}

fn Repository.actions(self) -> Url { "/repos/{@owner}/{@name}/actions" }

// How much of a list was read. `total` is how many items the server says there are.
data Extent { items: Size = 0, repeats: Size = 0, total: Int = 0 }

// An item that's listed twice may have counted twice toward the server's limit.
fn Extent.was_cut_at(self, limit: Size) -> Bool {
  @items <= limit <= @items + @repeats and @total > limit
}

// Passes on each item of a paged list until `visit` returns false. An item that's added meanwhile
// pushes others onto the next page, so they're seen twice, but only passed on once.
fn Repository.each_item(
  self,
  query: Url,
  key: Str,
  visit: fn(json.Node) -> Bool fails json.Error,
) -> Extent {
  var seen = Set<Int>(), extent = Extent {}, page = 1
  loop {
    response = @get("{query}&page={page}", web.Request { decompress: true })
    if response.status != 200 { fail refusal(response.status) }

    seen_before = seen.size
    {
      body = json.parse(response.body)

      // A page that's past the server's limit may give a count of 0.
      if body.at("total_count").as_int() is some(total) { extent.total = max(extent.total, total) }
      for item in body.at(key).items() {
        if seen.add(item.at("id").int()) {
          extent.items += 1
          if not visit(item) { return extent }
        } else {
          extent.repeats += 1
        }
      }
    } catch e {
      fail CallFailed { reason: "the server's list of {key} can't be read: {e}" }
    }

    if not (response.header("link") else "").contains(`rel="next"`) { return extent }
    if seen.size == seen_before {
      fail CallFailed { reason: "the server's list of {key} repeats" }
    }

    page += 1
  }
}

// A long history can take more calls than an hour's quota, so this waits for the next.
fn Repository.get(self, path: Url, request: web.Request) -> web.Response {
  var waits = 0
  loop {
    response = match take @api.send(path, request) {
      :response(answer) => answer
      other => fail CallFailed { reason: other.describe() }
    }

    pause = rate_limit_pause(response, Clock.now()) else return response
    if waits == 3 {
      fail CallFailed { reason: "the server's rate limit didn't lift" }
    }

    waits += 1
    Log.line("flaky: waiting {pause} for the server's rate limit")
    _ = tasks.sleep(pause)
  }
}

// Returns how long to wait, if the response is a refusal for making too many calls.
fn rate_limit_pause(response: web.Response, now: Moment) -> Duration? {
  if response.status is not 403 | 429 { return none }
  if response.retry_after(now, limit: 1h) is some(pause) { return pause }

  if response.header("x-ratelimit-remaining") == "0"
      and response.header("x-ratelimit-reset")?.to_int() is some(seconds)
      and Moment.checked_from_seconds(seconds) is some(reset) {
    // Quotas last an hour, so anything outside this range is down to the two clocks.
    return min(max(reset - now + 1s, 10s), 1h)
  }

  if response.status == 429 { 1m } else { none }
}

fn refusal(status: u16) -> CallFailed {
  hint = match status {
    301 => ", so the repository may have been renamed"
    401 => ", so check GITHUB_TOKEN"
    403 | 404 => ", so check the name, and that GITHUB_TOKEN may read its actions"
    else => ""
  }

  CallFailed { reason: "the server answered {status}{hint}" }
}
