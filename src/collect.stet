// Walks a repository's runs, and downloads their reports.
import glob
import tasks
import ./artifacts { Artifact }
import ./builds { Job, Run, Slot }
import ./bundles { Bundle }
import ./github { Repository }
import ./history { History }
import ./records { Gap, RunRecord }

// `patterns` match the names of the artifacts that hold reports. `grace` is how long after its job
// ends a report may still turn up.
pub data Plan { patterns: List<Text>, max_bytes: Int, grace: Duration }

// This is few enough for GitHub's limit on concurrent calls, and bounds the reports held in memory.
const runs_at_once = 8

// What can't be read becomes a gap in the history, and the rest is still read.
pub fn read_history(repository: Repository, runs: [Run], plan: Plan) -> History {
  var past = History()
  for batch in runs.chunks(runs_at_once) {
    fetched = tasks.map(batch, run => read_run(repository, run, plan) catch e {
      Log.line("flaky: can't read run {run.id}: {e}")
      gap = Gap { subject: "run {run.id}", url: run.url, problem: :unavailable }
      RunRecord { run, jobs: [], unstarted: [], files: [], gaps: [gap] }
    })

    for record in fetched { past.add(record) }
  }

  past
}

data Listing {
  jobs: List<Job>,
  unstarted: List<Slot>,
  reports: List<Artifact>,
  sources: List<Size?>,
}

fn list_run(repository: Repository, run: Run, plan: Plan) -> Listing {
  // The artifacts are listed first. If a rerun starts in between, its reports then can't be taken
  // for an earlier attempt's.
  reports = repository.artifacts(run).filter(artifact => plan.wants(artifact))
  github.RunJobs { ran, unstarted } = repository.jobs(run)
  Listing { jobs: ran, unstarted, reports, sources: artifacts.find_sources(ran, reports) }
}

// Returns how long to wait for the reports of jobs that have only just ended.
fn Listing.time_to_wait(self, grace: Duration, now: Moment) -> Duration {
  var longest = 0s
  for index, job in @jobs {
    if job.finished is some(finished) and not @sources.has(index) {
      // The server's clock may be ahead of this one.
      longest = max(longest, grace - max(now - finished, 0s))
    }
  }

  longest
}

fn read_run(repository: Repository, run: Run, plan: Plan) -> RunRecord {
  listed_at = Clock.now()
  var listing = list_run(repository, run, plan)
  pause = listing.time_to_wait(plan.grace, listed_at)
  if pause > 0s {
    _ = tasks.sleep(pause)
    listing = list_run(repository, run, plan)
  }

  Listing { jobs, unstarted, reports, sources } = take listing
  var record = RunRecord { run, jobs, unstarted, files: [], gaps: [] }
  for index, source in sources {
    subject = reports[index].name
    job = source else {
      record.gaps.push(Gap { subject, url: run.url, problem: :unmatched })
      continue
    }

    var bundle = read_bundle(repository, reports[index], job, plan)

    // A transfer that's cut off can look complete, until the archive is opened.
    if bundle.problem == :damaged and bundle.files.is_empty() {
      bundle = read_bundle(repository, reports[index], job, plan)
    }

    if bundle.problem is some(problem) {
      record.gaps.push(Gap { subject, url: jobs[job].url, problem, job })
    }

    record.files.append(bundle.files)
  }

  record
}

fn Plan.wants(self, artifact: Artifact) -> Bool {
  name = artifact.name.lower_ascii()
  @patterns.any(pattern => glob.matches_wildcard(pattern.lower_ascii(), name))
}

fn read_bundle(repository: Repository, artifact: Artifact, job: Size, plan: Plan) -> Bundle {
  download = repository.download(artifact, plan.max_bytes) catch e {
    Log.line("flaky: can't download artifact {artifact.id}: {e}")
    return Bundle { problem: :unavailable }
  }

  match download {
    :archive(archive) => bundles.read(archive, job, plan.max_bytes)
    :expired => Bundle { problem: :expired }
    :too_large => Bundle { problem: :too_large }
  }
}
