// Walks a repository's runs, and downloads their reports.
import glob
import tasks
import ./artifacts { Artifact }
import ./builds { Job, Run, Slot }
import ./bundles { Bundle }
import ./github { Repository }
import ./history { History }
import ./junit { Case }
import ./pairing
import ./records { Gap, Problem, Route, RunRecord }
import ./rules { Rule, any_covers }
import ./stale

// An artifact holds reports if `artifact_globs` match its name, or `rules` cover it. `grace` is how
// long after its job ends a report may still turn up.
pub data Plan {
  artifact_globs: List<Text>,
  rules: List<Rule>,
  max_bytes: Size,
  grace: Duration,
  keeps_routes: Bool,
}

// This is few enough for GitHub's limit on concurrent calls, and bounds the archives held in
// memory.
const runs_at_once = 8

// What can't be read becomes a gap in the history, and the rest is still read.
pub fn read_history(repository: Repository, runs: [Run], plan: Plan) -> History {
  claim result.run_count == runs.size
  claim every read_batch(_, _, _) returned fetched {
    every record in fetched {
      every gap in record.gaps { result.read_gaps.has(gap) }
    }
  }

  // No two runs are counted with the same report, if it has a timestamp.
  claim every History.add(_, a) returned _ {
    every History.add(_, b) returned _ { stale.are_apart(a, b) }
  }

  // Any run may have had a report first, so nothing is counted until all have been read.
  var held = read_runs(repository, runs, plan)
  stale.drop(edit held)

  var past = History()
  spec sifted = held
  for record in take held {
    invariant every History.add(_, added) returned _ { sifted.has(added) }

    past.add(record)
  }

  past
}

// The records share their cases, or a long history's names would use up the memory.
fn read_runs(repository: Repository, runs: [Run], plan: Plan) -> List<RunRecord> {
  claim result.size == runs.size
  claim every read_batch(_, _, _) returned fetched {
    every record in fetched { result.has(record) }
  }

  var held = List<RunRecord>(), known = Set<Case>()
  for batch in runs.chunks(runs_at_once) {
    invariant held.size + _rest.remaining().sum(later => later.size) == runs.size

    var fetched = read_batch(repository, batch, plan)
    for edit record in fetched { record.share_cases(edit known) }
    held.append(fetched)
  }

  held
}

fn read_batch(repository: Repository, runs: [Run], plan: Plan) -> List<RunRecord> {
  claim result.size == runs.size
  claim every at, record in result { record.run == runs[at] }

  tasks.map(runs, run => read_run(repository, run, plan))
}

data Listing {
  jobs: List<Job>,
  unstarted: List<Slot>,
  reports: List<Artifact>,
  sources: List<Size?>,  // for each report, the position of the job that made it
} where sources.size == reports.size

fn list_run(repository: Repository, run: Run, plan: Plan) -> Listing {
  claim if succeeds {
    result.sources == artifacts.find_sources(result.jobs, result.reports, plan.rules)
  }

  // The artifacts are listed first. If a rerun starts in between, its reports then can't be taken
  // for an earlier attempt's.
  reports = repository.artifacts(run).filter(artifact => plan.wants(artifact))
  github.RunJobs { ran, unstarted } = repository.jobs(run, plan.rules)
  sources = artifacts.find_sources(ran, reports, plan.rules)
  Listing { jobs: ran, unstarted, reports, sources }
}

fn Listing.routes(self, run: Run, plan: Plan) -> List<Route> {
  var routes = List<Route>()
  for index, report in @reports {
    job = @jobs[@sources[index] else continue]
    routes.push(Route {
      workflow: run.workflow,
      artifact: report.name,
      job: job.name,
      runner: job.runner,
      is_by_rule: any_covers(plan.rules, report.name),
    })
  }

  routes
}

// Returns how long to wait for the reports of jobs that have only just ended.
fn Listing.time_to_wait(self, grace: Duration, now: Moment) -> Duration {
  // Every job has all of its time, since there's no telling how many reports it will deliver.
  claim every job in @jobs {
    if job.finished is some(finished) { result >= grace - max(now - finished, 0s) }
  }

  claim result <= max(grace, 0s)

  var longest = 0s
  for job in @jobs {
    if job.finished is some(finished) {
      // The server's clock may be ahead of this one.
      longest = max(longest, grace - max(now - finished, 0s))
    }
  }

  longest
}

fn list_after_grace(repository: Repository, run: Run, plan: Plan) -> Listing {
  listed_at = Clock.now()
  listing = list_run(repository, run, plan)
  pause = listing.time_to_wait(plan.grace, listed_at)
  if pause == 0s { return listing }

  _ = tasks.sleep(pause)
  list_run(repository, run, plan)
}

fn read_run(repository: Repository, run: Run, plan: Plan) -> RunRecord {
  claim result.run == run

  // Unless each of its reports is accounted for, the whole run is listed as missing.
  claim (any gap in result.gaps { gap.url == run.url and gap.problem == :unavailable })
    or any list_after_grace(_, _, _) returned listing {
      any read_reports(_, _, given, _) returned record { given == listing and record == result }
    }

  listing = list_after_grace(repository, run, plan) catch e {
    Log.line("flaky: can't read run {run.id}: {e}")
    gap = Gap { subject: "run {run.id}", url: run.url, problem: :unavailable }
    return RunRecord { run, jobs: [], unstarted: [], files: [], gaps: [gap] }
  }

  read_reports(repository, run, listing, plan)
}

fn read_reports(repository: Repository, run: Run, listing: Listing, plan: Plan) -> RunRecord {
  claim result.run == run and result.jobs == listing.jobs and result.unstarted == listing.unstarted

  // Each report is listed as missing, or was read in full for the job that it was matched to.
  claim every index, report in listing.reports {
    is_accounted_for(result, report, listing.sources[index])
  }

  // A failure that names no test is listed for its job, which then can't show that a test stopped.
  claim lists_nameless_failures(result)

  // However many reports there are, their names fit within the limit together.
  claim bundles.name_bytes(result.files) <= plan.max_bytes

  used = plan.rules.filter(rule => listing.reports.any(report => rule.covers(report.name)))
  var record = RunRecord {
    run,
    jobs: listing.jobs,
    unstarted: listing.unstarted,
    files: [],
    gaps: [],
    used_rules: used.map(rule => rule.text),
    routes: if plan.keeps_routes { listing.routes(run, plan) } else { [] },
  }

  read = read_bundles(repository, listing, plan)
  for index, bundle in read {
    invariant bundles.name_bytes(record.files)
      <= read[..index].sum(each => bundles.name_bytes(each.files))

    report = listing.reports[index]
    job = listing.sources[index] else {
      fits_no_job = pairing.fits_no_job(report, listing.jobs, plan.rules)
      refusal: Problem = if fits_no_job { :no_job_fits } else { :unmatched }
      record.gaps.push(Gap { subject: report.name, url: run.url, problem: refusal })
      continue
    }

    url = listing.jobs[job].url
    gaps = bundle.problems.map(problem => Gap { subject: report.name, url, problem, job })
    record.gaps.append(gaps)
    record.files.extend(bundle.files)
  }

  record
}

// Returns a bundle for each report, which is empty if it has no job. They share one limit on names,
// so the oldest is read first, and each gets the room that's left.
fn read_bundles(repository: Repository, listing: Listing, plan: Plan) -> List<Bundle> {
  claim result.size == listing.reports.size
  claim result.sum(bundle => bundles.name_bytes(bundle.files)) <= plan.max_bytes
  claim every index, bundle in result {
    was_read(listing.reports[index], listing.sources[index], bundle)
  }

  claim every index, bundle in result {
    every file in bundle.files { listing.sources[index] == file.job }
  }

  oldest_first = List.filled_by(listing.reports.size, index => index).sorted_by(index => {
    (listing.reports[index].uploaded else Moment.epoch(), listing.reports[index].id)
  })

  var read = List.filled(listing.reports.size, Bundle()), room = plan.max_bytes
  for done, index in oldest_first {
    // What has been kept and the room that's left never add up to more than the limit.
    invariant read.sum(bundle => bundles.name_bytes(bundle.files)) + room <= plan.max_bytes
    invariant every each in oldest_first[..done] {
      was_read(listing.reports[each], listing.sources[each], read[each])
    }

    job = listing.sources[index] else continue
    read[index] = read_bundle(repository, listing.reports[index], job, plan, room)
    room -= read[index].names_size()
  }

  read
}

spec fn was_read(report: Artifact, source: Size?, bundle: Bundle) -> Bool {
  source is none or any read_bundle(_, artifact, job, _, _) returned returned_bundle {
    artifact == report and source == job and returned_bundle == bundle
  }
}

spec fn is_accounted_for(record: RunRecord, report: Artifact, source: Size?) -> Bool {
  (any gap in record.gaps { gap.subject == report.name and gap.job == source })
    or any read_bundle(_, artifact, job, _, _) returned bundle {
      artifact == report
        and source == job
        and bundle.problems.is_empty()
        and every file in bundle.files { record.files.has(file) }
    }
}

spec fn lists_nameless_failures(record: RunRecord) -> Bool {
  every file in record.files {
    if file.report.nameless_failure is not none {
      any gap in record.gaps { gap.job == file.job and gap.problem is :nameless_failure(_) }
    }
  }
}

fn Plan.wants(self, artifact: Artifact) -> Bool {
  name = artifact.name.lower_ascii()
  @artifact_globs.any(each => glob.matches_wildcard(each.lower_ascii(), name))
    or any_covers(@rules, artifact.name)
}

fn read_bundle(
  repository: Repository,
  artifact: Artifact,
  job: Size,
  plan: Plan,
  room: Size,
) -> Bundle {
  claim every file in result.files { file.job == job }
  claim bundles.name_bytes(result.files) <= room
  claim if bundles.lacks_no_file(result) {
    any Repository.download(_, wanted, _) returned :archive(archive) {
      wanted == artifact and any bundles.read(opened, _, _, _, _) returned bundle {
        opened == archive and bundle == result
      }
    }
  }

  bundle = download_bundle(repository, artifact, job, plan, room)

  // A transfer that's cut off can look complete, until the archive is opened.
  if bundle.problems.has(:damaged) and bundle.files.is_empty() {
    return download_bundle(repository, artifact, job, plan, room)
  }

  bundle
}

fn download_bundle(
  repository: Repository,
  artifact: Artifact,
  job: Size,
  plan: Plan,
  room: Size,
) -> Bundle {
  download = repository.download(artifact, plan.max_bytes) catch e {
    Log.line("flaky: can't download artifact {artifact.id}: {e}")
    return Bundle(unread: :unavailable)
  }

  uploaded = artifact.uploaded else panic("a report with no time is matched to no job")
  match download {
    :archive(archive) => bundles.read(archive, job, uploaded, plan.max_bytes, room)
    :expired => Bundle(unread: :expired)
    :too_large => Bundle(unread: :too_large)
  }
}
