// Works out how much rerun time each failed job caused.
import ./builds { Job }

// Returns the milliseconds to charge to each of a run's jobs. A job that failed is charged for its
// own rerun. The attempt's other jobs ran again only because of those failures, which share their
// time equally. If nothing had failed, nobody is charged.
pub fn charges(jobs: [Job]) -> List<Int> {
  claim result.size == jobs.size
  claim every charge in result { charge >= 0 }

  // No time is charged twice, and none from the first attempt.
  claim result.sum() <= spent_ms(jobs)

  // A job that didn't fail is never charged.
  claim every index, job in jobs {
    if not job.has_failed() { result[index] == 0 }
  }

  // One that did is charged at least for its own rerun.
  claim every job in jobs {
    if builds.find_previous(jobs, job) is some(previous) and jobs[previous].has_failed() {
      result[previous] >= spent_on(job)
    }
  }

  var charged = List.filled(jobs.size, 0)
  causes = jobs.map(job => failure_before(jobs, job))
  for done, job in jobs {
    culprits: List<Size> = if causes[done] is some(own) {
      [own]
    } else {
      causes_in(job.attempt, jobs, causes)
    }

    share_out(edit charged, culprits, rerun_ms(job))
  }

  charged
}

// The job time in a run's attempts after the first.
pub spec fn spent_ms(jobs: [Job]) -> Int { jobs.sum(job => spent_on(job)) }

// A canceled job with no steps was only waiting for a runner.
spec fn spent_on(job: Job) -> Int {
  if job.ending == :canceled and not job.has_steps { return 0 }
  if job.attempt >= 2 and job.finished is some(end) { max((end - job.started).ms(), 0) } else { 0 }
}

fn rerun_ms(job: Job) -> Int {
  claim result == spent_on(job)
  claim result >= 0
  claim if job.attempt <= 1 { result == 0 }

  if job.ending == :canceled and not job.has_steps { return 0 }
  finished = job.finished else return 0

  // A job that was canceled before it began may be listed as ending before its start.
  if job.attempt > 1 and finished > job.started { (finished - job.started).ms() } else { 0 }
}

// Returns the position of the failed job that this one is a rerun of.
fn failure_before(jobs: [Job], job: Job) -> Size? {
  previous = try builds.find_previous(jobs, job)
  if jobs[previous].has_failed() { previous } else { none }
}

fn causes_in(attempt: Int, jobs: [Job], causes: [Size?]) -> List<Size> {
  claim every cause in result { causes.has(cause) }

  var found = List<Size>()
  for index, job in jobs {
    if job.attempt == attempt and causes[index] is some(cause) { found.push(cause) }
  }

  found
}

fn share_out(edit charged: List<Int>, culprits: [Size], ms: Int) {
  require ms >= 0
  claim charged.size == (old charged).size
  claim charged.sum() <= (old charged).sum() + ms
  claim every index, charge in charged {
    charge >= (old charged)[index] and (culprits.has(index) or charge == (old charged)[index])
  }

  claim if culprits.size == 1 { charged[culprits[0]] == (old charged)[culprits[0]] + ms }

  if culprits.is_empty() { return }
  share = ms / culprits.size
  for done, culprit in culprits {
    invariant charged.sum() == (old charged).sum() + done * share

    charged[culprit] += share
  }
}
