// Finds the jobs that the --source rules pair with an artifact.
import ./artifacts { Artifact }
import ./builds { Job }
import ./rules { Rule, any_covers }

// `candidates` has the positions of the jobs that could have made the artifact. `attempt` is the
// one that a rule's {attempt} finds in its name.
pub data Pairing { candidates: List<Size>, attempt: Int? }

// Returns none if no rule covers the artifact.
pub fn of(artifact: Artifact, jobs: [Job], rules: [Rule]) -> Pairing? {
  claim (result is not none) == any_covers(rules, artifact.name)
  claim if result is some(found) { are_candidates(found.candidates, jobs, artifact, rules) }
  claim if result is some(found) and found.attempt is some(attempt) {
    is_named_by_rule(attempt, artifact, jobs, rules)
  }

  if not any_covers(rules, artifact.name) { return none }

  covering = rules.filter(rule => rule.covers(artifact.name))
  positions: List<Size> = List.filled_by(jobs.size, at => at)
  candidates = positions.filter(at => {
    (artifact.uploaded is none or artifact.came_after(jobs[at].started))
      and covering.any(rule => rule.pairs(artifact.name, jobs[at]))
  })

  // A name in which {attempt} could be either of two attempts doesn't say which it's from.
  if candidates[..] is [only]
      and covering.all(rule => rule.has_attempt() or not rule.pairs(artifact.name, jobs[only])) {
    return Pairing { candidates, attempt: jobs[only].attempt }
  }

  Pairing { candidates, attempt: none }
}

// True if a rule covers the artifact, but none pairs it with a job that could have made it.
pub fn fits_no_job(artifact: Artifact, jobs: [Job], rules: [Rule]) -> Bool {
  claim result
    == (any_covers(rules, artifact.name)
      and every job in jobs { not is_candidate(job, artifact, rules) })

  of(artifact, jobs, rules) is some(found) and found.candidates.is_empty()
}

// If the candidates are all one job, returns the attempt of it that's named, or else the latest.
pub fn choose(jobs: [Job], candidates: [Size], attempt: Int?) -> Size? {
  claim artifacts.is_in_attempt(jobs, attempt, result)
  claim if result is some(at) {
    candidates.has(at) and are_attempts_of_one_name(jobs, candidates)
  }

  if not are_one_job(jobs, candidates) { return none }
  candidates
    .filter(at => attempt is none or attempt == jobs[at].attempt)
    .max_by(at => jobs[at].attempt)
}

fn are_one_job(jobs: [Job], positions: [Size]) -> Bool {
  claim if result { are_attempts_of_one_name(jobs, positions) }

  positions.all(a => {
    attempts = builds.attempts_of(jobs, jobs[a])
    positions.all(b => a == b or (jobs[a].attempt != jobs[b].attempt and attempts.has(jobs[b])))
  })
}

pub spec fn are_attempts_of_one_name(jobs: [Job], positions: [Size]) -> Bool {
  every a in positions {
    every b in positions {
      a < jobs.size
        and b < jobs.size
        and (a == b or (jobs[a].name == jobs[b].name and jobs[a].attempt != jobs[b].attempt))
    }
  }
}

pub spec fn is_candidate(job: Job, artifact: Artifact, rules: [Rule]) -> Bool {
  job.started <= (artifact.uploaded else job.started) and any rule in rules {
    rule.covers(artifact.name) and rule.pairs(artifact.name, job)
  }
}

pub spec fn are_candidates(
  positions: [Size],
  jobs: [Job],
  artifact: Artifact,
  rules: [Rule],
) -> Bool {
  (every at in positions { at < jobs.size })
    and every at, job in jobs { positions.has(at) == is_candidate(job, artifact, rules) }
}

pub spec fn is_named_by_rule(attempt: Int, artifact: Artifact, jobs: [Job], rules: [Rule]) -> Bool {
  any rule in rules {
    rule.has_attempt()
      and any job in jobs { rule.pairs(artifact.name, job) and job.attempt == attempt }
  }
}
