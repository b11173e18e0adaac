// Works out which job an artifact came from. The server only says which run it belongs to.
import ./builds { Job }
import ./rules { Rule }

pub data Artifact { id: Int, name: Text, uploaded: Moment?, is_expired: Bool }

fn Artifact.came_after(self, moment: Moment) -> Bool { @uploaded is some(time) and moment <= time }

// Returns the position of the job that made each artifact, or none where that's in doubt.
pub fn find_sources(jobs: [Job], artifacts: [Artifact], given: [Rule] = []) -> List<Size?> {
  claim result.size == artifacts.size

  // A report with no time could be from any job.
  claim every index, source in result { source is none or artifacts[index].uploaded is not none }

  // One that a rule covers goes only to a job that a rule pairs it with, and that had started.
  claim every index, source in result {
    if source is some(at) and rules.cover(given, artifacts[index].name) {
      at < jobs.size and is_candidate(jobs[at], artifacts[index], given)
    }
  }

  // It goes nowhere if a different job could have made it.
  claim every index, source in result {
    if source is some(at) and rules.cover(given, artifacts[index].name) {
      every other, job in jobs {
        if other != at and is_candidate(job, artifacts[index], given) {
          job.name == jobs[at].name and job.attempt != jobs[at].attempt
        }
      }
    }
  }

  // A report that names its attempt never goes to another.
  claim every index, source in result {
    is_in_attempt(jobs, clues_to(artifacts[index], jobs, given).attempt, source)
  }

  // One that doesn't is never taken for a rerun's while a lost machine still owes one of its name.
  claim every index, source in result {
    if source is some(at) and clues_to(artifacts[index], jobs, given).attempt is none {
      is_safe_from_lost_machines(jobs, artifacts, artifacts[index], jobs[at])
    }
  }

  clues = artifacts.map(artifact => clues_to(artifact, jobs, given))
  var sources = List.filled_by(artifacts.size, index => clues[index].choose(jobs, artifacts[index]))

  // A job uploads a name only once. If it seems to have two, the older is a late report from the
  // attempt before, unless its name says otherwise.
  var taken = Set<(Size, Text)>()
  positions = List.filled_by(artifacts.size, index => index)
  for index in reverse positions.sorted_by(each => artifacts[each].uploaded else Moment.epoch()) {
    invariant every at, source in sources { follows(clues[at], jobs, artifacts[at], source) }

    var source = sources[index] else continue
    name = artifacts[index].name
    if clues[index].attempt is not none { continue }

    var last = source
    while taken.has((source, name)) and builds.find_previous(jobs, jobs[last]) is some(earlier) {
      if clues[index].allow(earlier) { source = earlier }
      last = earlier
    }

    taken.add((source, name))
    sources[index] = source
  }

  List.filled_by(artifacts.size, index => {
    source = try sources[index]
    if clues[index].attempt is not none { return source }
    if may_be_from_lost_machine(jobs, artifacts, artifacts[index], source) { none } else { source }
  })
}

// What an artifact's name says of its job. `paired` has the positions of the jobs that the rules
// allow, or is none if no rule covers it.
data Clues { paired: List<Size>?, attempt: Int? }

fn Clues.allow(self, job: Size) -> Bool { @paired?.has(job) else true }

fn clues_to(artifact: Artifact, jobs: [Job], given: [Rule]) -> Clues {
  claim (result.paired is not none) == rules.cover(given, artifact.name)
  claim if result.paired is some(positions) { are_candidates(positions, jobs, artifact, given) }

  claim result.paired is not none or result.attempt == words_and_attempt(artifact.name).1

  // Only a rule's {attempt} can overrule the attempt that's in the name's own words.
  claim result.attempt == words_and_attempt(artifact.name).1 or any rule in given {
    rule.has_attempt() and any job in jobs {
      rule.pairs(artifact.name, job) and result.attempt == job.attempt
    }
  }

  attempt = words_and_attempt(artifact.name).1
  if not rules.cover(given, artifact.name) { return Clues { paired: none, attempt } }

  covering = given.filter(rule => rule.covers(artifact.name))
  positions: List<Size> = List.filled_by(jobs.size, at => at)
  paired = positions.filter(at => {
    (artifact.uploaded is none or artifact.came_after(jobs[at].started))
      and covering.any(rule => rule.pairs(artifact.name, jobs[at]))
  })

  // A name in which {attempt} could be either of two attempts doesn't say which it's from.
  if paired[..] is [only]
      and covering.all(rule => rule.has_attempt() or not rule.pairs(artifact.name, jobs[only])) {
    return Clues { paired, attempt: jobs[only].attempt }
  }

  Clues { paired, attempt }
}

spec fn is_candidate(job: Job, artifact: Artifact, given: [Rule]) -> Bool {
  job.started <= (artifact.uploaded else job.started) and any rule in given {
    rule.covers(artifact.name) and rule.pairs(artifact.name, job)
  }
}

spec fn are_candidates(positions: [Size], jobs: [Job], artifact: Artifact, given: [Rule]) -> Bool {
  (every at in positions { at < jobs.size })
    and every at, job in jobs { positions.has(at) == is_candidate(job, artifact, given) }
}

// True if a rule covers the artifact, but none pairs it with a job that could have made it.
pub fn fits_no_job(artifact: Artifact, jobs: [Job], given: [Rule]) -> Bool {
  claim result
    == (rules.cover(given, artifact.name)
      and every job in jobs { not is_candidate(job, artifact, given) })

  clues_to(artifact, jobs, given).paired is some(paired) and paired.is_empty()
}

// If the rules allow just one job, this returns the attempt of it that's named, or else the latest.
// With no rule, it guesses.
fn Clues.choose(self, jobs: [Job], artifact: Artifact) -> Size? {
  claim if @paired is not none or @attempt == words_and_attempt(artifact.name).1 {
    follows(self, jobs, artifact, result)
  }

  paired = @paired else return best_fit(jobs, artifact)
  if artifact.uploaded is none or not are_one_job(jobs, paired) { return none }
  paired
    .filter(at => @attempt is none or @attempt == jobs[at].attempt)
    .max_by(at => jobs[at].attempt)
}

spec fn follows(clues: Clues, jobs: [Job], artifact: Artifact, source: Size?) -> Bool {
  at = source else return true
  artifact.uploaded is not none
    and is_in_attempt(jobs, clues.attempt, source)
    and if clues.paired is some(paired) { paired.has(at) and are_namesakes(jobs, paired) }
}

spec fn are_namesakes(jobs: [Job], positions: [Size]) -> Bool {
  every a in positions {
    every b in positions {
      a < jobs.size
        and b < jobs.size
        and (a == b or (jobs[a].name == jobs[b].name and jobs[a].attempt != jobs[b].attempt))
    }
  }
}

fn are_one_job(jobs: [Job], positions: [Size]) -> Bool {
  claim if result { are_namesakes(jobs, positions) }

  positions.all(a => {
    attempts = builds.attempts_of(jobs, jobs[a])
    positions.all(b => a == b or (jobs[a].attempt != jobs[b].attempt and attempts.has(jobs[b])))
  })
}

// A lost machine may live on, and upload at any time. So until it has delivered a name, there's no
// telling its report from a rerun's.
fn may_be_from_lost_machine(
  jobs: [Job],
  artifacts: [Artifact],
  artifact: Artifact,
  source: Size,
) -> Bool {
  claim result or is_safe_from_lost_machines(jobs, artifacts, artifact, jobs[source])

  attempts = builds.attempts_of(jobs, jobs[source])
  attempts.any(rerun => {
    artifact.came_after(rerun.started)
      and attempts.any(earlier => still_owes(earlier, rerun, artifact.name, artifacts))
  })
}

// True if the job's machine was lost, and this rerun of it began before the name was uploaded.
fn still_owes(job: Job, rerun: Job, name: Text, artifacts: [Artifact]) -> Bool {
  job.ending == :machine_lost
    and rerun.is_rerun_of(job)
    and not artifacts.any(
      each => each.name == name
        and each.came_after(job.started)
        and not each.came_after(rerun.started)
    )
}

spec fn is_in_attempt(jobs: [Job], named: Int?, source: Size?) -> Bool {
  at = source else return true
  at < jobs.size and (named is none or named == jobs[at].attempt)
}

spec fn is_safe_from_lost_machines(
  jobs: [Job],
  artifacts: [Artifact],
  artifact: Artifact,
  job: Job,
) -> Bool {
  uploaded = artifact.uploaded else return true
  job.started > uploaded or every lost in jobs {
    if lost.ending == :machine_lost and job.is_rerun_of(lost) and job.runner == lost.runner {
      any own in artifacts {
        own.name == artifact.name
          and own.uploaded is some(time)
          and lost.started <= time < job.started
      }
    }
  }
}

// A wrong guess could mix two platforms' results, so a tie is never broken by chance.
fn best_fit(jobs: [Job], artifact: Artifact) -> Size? {
  claim is_in_attempt(jobs, words_and_attempt(artifact.name).1, result)
  claim result is none or artifact.uploaded is not none

  uploaded = try artifact.uploaded
  (words, attempt) = words_and_attempt(artifact.name)
  var fits = List<Fit>()
  for index, job in jobs {
    invariant every fit in fits { is_in_attempt(jobs, attempt, fit.job) }

    if (attempt is none or attempt == job.attempt) and job.started <= uploaded {
      fits.push(fit_of(index, job, words, uploaded))
    }
  }

  // The name comes before the time, since a late report arrives while other jobs are running.
  closest = closest_by_name(fits)

  // Unless the name says otherwise, the report is from its job's latest attempt.
  latest = closest.filter(fit => {
    attempt is not none
      or not jobs.any(later => later.is_rerun_of(jobs[fit.job]) and later.started <= uploaded)
  })

  best = try latest.max_by(fit => fit.rank())
  if latest.any(fit => fit.job != best.job and fit.casts_doubt_on(best)) { return none }

  chosen = jobs[best.job]
  if best.shared_words > 0 and closest.any(fit => is_variant_of(chosen.name, jobs[fit.job].name)) {
    return none
  }

  if jobs.any(other => other.name == chosen.name and has_closer_runner(other, chosen, words)) {
    return none
  }

  // Every platform of a matrix makes a report, so only the name can say which this is.
  has_rival = closest.any(fit => {
    (fit.has_whole_name or not best.has_whole_name)
      and jobs[fit.job].is_sibling_of(chosen)
      and not has_closer_runner(chosen, jobs[fit.job], words)
  })

  if has_rival { none } else { best.job }
}

// True if `name` only adds matrix values to `base`, or has them in another order, so a report that
// fits both may be late from `base`. A name that adds a word such as "tests" is a later stage.
fn is_variant_of(name: Str, base: Str) -> Bool {
  (words, base_words) = (Set.of(words_of(name)), Set.of(words_of(base)))
  name != base
    and words.has_all(base_words)
    and common_words.all(word => words.has(word) == base_words.has(word))
}

// True if the artifact's name is closer to the first job's runner than to the other's.
fn has_closer_runner(job: Job, other: Job, artifact_words: [Text]) -> Bool {
  if job.runner == other.runner { return false }

  hints = Set.of(artifact_words).difference(telling_words(job.name))
  (own, others) = (telling_words(job.runner), telling_words(other.runner))
  (named, others_named) = (own.intersection(hints).size, others.intersection(hints).size)
  named > others_named or (named > 0 and named == others_named and others.has_all(own))
}

// How well an artifact fits the job at position `job`.
data Fit {
  job: Size,
  matrix: Text?,  // the part of the job's name before its matrix values, if it has any
  shared_words: Size,
  has_all_values: Bool,
  has_whole_name: Bool,
  is_named: Bool,  // The name is enough to suspect this job, even if it had ended.
  was_running: Bool,
}

fn Fit.rank(self) -> (Bool, Bool) { (@was_running, @has_whole_name) }

// A report that's named for one job may be late, so it isn't given to another just for running. But
// "linux" and "linux tests" are both named by "junit-linux", and are stages that the time tells
// apart.
fn Fit.casts_doubt_on(self, best: Fit) -> Bool {
  in_one_matrix = @matrix is not none and @matrix == best.matrix
  @rank() == best.rank() or (@is_named and (in_one_matrix or not best.is_named))
}

fn fit_of(position: Size, job: Job, artifact_words: [Text], uploaded: Moment) -> Fit {
  claim result.job == position

  name = without_shard_counts(job.name)
  (title, values) = name.cut_text(" (")
  own_words = telling_words(name)
  has_whole_name = own_words.all(word => artifact_words.has(word))

  // A job that's just called "test" has no telling words, so nor has a report that's named for it.
  is_plain_pair =
    name.lower_ascii() is "test" | "tests" and artifact_words.all(word => common_words.has(word))

  Fit {
    job: position,
    matrix: if values is none { none } else { title },
    shared_words: telling_words(job.name).count(word => artifact_words.has(word)),
    has_all_values: telling_words(values else "").all(word => artifact_words.has(word)),
    has_whole_name,
    is_named: (has_whole_name and not own_words.is_empty()) or is_plain_pair,
    was_running: uploaded <= (job.finished else uploaded),
  }
}

// A report's name has all of its job's matrix values, so if there's a "test (linux)" then
// "junit-linux" isn't from "test (linux, debug)".
fn closest_by_name(fits: [Fit]) -> List<Fit> {
  claim every fit in result { fits.has(fit) }

  most = fits.map(fit => fit.shared_words).max() else return []
  closest = fits.filter(fit => fit.shared_words == most)
  closest.filter(fit => {
    fit.has_all_values
      or not closest.any(other => other.has_all_values and other.matrix == fit.matrix)
  })
}

// A report's name may leave out how many shards there are. This turns "test (1/4)" into "test (1
// )".
fn without_shard_counts(name: Str) -> Text {
  var kept = ""
  for index, part in name.split('/').list() {
    kept.add(if index == 0 { part } else { " {part[part.skip(0, digits)..]}" })
  }

  kept
}

const digits = ascii_set("0123456789")

fn telling_words(name: Str) -> Set<Text> {
  Set.of(words_of(name).filter(word => not common_words.has(word)))
}

// Nearly every report's name has one of these, so they don't tell jobs apart.
const common_words: List<Text> = [
  "test", "tests", "junit", "result", "results", "report", "reports",
]

// Takes "attempt-2" out of a name, so that its number isn't mistaken for a shard's.
fn words_and_attempt(name: Str) -> (List<Text>, Int?) {
  var words = words_of(name)
  at = words.find("attempt") else return (words, none)
  attempt = words.get(at + 1)?.to_int() else return (words, none)
  words.remove_range(at, at + 2)
  (words, attempt)
}

// Splits a name into runs of letters and runs of digits and dots: "Py3.12-x" is py, 3.12 and x.
fn words_of(name: Str) -> List<Text> {
  var words = List<Text>()
  for chunk in name.lower_ascii().bytes.chunks_by(byte => kind_of(byte)) {
    word = chunk.trim_chars(".")
    if kind_of(chunk[0]) != :separator and not word.is_empty() { words.push(word.utf8_lossy()) }
  }

  words
}

type ByteKind = letter | number | separator

table kind_of(byte: u8) -> ByteKind {
  'a'..='z' or 128..=255 => :letter
  '0'..='9' or '.'       => :number
  else                   => :separator
}
