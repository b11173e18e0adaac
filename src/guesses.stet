// Guesses which job made an artifact, from the words in their names and the time of the upload.
import ./artifacts
import ./builds { Job }
import ./digits

// `words` and `attempt` are from the artifact's name. A wrong guess could mix two platforms'
// results, so a tie is never broken by chance.
pub fn best_fit(jobs: [Job], words: [Text], attempt: Int?, uploaded: Moment) -> Size? {
  claim artifacts.is_in_attempt(jobs, attempt, result)

  var fits = List<Fit>()
  for index, job in jobs {
    invariant every fit in fits { artifacts.is_in_attempt(jobs, attempt, fit.job) }

    if (attempt is none or attempt == job.attempt) and job.started <= uploaded {
      fits.push(fit_of(index, job, words, uploaded))
    }
  }

  // The name comes before the time, since a late report arrives while other jobs are running.
  closest = closest_by_name(fits)

  // Unless the name says otherwise, the report is from its job's latest attempt.
  latest = closest.filter(fit => {
    attempt is not none
      or not jobs.any(later => later.is_rerun_of(jobs[fit.job]) and later.started <= uploaded)
  })

  best = try latest.max_by(fit => fit.rank())
  is_in_doubt = latest.any(fit => fit.job != best.job and fit.casts_doubt_on(best))
    or closest.any(fit => fit.is_as_well_named_as(best, jobs, words))
    or names_another_runner(jobs[best.job], jobs, words)

  if is_in_doubt { none } else { best.job }
}

// True if the name doesn't tell this job from the best, whichever of them was running.
fn Fit.is_as_well_named_as(self, best: Fit, jobs: [Job], artifact_words: [Text]) -> Bool {
  job = jobs[@job]
  chosen = jobs[best.job]
  if best.shared_words > 0 and is_variant_of(chosen.name, job.name) { return true }

  // Every platform of a matrix makes a report, so only the name can say which this is.
  (@has_whole_name or not best.has_whole_name)
    and job.is_sibling_of(chosen)
    and not has_closer_runner(chosen, job, artifact_words)
}

// True if the artifact's name is closer to the runner of another job with the chosen one's name.
fn names_another_runner(chosen: Job, jobs: [Job], artifact_words: [Text]) -> Bool {
  jobs.any(other => other.name == chosen.name and has_closer_runner(other, chosen, artifact_words))
}

// True if `name` only adds matrix values to `base`, or has them in another order, so a report that
// fits both may be late from `base`. A name that adds a word such as "tests" is a later stage.
fn is_variant_of(name: Str, base: Str) -> Bool {
  (words, base_words) = (Set.of(words_of(name)), Set.of(words_of(base)))
  name != base
    and words.has_all(base_words)
    and common_words.all(word => words.has(word) == base_words.has(word))
}

// True if the artifact's name is closer to the first job's runner than to the other's.
fn has_closer_runner(job: Job, other: Job, artifact_words: [Text]) -> Bool {
  if job.runner == other.runner { return false }

  hints = Set.of(artifact_words).difference(telling_words(job.name))
  (own, others) = (telling_words(job.runner), telling_words(other.runner))
  (named, others_named) = (own.intersection(hints).size, others.intersection(hints).size)
  named > others_named or (named > 0 and named == others_named and others.has_all(own))
}

// How well an artifact fits the job at position `job`.
data Fit {
  job: Size,
  matrix: Text?,  // the part of the job's name before its matrix values, if it has any
  shared_words: Size,
  has_all_values: Bool,
  has_whole_name: Bool,
  is_named: Bool,  // The name is enough to suspect this job, even if it had ended.
  was_running: Bool,
}

fn Fit.rank(self) -> (Bool, Bool) { (@was_running, @has_whole_name) }

// A report that's named for one job may be late, so it isn't given to another just for running. But
// "linux" and "linux tests" are both named by "junit-linux", and are stages that the time tells
// apart.
fn Fit.casts_doubt_on(self, best: Fit) -> Bool {
  in_one_matrix = @matrix is not none and @matrix == best.matrix
  @rank() == best.rank() or (@is_named and (in_one_matrix or not best.is_named))
}

fn fit_of(position: Size, job: Job, artifact_words: [Text], uploaded: Moment) -> Fit {
  claim result.job == position

  name = without_shard_counts(job.name)
  (title, values) = name.cut_text(" (")
  own_words = telling_words(name)
  has_whole_name = own_words.all(word => artifact_words.has(word))

  // A job that's just called "test" has no telling words, so nor has a report that's named for it.
  is_plain_pair =
    name.lower_ascii() is "test" | "tests" and artifact_words.all(word => common_words.has(word))

  Fit {
    job: position,
    matrix: if values is none { none } else { title },
    shared_words: telling_words(job.name).count(word => artifact_words.has(word)),
    has_all_values: telling_words(values else "").all(word => artifact_words.has(word)),
    has_whole_name,
    is_named: (has_whole_name and not own_words.is_empty()) or is_plain_pair,
    was_running: uploaded <= (job.finished else uploaded),
  }
}

// A report's name has all of its job's matrix values, so if there's a "test (linux)" then
// "junit-linux" isn't from "test (linux, debug)".
fn closest_by_name(fits: [Fit]) -> List<Fit> {
  claim every fit in result { fits.has(fit) }

  most = fits.map(fit => fit.shared_words).max() else return []
  closest = fits.filter(fit => fit.shared_words == most)
  closest.filter(fit => {
    fit.has_all_values
      or not closest.any(other => other.has_all_values and other.matrix == fit.matrix)
  })
}

// Drops the number after each slash, since a report's name may leave out how many shards there are.
// So "test (1/4)" has the words of "test (1)".
fn without_shard_counts(name: Str) -> Text {
  var kept = ""
  for index, part in name.split('/').list() {
    kept.add(if index == 0 { part } else { " {digits.trim_start(part)}" })
  }

  kept
}

fn telling_words(name: Str) -> Set<Text> {
  Set.of(words_of(name).filter(word => not common_words.has(word)))
}

// Nearly every report's name has one of these, so they don't tell jobs apart.
const common_words: List<Text> = [
  "test", "tests", "junit", "result", "results", "report", "reports",
]

// Takes "attempt-2" out of a name, so that its number isn't mistaken for a shard's.
pub fn words_and_attempt(name: Str) -> (List<Text>, Int?) {
  var words = words_of(name)
  at = words.find("attempt") else return (words, none)
  attempt = words.get(at + 1)?.to_int() else return (words, none)
  words.remove_range(at, at + 2)
  (words, attempt)
}

// Splits a name into runs of letters and runs of digits and dots: "Py3.12-x" is py, 3.12 and x.
fn words_of(name: Str) -> List<Text> {
  var words = List<Text>()
  for chunk in name.lower_ascii().bytes.chunks_by(byte => kind_of(byte)) {
    word = chunk.trim_chars(".")
    if kind_of(chunk[0]) != :separator and not word.is_empty() { words.push(word.utf8_lossy()) }
  }

  words
}

type ByteKind = letter | number | separator

table kind_of(byte: u8) -> ByteKind {
  'a'..='z' or 128..=255 => :letter
  '0'..='9' or '.'       => :number
  else                   => :separator
}
