// Works out which job an artifact came from. The server only says which run it belongs to.
import ./builds { Job }

pub data Artifact { id: Int, name: Text, uploaded: Moment, is_expired: Bool }

// Returns the position of the job that made each artifact, or none where that's in doubt.
pub fn find_sources(jobs: [Job], artifacts: [Artifact]) -> List<Size?> {
  var sources = artifacts.map(artifact => best_fit(jobs, artifact))

  // A job uploads a name only once. If it seems to have two, the older is a late report from the
  // attempt before.
  var taken = Set<(Size, Text)>()
  positions = List.filled_by(artifacts.size, index => index)
  for index in reverse positions.sorted_by(each => artifacts[each].uploaded) {
    var source = sources[index] else continue
    name = artifacts[index].name
    while taken.has((source, name)) and builds.find_previous(jobs, jobs[source]) is some(earlier) {
      source = earlier
    }

    taken.add((source, name))
    sources[index] = source
  }

  sources
}

// A wrong guess could mix two platforms' results, so a tie is never broken by chance.
fn best_fit(jobs: [Job], artifact: Artifact) -> Size? {
  (words, attempt) = words_and_attempt(artifact.name)
  var candidates = List<Size>()
  for index, job in jobs {
    is_in_attempt = if attempt is some(stated) {
      job.attempt == stated
    } else {
      not jobs.any(later => later.is_rerun_of(job) and later.started <= artifact.uploaded)
    }

    if is_in_attempt and job.started <= artifact.uploaded { candidates.push(index) }
  }

  fits = candidates.map(index => fit(jobs[index], words, artifact.uploaded))
  best = try fits.max()
  if fits.count(each => each == best) > 1 { return none }
  candidates[try fits.find(best)]
}

// Greater is better. The name comes before the time, since a late report arrives while other jobs
// are running.
fn fit(job: Job, artifact_words: [Text], uploaded: Moment) -> (Int, Bool, Bool) {
  job_words = Set.of(words_of(job.name).filter(word => not common_words.has(word)))
  shared = job_words.count(word => artifact_words.has(word))
  was_running = uploaded <= (job.finished else uploaded)
  (shared, was_running, shared == job_words.size)
}

// Nearly every report's name has one of these, so they don't tell jobs apart.
const common_words: List<Text> = [
  "test", "tests", "junit", "result", "results", "report", "reports",
]

// Takes "attempt-2" out of a name, so that its number isn't mistaken for a shard's.
fn words_and_attempt(name: Str) -> (List<Text>, Int?) {
  var words = words_of(name)
  at = words.find("attempt") else return (words, none)
  attempt = words.get(at + 1)?.to_int() else return (words, none)
  words.remove_range(at, at + 2)
  (words, attempt)
}

// Splits a name into runs of letters and runs of digits and dots: "Py3.12-x" is py, 3.12 and x.
fn words_of(name: Str) -> List<Text> {
  var words = List<Text>()
  for chunk in name.lower_ascii().bytes.chunks_by(byte => kind_of(byte)) {
    word = chunk.trim_chars(".")
    if kind_of(chunk[0]) != :separator and not word.is_empty() { words.push(word.utf8_lossy()) }
  }

  words
}

type ByteKind = letter | number | separator

table kind_of(byte: u8) -> ByteKind {
  'a'..='z' or 128..=255 => :letter
  '0'..='9' or '.'       => :number
  else                   => :separator
}
