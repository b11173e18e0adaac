// Works out which job an artifact came from. The server only says which run it belongs to.
import ./builds { Job }
import ./guesses
import ./lost_machines
import ./pairing
import ./rules { Rule, any_covers }

pub data Artifact { id: Int, name: Text, uploaded: Moment?, is_expired: Bool }

pub fn Artifact.came_after(self, moment: Moment) -> Bool {
  @uploaded is some(time) and moment <= time
}

// Returns the position of the job that made each artifact, or none where that's in doubt.
pub fn find_sources(jobs: [Job], artifacts: [Artifact], rules: [Rule] = []) -> List<Size?> {
  claim result.size == artifacts.size

  // A report with no time could be from any job.
  claim every index, source in result { source is none or artifacts[index].uploaded is not none }

  // One that a rule covers goes only to a job that a rule pairs it with, and that had started.
  claim every index, source in result {
    if source is some(at) and any_covers(rules, artifacts[index].name) {
      at < jobs.size and pairing.is_candidate(jobs[at], artifacts[index], rules)
    }
  }

  // It goes nowhere if a different job could have made it.
  claim every index, source in result {
    if source is some(at) and any_covers(rules, artifacts[index].name) {
      every other, job in jobs {
        if other != at and pairing.is_candidate(job, artifacts[index], rules) {
          job.name == jobs[at].name and job.attempt != jobs[at].attempt
        }
      }
    }
  }

  // A report that names its attempt never goes to another.
  claim every index, source in result {
    is_in_attempt(jobs, clues_to(artifacts[index], jobs, rules).attempt, source)
  }

  // One that doesn't is never taken for a rerun's while a lost machine still owes one of its name.
  claim every index, source in result {
    if source is some(at) and clues_to(artifacts[index], jobs, rules).attempt is none {
      lost_machines.is_safe(artifacts[index], jobs[at], jobs, artifacts)
    }
  }

  clues = artifacts.map(artifact => clues_to(artifact, jobs, rules))
  var sources = List.filled_by(artifacts.size, index => clues[index].choose(jobs, artifacts[index]))
  move_repeats_back(edit sources, jobs, artifacts, clues)
  List.filled_by(artifacts.size, index => {
    source = try sources[index]
    may_be_lost = clues[index].attempt is none
      and lost_machines.cast_doubt_on(artifacts[index], source, jobs, artifacts)

    if may_be_lost { none } else { source }
  })
}

// A job uploads a name only once. If it seems to have two, the older is a late report from the
// attempt before, unless its name says otherwise.
fn move_repeats_back(
  edit sources: List<Size?>,
  jobs: [Job],
  artifacts: [Artifact],
  clues: [Clues],
) {
  require sources.size == artifacts.size, clues.size == artifacts.size
  proved require every at, source in sources { follows(clues[at], jobs, artifacts[at], source) }
  claim sources.size == artifacts.size
  claim every at, source in sources { follows(clues[at], jobs, artifacts[at], source) }

  var taken = Set<(Size, Text)>()
  positions = List.filled_by(artifacts.size, index => index)
  for index in reverse positions.sorted_by(each => artifacts[each].uploaded else Moment.epoch()) {
    var source = sources[index] else continue
    name = artifacts[index].name
    if clues[index].attempt is not none { continue }

    var last = source
    while taken.has((source, name)) and builds.find_previous(jobs, jobs[last]) is some(earlier) {
      if clues[index].allow(earlier) { source = earlier }
      last = earlier
    }

    taken.add((source, name))
    sources[index] = source
  }
}

// What an artifact's name says of its job. `paired` has the positions of the jobs that the rules
// allow, or is none if no rule covers it.
data Clues { paired: List<Size>?, words: List<Text>, attempt: Int? }

fn Clues.allow(self, job: Size) -> Bool { @paired?.has(job) else true }

fn clues_to(artifact: Artifact, jobs: [Job], rules: [Rule]) -> Clues {
  claim (result.paired is not none) == any_covers(rules, artifact.name)
  claim if result.paired is some(paired) { pairing.are_candidates(paired, jobs, artifact, rules) }

  // Only a rule's {attempt} can overrule the attempt that's in the name's own words.
  claim result.attempt == guesses.words_and_attempt(artifact.name).1
    or (result.paired is not none
      and result.attempt is some(named)
      and pairing.is_named_by_rule(named, artifact, jobs, rules))

  (words, attempt) = guesses.words_and_attempt(artifact.name)
  by_rule = pairing.of(artifact, jobs, rules) else return Clues { paired: none, words, attempt }
  Clues { paired: by_rule.candidates, words, attempt: by_rule.attempt else attempt }
}

// An artifact that a rule covers is never guessed at.
fn Clues.choose(self, jobs: [Job], artifact: Artifact) -> Size? {
  claim follows(self, jobs, artifact, result)

  uploaded = try artifact.uploaded
  paired = @paired else return guesses.best_fit(jobs, @words, @attempt, uploaded)
  pairing.choose(jobs, paired, @attempt)
}

spec fn follows(clues: Clues, jobs: [Job], artifact: Artifact, source: Size?) -> Bool {
  at = source else return true
  artifact.uploaded is not none
    and is_in_attempt(jobs, clues.attempt, source)
    and if clues.paired is some(paired) {
      paired.has(at) and pairing.are_attempts_of_one_name(jobs, paired)
    }
}

pub spec fn is_in_attempt(jobs: [Job], named: Int?, source: Size?) -> Bool {
  at = source else return true
  at < jobs.size and (named is none or named == jobs[at].attempt)
}
