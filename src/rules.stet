// The rules that --source gives, each of which says which jobs make which artifacts.
import ./builds { Job }
import ./digits
import ./templates { Choice, Goal, Piece }

// `text` is the rule as it was given.
pub type Rule { pub readonly text: Text, artifact: List<Piece>, job: List<Piece> }

pub table Mistake | description: Str {
  no_colon        | "it needs a colon between the artifact and the job"
  empty_side      | "one of its sides is empty"
  stray_brace     | "braces can only go around letters, as in \{os}"
  misplaced_word  | "\{attempt} and \{runner} can only be on the left"
}

const numbers: List<Text> = ["shard", "attempt"]
const shard = Piece.number("shard")
const attempt = Piece.number("attempt")
const runner = Piece.word("runner")

pub fn parse(text: Str) -> Rule {
  (left, some(right)) = text.cut(':') else fail Mistake.no_colon
  rule = Rule { text, artifact: parse_side(left), job: parse_side(right) }
  if rule.job.has(attempt) or rule.job.has(runner) { fail Mistake.misplaced_word }
  rule
}

fn parse_side(side: Str) -> List<Piece> {
  if side.is_blank() { fail Mistake.empty_side }
  templates.parse(side.trim(), numbers) else fail Mistake.stray_brace
}

// With no job to go by, {attempt} may be any number, and {runner} any text.
pub fn Rule.covers(self, artifact: Str) -> Bool {
  templates.fit([Goal { pieces: @artifact, name: artifact }])
}

pub fn any_covers(rules: [Rule], artifact: Str) -> Bool { rules.any(rule => rule.covers(artifact)) }

pub fn Rule.names_job(self, job: Str) -> Bool { templates.fit([Goal { pieces: @job, name: job }]) }

pub fn Rule.has_attempt(self) -> Bool { @artifact.has(attempt) }

pub fn Rule.pairs(self, artifact: Str, job: Job) -> Bool {
  // The job comes first, since its commas and parentheses leave few choices.
  goals = [Goal { pieces: @job, name: job.name }, Goal { pieces: @artifact, name: artifact }]
  its_runner = Choice { word: "runner", text: job.runner }
  if not @has_attempt() { return templates.fit(goals, [its_runner]) }

  for start in 0..artifact.size {
    text = artifact[start..digits.number_at(artifact, start) else continue]
    if text.to_int() == job.attempt
        and templates.fit(goals, [its_runner, Choice { word: "attempt", text }]) {
      return true
    }
  }

  false
}

// Returns where a shard's number begins in a job's name, if the rules agree on one place. A job
// that's named as in "test (1/2)" is a shard already.
pub fn find_shard(rules: [Rule], job: Str) -> Size? {
  places = Set.of(rules.flat_map(rule => rule.shard_places(job))).keys()
  if places.size == 1 and not builds.names_a_shard(job) { places[0] } else { none }
}

fn Rule.shard_places(self, job: Str) -> List<Size> {
  var places = List<Size>()
  for at, piece in @job {
    if piece != shard { continue }

    for start in 0..job.size {
      end = digits.number_at(job, start) else continue
      before = Goal { pieces: @job[..at], name: job[..start] }
      after = Goal { pieces: @job[at + 1..], name: job[end..] }
      if templates.fit([before, after], [Choice { word: "shard", text: job[start..end] }]) {
        places.push(start)
      }
    }
  }

  places
}
