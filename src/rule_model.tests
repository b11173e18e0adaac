// A slow, plain statement of what a rule means. It tries every way to cut a name into one text for
// each token, and shares no code with the program.

pub table Token | text: Str {
  dash          | "-"
  one           | "1"
  star          | "*"
  x             | "\{x}"
  y             | "\{y}"
  shard         | "\{shard}"
  attempt       | "\{attempt}"
  runner        | "\{runner}"
}

pub table Letter | text: Str {
  dash           | "-"
  one            | "1"
  two            | "2"
  accented       | "é"
}

pub type Left = List<Token> where 1 <= it.size <= 4
pub type Right = List<JobToken> where 1 <= it.size <= 4
pub type JobToken = Token where it is not :attempt | :runner
pub type Letters = List<Letter> where it.size <= 2

pub data DrawnRule { left: Left, right: Right }

pub fn DrawnRule.text(self) -> Text {
  "{@left.map(token => token.text).join("")}: {@right.map(token => token.text).join("")}"
}

// Random names seldom fit, so these are made by filling in a side, rightly or not.
pub data Filling { star: Letters, x: Letters, y: Letters, shard: Letters, extra: Letter? }

pub fn Filling.name(self, side: [Token]) -> Text {
  texts = side.map(token => match token {
    :dash | :one => "{token.text}"
    :star => spelled(@star)
    :x => spelled(@x)
    :y | :runner => spelled(@y)
    :shard | :attempt => if @shard.is_empty() { "2" } else { spelled(@shard) }
  })

  "{texts.join("")}{@extra?.text else ""}"
}

fn spelled(letters: [Letter]) -> Text { letters.map(letter => letter.text).join("") }

// The text that a token took, and the bytes before it.
data Part { token: Token, text: Text, start: Size }

fn cuts(side: [Token], name: Str, start: Size = 0) -> List<List<Part>> {
  token = side.first() else return if start == name.size { [[]] } else { [] }
  var found = List<List<Part>>()
  for end in start..=name.size {
    text = name.slice(start, end) else continue
    is_allowed = match token {
      :dash | :one => text == token.text
      :star => true
      :x | :y | :runner => text != ""
      :shard | :attempt => text.parse_digits(10) is not none
        and not (name.get(start - 1) is some('0'..='9') or name.get(end) is some('0'..='9'))
    }

    if not is_allowed { continue }
    for rest in cuts(side[1..], name, end) { found.push([Part { token, text, start }] + rest) }
  }

  found.filter(parts => agree(parts))
}

fn agree(parts: [Part]) -> Bool {
  parts.all(a => parts.all(b => a.token == :star or a.token != b.token or a.text == b.text))
}

pub fn DrawnRule.covers(self, artifact: Str) -> Bool { not cuts(@left, artifact).is_empty() }

pub fn DrawnRule.pairs(self, artifact: Str, job: Str, attempt: Int, runner: Str) -> Bool {
  job_cuts = cuts(@right, job)
  cuts(@left, artifact).any(left => {
    left.all(part => part.token != :attempt or part.text.to_int() == attempt)
      and left.all(part => part.token != :runner or part.text == runner)
      and job_cuts.any(right => agree(left + right))
  })
}

pub fn DrawnRule.names_job(self, job: Str) -> Bool { not cuts(@right, job).is_empty() }

pub fn shard_in(job: Str, drawn: [DrawnRule]) -> Size? {
  parts = drawn.flat_map(rule => cuts(rule.right, job)).flat_map(cut => cut)
  starts = parts.filter(part => part.token == :shard).map(part => part.start)
  if starts.min() == starts.max() { starts.min() } else { none }
}
