// Fits names to templates such as "junit-{os}-*", where a word stands for the same text throughout.
import unicode
import ./digits

pub type Piece =
  | literal(Text)
  | wildcard
  | word(Text)    // any text that isn't empty
  | number(Text)  // a whole run of digits

// Returns none if a brace isn't one of a pair around letters. `numbers` are the words that stand
// for digits.
pub fn parse(text: Str, numbers: [Text]) -> List<Piece>? {
  var pieces = List<Piece>(), rest = text
  while rest.find_in(special) is some(at) {
    if at > 0 { pieces.push(:literal(rest[..at])) }
    if rest[at] == '*' {
      pieces.push(:wildcard)
      rest = rest[at + 1..]
      continue
    }

    (word, after) = (try rest[at..].strip_prefix("\{")).cut('}')
    if word.is_empty() or not word.chars.all(char => unicode.is_letter(char)) { return none }
    pieces.push(if numbers.has(word) { :number(word) } else { :word(word) })
    rest = try after
  }

  if not rest.is_empty() { pieces.push(:literal(rest)) }
  pieces
}

const special = ascii_set(`*{}`)

// A name, and the template that has to make all of it.
pub data Goal { pieces: [Piece], name: Str }

// The text that a word stands for.
pub data Choice { word: Str, text: Str }

// True if some choice of texts for the other words makes every goal's name.
pub fn fit(goals: [Goal], chosen: [Choice] = []) -> Bool {
  var dead_ends = Set<Step>()
  fit_from(goals, Step {}, chosen, edit dead_ends)
}

// How far a search has come: to a goal, one of its pieces, and a position in its name.
data Step { goal: Size = 0, piece: Size = 0, at: Size = 0 }

fn Step.past(self, end: Size) -> Step { Step { ..self, piece: @piece + 1, at: end } }

// Anyone who opens a pull request can choose the names. `dead_ends` has the steps that were already
// tried with these choices, or each further `*` would multiply the work.
fn fit_from(goals: [Goal], step: Step, chosen: [Choice], edit dead_ends: Set<Step>) -> Bool {
  goal = goals.get(step.goal) else return true
  piece = goal.pieces.get(step.piece) else return step.at == goal.name.size
    and fit_from(goals, Step { goal: step.goal + 1 }, chosen, edit dead_ends)

  if piece.known_text(chosen) is some(text) {
    end = step.at + text.size
    return goal.name[step.at..].starts_with(text)
      and piece.can_cover(goal.name, step.at, end)
      and fit_from(goals, step.past(end), chosen, edit dead_ends)
  }

  if not dead_ends.add(step) { return false }

  later_goals = goals[step.goal + 1..].filter(later => later.pieces.has(piece))
  comes_again = goal.pieces[step.piece + 1..].has(piece) or not later_goals.is_empty()
  for end in step.at..=goal.name.size {
    if not piece.can_cover(goal.name, step.at, end) { continue }

    if comes_again and piece is :word(word) | :number(word) {
      text = goal.name[step.at..end]
      if later_goals.any(later => not later.name.contains(text)) { break }

      var new_dead_ends = Set<Step>()
      choices = chosen + [Choice { word, text }]
      if fit_from(goals, step.past(end), choices, edit new_dead_ends) { return true }
    } else if fit_from(goals, step.past(end), chosen, edit dead_ends) {
      return true
    }
  }

  false
}

fn Piece.known_text(self, chosen: [Choice]) -> Str? {
  match self {
    :literal(text) => text
    :wildcard => none
    :word(word) | :number(word) => chosen.first_where(choice => choice.word == word)?.text
  }
}

fn Piece.can_cover(self, name: Str, start: Size, end: Size) -> Bool {
  match self {
    :literal(_) | :wildcard => name.is_boundary(end)
    :word(_) => start < end and name.is_boundary(end)
    :number(_) => digits.number_at(name, start) == end
  }
}
