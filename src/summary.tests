import ./fixtures { revisions_of }
import ./printed { section_of }
import ./selection { Pattern }

test "each kind of finding has a section" {
  past = revisions_of("pays- gone+ off?, pays+ gone+; pays+ ships~ tax-, pays+ ships+ tax-, ")
  expect text(findings.of(past), 20) == """
    Read 2 runs, with test reports from 4 jobs.

    Flaky, by the rerun time that they caused (2)
      pays: 5m 00s of reruns, 1 flake in 4 results
        main at commit0, ci.yml: test on ubuntu
          failed 1/test/1
          passed 1/test/2
      ships: 0s of reruns, 1 flake in 2 results
        main at commit1, ci.yml: test on ubuntu
          failed, then passed on a retry 2/test/1

    Broken: failed at least twice, and not passed since (1)
      tax: failed in 2 jobs
        main at commit1, ci.yml: test on ubuntu
          failed 2/test/2
          failed 2/test/1

    Never ran: skipped in every report (1)
      off
        main at commit0, ci.yml: test on ubuntu
          1/test/1

    Stopped running: no pass or failure in the branch's latest whole run, or since (1)
      gone
        main at commit1, ci.yml: test on ubuntu
          2/test/2

    Missing results, which don't count as passes (1)
      test: no new report was uploaded
          2/test/3

    """
}

test "a flaky test is shown with its three newest examples" {
  lines = section_of(text(findings.of(revisions_of("x-, x+; x-, x-, x+; x+, x-")), 20), "Flaky")
  expect lines.filter(line => line.starts_with("failed"))
    == ["failed 3/test/2", "failed 2/test/2", "failed 2/test/1"]
}

test "tests that cost the same are ranked by their flakes, and then by name" {
  lines = section_of(text(findings.of(revisions_of("z~; b~ z~ a~")), 20), "Flaky")
  expect lines.filter(line => line.contains("of reruns")).map(line => line.cut(':').0).join(" ")
    == "z a b"
}

test "a long section is shortened, and says so" {
  expect text(findings.of(revisions_of("a? b? c?")), 1).ends_with("1/test/1\n  and 2 more\n")
}

test "a test's name can't control the terminal" {
  expect not text(findings.of(revisions_of("a\u{1b}[2J?")), 1).has(0x1b)
}

test "a pattern can't forge a line" {
  output = text(findings.of(revisions_of("a+"), patterns: [Pattern("b\nc")]), 20)
  expect output.lines().last() == "No test fits --test 'b\u{fffd}c'."
}

// What a report may say of a test, as `cases_of` reads it. Twice is a pass and a failure.
table Mark | endings: List<Text> {
  passed   | ["+"]
  failed   | ["-"]
  retried  | ["~"]
  skipped  | ["?"]
  twice    | ["+", "-"]
  missing  | []
}

const names: List<Text> = ["A::x", "A::y", "B::x"]

table Choice | text: Str | fitting: List<Text> {
  one        | "A::x"    | ["A::x"]
  class      | "A::*"    | ["A::x", "A::y"]
  method     | "*::x"    | ["A::x", "B::x"]
  other      | "B*"      | ["B::x"]
  mistyped   | "x"       | []
}

type Attempts = List<[Mark; 3]> where 1 <= it.size <= 2
type Revisions = List<Attempts> where 1 <= it.size <= 4
type Choices = List<Choice> where 1 <= it.size <= 3

fn report_of(marks: [Mark; 3]) -> Text {
  var cases = ""
  for at, mark in marks {
    for ending in mark.endings { cases += "{names[at]}{ending} " }
  }

  cases
}

// Returns a section's items, each with the lines below it.
fn items_in(output: Str, heading: Str) -> List<Text> {
  var items = List<Text>()
  for line in section_of(output, heading) {
    if names.any(name => line.starts_with(name)) { items.push("") }
    items[items.size - 1] += "{line}\n"
  }

  items
}

test "each section has just what it has of the chosen tests with no pattern" (
  drawn: Revisions,
  choices: Choices,
) {
  story = drawn.map(attempts => attempts.map(marks => report_of(marks)).join(", ")).join("; ")
  past = revisions_of(story)
  all = text(findings.of(past), 20)
  output = text(findings.of(past, patterns: choices.map(choice => Pattern(choice.text))), 20)
  chosen = choices.flat_map(choice => choice.fitting)
  for heading in ["Flaky", "Broken", "Failed once", "Unclear", "Never ran", "Stopped"] {
    items = items_in(all, heading).filter(item => chosen.any(name => item.starts_with(name)))
    expect items_in(output, heading) == items
    expect output.lines()
        .any(line => line.starts_with(heading) and line.ends_with("({items.size})"))
      == not items.is_empty()
  }

  unused = choices.filter(choice => not choice.fitting.any(name => story.contains(name)))
  expect output.lines().filter_map(line => line.strip_prefix("No test fits --test ")).join(" ")
    == unused.map(choice => "'{choice.text}'.").join(" ")
}

test duration {
  59_999      => "59s"
  60_000      => "1m 00s"
  3_599_000   => "59m 59s"
  360_300_000 => "100h 05m"
}
