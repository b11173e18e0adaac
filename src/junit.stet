// Reads a JUnit XML report, as pytest, Maven, Gradle, Jest, GoogleTest and most others write it.
import ./xml

// `group` is the test's class, or else the name of the element around it, which is usually a suite.
pub data TestId { group: Text, name: Text }

pub fn TestId.label(self) -> Text {
  if @group.is_empty() { @name } else { "{@group}::{@name}" }
}

pub fn TestId.size(self) -> Int { @group.size + @name.size }

// With `passed_on_retry`, the runner says that the test failed and then passed within this job.
pub type Status = passed | failed | passed_on_retry | skipped

pub data Outcome { test: TestId, status: Status }

// Most runs have the same cases, so they can share them.
pub type Case = Frozen<Outcome>

// `has_timestamp` is true if any of its suites says when it ran. If it has a failure that names no
// test, `nameless_failure` is the first one's class, or else its suite, and may be empty.
pub data Report {
  cases: List<Case>,
  is_cut_off: Bool,
  has_timestamp: Bool = false,
  nameless_failure: Text? = none,
}

pub spec fn name_bytes(report: Report) -> Int {
  report.cases.sum(case => case.test.group.size + case.test.name.size)
    + (report.nameless_failure?.size else 0)
}

// The cases' names are over the limit. Each may have its suite's, so they can far outgrow the XML.
pub data TooLarge {}

// Returns none if the document is some other kind of XML. A report that's cut off or damaged has
// the cases that were complete by then. An unfinished one is left out, since its failure may be the
// part that's missing.
pub fn parse(document: [u8], max_name_bytes: Int = Int.max_value()) -> Report? {
  claim if succeeds and result is some(report) { name_bytes(report) <= max(max_name_bytes, 0) }

  decoded = xml.from_utf16(document)
  var reader = xml.Reader(decoded?.bytes else document)
  var report = Report { cases: [], is_cut_off: false }
  {
    some(:open(root)) = reader.next_tag() else fail xml.Broken {}
    if not is_suite(root) { return none }
    read_suites(edit reader, root, edit report, max_name_bytes)
  } catch xml.Broken(_) {
    report.is_cut_off = true
  }

  report
}

fn is_suite(element: xml.Element) -> Bool {
  element.is_named("testsuites") or element.is_named("testsuite")
}

fn is_dated_suite(element: xml.Element) -> Bool {
  is_suite(element) and not element.attribute("timestamp").is_empty()
}

fn is_failure(element: xml.Element) -> Bool {
  element.is_named("failure") or element.is_named("error")
}

// An element that's still open.
data Enclosing { name: Text, is_suite: Bool }

fn read_suites(
  edit reader: xml.Reader,
  root: xml.Element,
  edit report: Report,
  max_name_bytes: Int,
) {
  claim name_bytes(report) <= name_bytes(old report) + max(max_name_bytes, 0)

  report.has_timestamp = is_dated_suite(root)
  var enclosing: List<Enclosing> = [Enclosing { name: root.attribute("name"), is_suite: true }]
  var room = max(max_name_bytes, 0)
  while reader.next_tag() is some(tag) {
    invariant room >= 0
      and name_bytes(report) + room == name_bytes(old report) + max(max_name_bytes, 0)

    match tag {
      :close => enclosing.pop()
      :open(element) if element.is_named("testcase") => {
        status = read_status(edit reader, element)
        name = element.attribute("name")
        class = element.attribute("classname")

        // A case with no name is no test. An interrupted pytest writes one, and so may a failed
        // setup.
        if name.is_empty() {
          if status == :failed { report.note_nameless_failure(class, enclosing, edit room) }
          continue
        }

        // Any element around a test may be all that tells it from another of its name.
        test = TestId { group: group_of(class, enclosing.last()), name }
        take_room(edit room, test.size())
        report.cases.push(Frozen.of(Outcome { test, status }))
      }
      :open(element) => {
        if is_dated_suite(element) { report.has_timestamp = true }
        if is_failure(element) and enclosing.last()?.is_suite == true {
          report.note_nameless_failure("", enclosing, edit room)
        }

        enclosing.push(Enclosing { name: element.attribute("name"), is_suite: is_suite(element) })
      }
    }
  }
}

// The name is kept to the end, as a test's is, so it takes up room too.
fn Report.note_nameless_failure(edit self, class: Str, enclosing: [Enclosing], edit room: Int) {
  if @nameless_failure is not none { return }

  // This name only tells the reader where to look, so it passes over elements that aren't suites.
  group = group_of(class, enclosing.last_where(each => each.is_suite))
  take_room(edit room, group.size)
  @nameless_failure = group
}

fn group_of(class: Str, fallback: read Enclosing?) -> Text {
  if class.is_empty() { fallback?.name else "" } else { class }
}

fn take_room(edit room: Int, size: Int) {
  if size > room { fail TooLarge {} }
  room -= size
}

// Reads to the end of a <testcase>.
fn read_status(edit reader: xml.Reader, case: xml.Element) -> Status {
  stated = [
    stated_status(case.attribute("status").lower_ascii()),
    stated_status(case.attribute("result").lower_ascii()),
  ]
  var has_failed = stated.has(:failed), is_skipped = stated.has(:skipped)
  var has_retried = false, depth = 1
  while depth > 0 {
    :open(child) = (reader.next_tag() else fail xml.Broken {}) else {
      depth -= 1
      continue
    }

    depth += 1
    if is_failure(child) { has_failed = true }
    if child.is_named("flakyFailure") or child.is_named("flakyError") { has_retried = true }
    if child.is_named("skipped") { is_skipped = true }
  }

  status_of(has_failed, is_skipped, has_retried)
}

// Some runners give the result in an attribute. A word that isn't known here is not a pass.
table stated_status(word: Str) -> Status {
  "" or "run" or "completed"                 => :passed
  "pass" or "passed" or "success" or "ok"    => :passed
  "fail" or "failed" or "failure" or "error" => :failed
  else                                       => :skipped
}

table status_of(has_failed: Bool, is_skipped: Bool, has_retried: Bool) -> Status {
  true  | _     | _     => :failed
  false | true  | _     => :skipped
  false | false | true  => :passed_on_retry
  false | false | false => :passed
}
