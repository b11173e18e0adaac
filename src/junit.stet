// Reads a JUnit XML report, as pytest, Maven, Gradle, Jest, GoogleTest and most others write it.
import ./xml

// `group` is the test's class, or its suite if it has no class.
pub data TestId { group: Text, name: Text }

pub fn TestId.label(self) -> Text {
  if @group.is_empty() { @name } else { "{@group}::{@name}" }
}

pub fn TestId.size(self) -> Int { @group.size + @name.size }

// With `passed_on_retry`, the runner says that the test failed and then passed within this job.
pub type Status = passed | failed | passed_on_retry | skipped

pub data Outcome { test: TestId, status: Status }

// Most runs have the same cases, so they can share them.
pub type Case = Frozen<Outcome>

// `has_timestamp` is true if any of its suites says when it ran.
pub data Report { cases: List<Case>, is_cut_off: Bool, has_timestamp: Bool = false }

pub spec fn name_bytes(cases: [Case]) -> Int {
  cases.sum(case => case.test.group.size + case.test.name.size)
}

// The cases' names are over the limit. Each may have its suite's, so they can far outgrow the XML.
pub data TooLarge {}

// Returns none if the document is some other kind of XML. A report that's cut off or damaged has
// the cases that were complete by then. An unfinished one is left out, since its failure may be the
// part that's missing.
pub fn parse(document: [u8], max_name_bytes: Int = Int.max_value()) -> Report? {
  claim if succeeds and result is some(report) {
    name_bytes(report.cases) <= max(max_name_bytes, 0)
  }

  decoded = xml.from_utf16(document)
  var reader = xml.Reader(decoded?.bytes else document)
  var report = Report { cases: [], is_cut_off: false }
  {
    some(:open(root)) = reader.next_tag() else fail xml.Broken {}
    if not is_suite(root) { return none }
    read_suites(edit reader, root, edit report, max_name_bytes)
  } catch xml.Broken(_) {
    report.is_cut_off = true
  }

  report
}

fn is_suite(element: xml.Element) -> Bool {
  element.is_named("testsuites") or element.is_named("testsuite")
}

fn is_dated_suite(element: xml.Element) -> Bool {
  is_suite(element) and not element.attribute("timestamp").is_empty()
}

fn read_suites(
  edit reader: xml.Reader,
  root: xml.Element,
  edit report: Report,
  max_name_bytes: Int,
) {
  claim name_bytes(report.cases) <= name_bytes(old report.cases) + max(max_name_bytes, 0)

  report.has_timestamp = is_dated_suite(root)
  var enclosing_names: List<Text> = [root.attribute("name")]
  var room = max(max_name_bytes, 0)
  while reader.next_tag() is some(tag) {
    invariant room >= 0
      and name_bytes(report.cases) + room == name_bytes(old report.cases) + max(max_name_bytes, 0)

    match tag {
      :close => enclosing_names.pop()
      :open(element) if element.is_named("testcase") => {
        status = read_status(edit reader, element)
        name = element.attribute("name")

        // An interrupted pytest writes a case with no name, which is no test.
        if name.is_empty() { continue }

        class = element.attribute("classname")
        group = if class.is_empty() { enclosing_names.last() else "" } else { class }
        test = TestId { group, name }
        if test.size() > room { fail TooLarge {} }
        room -= test.size()
        report.cases.push(Frozen.of(Outcome { test, status }))
      }
      :open(element) => {
        if is_dated_suite(element) { report.has_timestamp = true }
        enclosing_names.push(element.attribute("name"))
      }
    }
  }
}

// Reads to the end of a <testcase>.
fn read_status(edit reader: xml.Reader, case: xml.Element) -> Status {
  stated = [
    stated_status(case.attribute("status").lower_ascii()),
    stated_status(case.attribute("result").lower_ascii()),
  ]
  var has_failed = stated.has(:failed), is_skipped = stated.has(:skipped)
  var has_retried = false, depth = 1
  while depth > 0 {
    :open(child) = (reader.next_tag() else fail xml.Broken {}) else {
      depth -= 1
      continue
    }

    depth += 1
    if child.is_named("failure") or child.is_named("error") { has_failed = true }
    if child.is_named("flakyFailure") or child.is_named("flakyError") { has_retried = true }
    if child.is_named("skipped") { is_skipped = true }
  }

  status_of(has_failed, is_skipped, has_retried)
}

// Some runners give the result in an attribute. A word that isn't known here is not a pass.
table stated_status(word: Str) -> Status {
  "" or "run" or "completed"                 => :passed
  "pass" or "passed" or "success" or "ok"    => :passed
  "fail" or "failed" or "failure" or "error" => :failed
  else                                       => :skipped
}

table status_of(has_failed: Bool, is_skipped: Bool, has_retried: Bool) -> Status {
  true  | _     | _     => :failed
  false | true  | _     => :skipped
  false | false | true  => :passed_on_retry
  false | false | false => :passed
}
