// Failures that name no test, as from a class's setup.
import server/scenarios { Peers }
import ../fake_github { FakeArtifact, upload }
import ../fixtures { zip_of }
import ../main { job_on_ubuntu, output_of, shop, with_github }
import ../printed { missing_in, stopped_in }

with scenarios
with Peers = shop()

// Run 1 passes CartTest::pays and B::o. Each later run fails, and its `junit` has these files.
fn have_failed_runs(count: Size, files: [Text]) {
  Peers.jobs = [job_on_ubuntu("test")]
  Peers.artifacts = [upload(1, "junit", 1, "CartTest::pays+ B::o+")]
  for run in 2..2 + count {
    stamped = files.map(file => file.replace("STAMP", "{run}"))
    archive = zip_of(stamped.map(file => ("junit.xml", file[..])))
    Peers.jobs.push(job_on_ubuntu("test", "failure", run: run))
    Peers.artifacts.push(FakeArtifact { run, name: "junit", attempt: 1, archive })
  }
}

// A report with a pass of B::o, and then `rest`.
fn report_with(rest: Str) -> Text {
  "<testsuite timestamp='STAMP'><testcase classname='B' name='o'/>{rest}</testsuite>"
}

const failed_setup =
  `<testcase name="" classname="CartTest"><error message="BeforeAll"/></testcase>`

// Something that a report may have. If it's a failure that names no test, `class` is its class.
table Part      | class: Text? | xml: Text {
  named_failure | none         | `<testcase classname="B" name="f"><error/></testcase>`
  passed        | none         | `<testcase classname="C"/>`
  skipped       | none         | `<testcase name=""><skipped/></testcase>`
  retried       | none         | `<testcase name=""><flakyFailure/></testcase>`
  printed       | none         | `<system-out><error/></system-out>`
  empty_name    | "C"          | `<testcase classname="C" name=""><failure/></testcase>`
  no_name       | "D"          | `<testcase classname="D"><error/></testcase>`
  stated        | "E"          | `<testcase classname="E" status="failed"/>`
  no_class      | ""           | `<testcase><error/></testcase>`
  suite_error   | ""           | `<error message="BeforeAll">trace</error>`
  suite_failure | ""           | `<failure/>`
}

// A part is in the outer suite, which has no name, or in a suite of its own.
data Placed { part: Part, is_in_named_suite: Bool }
type PlacedParts = List<Placed> where it.size <= 3
data DrawnFile { parts: PlacedParts, is_cut_off: Bool }
type DrawnFiles = List<DrawnFile> where 1 <= it.size <= 2

fn DrawnFile.xml(self) -> Text {
  parts = @parts.map(each => {
    if each.is_in_named_suite {
      "<testsuite name='S'>{each.part.xml}</testsuite>"
    } else {
      each.part.xml
    }
  })

  whole = report_with(parts.join(""))
  if @is_cut_off { whole.trim_suffix("</testsuite>") } else { whole }
}

// What the output has to say of a part.
fn Placed.notice(self) -> Text? {
  class = try @part.class
  if class != "" { return "a failure in {class} names no test" }
  if @is_in_named_suite { "a failure in S names no test" } else { "a failure names no test" }
}

test "a failed class setup is listed as missing, and its tests haven't stopped" {
  (rest, group) = each(
    (failed_setup, "CartTest"),
    (`<testsuite name="Checkout"><error message="BeforeAll"/></testsuite>`, "Checkout"),
  )
  with_github(() => {
    have_failed_runs(2, [report_with(rest)])
    expect output_of() == """
      Read 3 runs, with test reports from 3 jobs.
      No test both passed and failed on the same revision and platform.

      Missing results, which don't count as passes (2)
        junit: a failure in {group} names no test
            job/2
        junit: a failure in {group} names no test
            job/1

      """
  })
}

test "a nameless case that passes is ignored" {
  with_github(() => {
    have_failed_runs(2, [report_with(`<testcase name="" classname="CartTest"></testcase>`)])
    output = output_of()
    expect missing_in(output) == []
      and stopped_in(output).map(each => each.test) == ["CartTest::pays"]
  })
}

test "a report's first failure that names no test is listed, once, and stops no test" (
  files: DrawnFiles,
) {
  parts = files.flat_map(file => file.parts)
  var notices = parts.filter_map(each => each.notice())
  if files.any(file => file.is_cut_off) {
    notices.push("the report is cut off, so only its complete results count")
  }

  with_github(() => {
    have_failed_runs(1, files.map(file => file.xml()))
    output = output_of()
    expect missing_in(output) == notices.first_items(1).map(notice => "junit: {notice} at job/1")
    expect stopped_in(output).is_empty() == not notices.is_empty()
    expect output.contains("B::f: failed in 1 job")
      == parts.any(each => each.part == :named_failure)
  })
}
