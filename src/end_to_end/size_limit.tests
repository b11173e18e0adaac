// The limit that --max-report-mb puts on a run's test names.
import server/scenarios { Peers, run_command }
import ../fake_github { FakeArtifact, FakeJob }
import ../fixtures { zip_of }
import ../main { output_of, shop, with_github }
import ../printed { missing_in }

with scenarios
with Peers = shop()

// A report of 100 tests, whose names take just over `kilobytes` thousand bytes in all.
fn long_report(letter: Str, kilobytes: Size) -> Text {
  cases = List.filled_by(100, at => "<testcase name='{at}'/>")
  "<testsuite name='{letter.repeat(10 * kilobytes)}'>{cases.join("")}</testsuite>"
}

fn have_numbered_jobs(archives: [List<u8>]) {
  Peers.jobs = List.filled_by(archives.size, at => FakeJob {
    run: 1,
    name: "test ({at + 1})",
    attempt: 1,
    ending: "success",
  })

  Peers.artifacts = List.filled_by(archives.size, at => FakeArtifact {
    run: 1,
    name: "junit-{at + 1}",
    attempt: 1,
    archive: archives[at],
  })
}

// An artifact with two files, each of which has 100 or 500 thousand bytes of names.
data Bulky { is_large: [Bool; 2], is_early: Bool }

test "--max-report-mb holds the names of all of a run's reports together" {
  with_github(() => {
    have_numbered_jobs(["a", "b", "c"][..].map(letter => zip_of([
      ("a.xml", long_report(letter, 400)),
    ])))
    run = run_command("acme/shop --max-report-mb 1")
    expect run.exit_code == 0 and run.stdout.contains("from 2 jobs.")
    expect missing_in(run.stdout) == ["junit-3: the report is larger than --max-report-mb at job/2"]
  })
}

test "each artifact takes what room is left, in order of upload and then of id" (
  drawn: [Bulky; 3],
) {
  sizes = drawn[..].map(each => each.is_large[..].map(is_large => if is_large { 500 } else { 100 }))
  var room = 1048, counted = 0, refused = List<Int>()
  for at in [0, 1, 2].sorted_by(each => (not drawn[each].is_early, each)) {
    for file, size in sizes[at] {
      if size > room {
        refused.push(at)
        break
      }

      room -= size
      if file == 0 { counted += 1 }
    }
  }

  with_github(() => {
    have_numbered_jobs(sizes.map(both => zip_of([
      ("a.xml", long_report("a", both[0])),
      ("b.xml", long_report("b", both[1])),
    ])))
    for at, each in drawn {
      Peers.artifacts[at].minute = if each.is_early { 8 } else { 9 }
    }

    output = output_of("--max-report-mb 1")
    expect output.contains("from {counted} job")
    expect missing_in(output) == refused.sorted().map(at => {
      "junit-{at + 1}: the report is larger than --max-report-mb at job/{at}"
    })
  })
}
