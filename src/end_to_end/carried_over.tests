// Reports that are uploaded again, by a later attempt or by another run.
import server/scenarios { Peers }
import ../fake_github { FakeArtifact, FakeJob, upload }
import ../fixtures { junit_of, zip_of }
import ../main { output_of, shop, with_github }
import ../printed { missing_in, section_of, stopped_in }
import ../stale_model { Uploads }

with scenarios
with Peers = shop()

test "a report that a rerun uploads again is counted once" {
  with_github(() => {
    failure = upload(1, "junit", 1, "pays-")
    Peers.jobs = [1, 2].map(attempt => FakeJob { run: 1, name: "test", attempt, ending: "failure" })
    Peers.artifacts = [failure, FakeArtifact { ..failure, attempt: 2 }]
    output = output_of()
    expect output.contains("pays: failed in 1 job\n") and not output.contains("Broken")
  })
}

test "a pass that's left over from another run doesn't make a test flaky, if it has a timestamp" {
  stamp = each("2027-03-01T01:00:00", "")
  with_github(() => {
    Peers.jobs = [
      FakeJob { run: 1, name: "test", attempt: 1, ending: "success" },
      FakeJob { run: 2, name: "test", attempt: 1, ending: "failure" },
      FakeJob { run: 2, name: "test", attempt: 2, ending: "failure" },
    ]
    archive = zip_of([("junit.xml", junit_of("a+ b+", stamp))])
    pass = FakeArtifact { run: 1, name: "junit", attempt: 1, archive }
    Peers.artifacts = [pass, FakeArtifact { ..pass, run: 2 }, upload(2, "junit", 2, "a- b+")]
    output = output_of()
    if stamp == "" {
      expect output.contains("from 3 jobs.\n\nFlaky") and missing_in(output) == []
    } else {
      expect output.contains("from 2 jobs.\nNo test both")
      expect section_of(output, "Failed once").first() == "a: failed in 1 job"
      expect missing_in(output) == ["test: a report was carried over from another run at job/1"]
    }
  })
}

test "an old run's rerun doesn't count a newer run's report" {
  with_github(() => {
    Peers.jobs = [
      FakeJob { run: 1, name: "test", attempt: 1, ending: "failure" },
      FakeJob { run: 2, name: "test", attempt: 1, ending: "success" },
      FakeJob { run: 1, name: "test", attempt: 2, ending: "success" },
    ]
    pass = upload(2, "junit", 1, "a+")
    Peers.artifacts = [
      upload(1, "junit", 1, "a-"),
      pass,
      FakeArtifact { ..pass, run: 1, attempt: 2 },
    ]
    expect output_of() == """
      Read 2 runs, with test reports from 2 jobs.
      No test both passed and failed on the same revision and platform.

      Missing results, which don't count as passes (1)
        test: a report was carried over from another run
            job/2

      """
  })
}

test "a job's other files still count, and the tests of its stale one haven't stopped" {
  with_github(() => {
    Peers.jobs = [1, 2].map(run => FakeJob { run, name: "test", attempt: 1, ending: "success" })
    stale = junit_of("a+", stamp: "monday")
    Peers.artifacts = [(1, "b+"), (2, "b-")].map(((run, cases)) => {
      archive = zip_of([("a.xml", stale), ("b.xml", junit_of(cases))])
      FakeArtifact { run, name: "junit", attempt: 1, archive }
    })

    output = output_of()
    expect stopped_in(output) == [] and output.contains("b: failed in 1 job\n")
    expect missing_in(output) == ["test: a report was carried over from another run at job/1"]
  })
}

test "a report with a timestamp counts once, in the run that uploaded it first" (drawn: Uploads) {
  model = stale_model.of(drawn)
  with_github(() => {
    Peers.jobs = model.jobs()
    Peers.artifacts = model.artifacts()
    output = output_of("--top 100")
    flaky = section_of(output, "Flaky")
    for file, test in stale_model.tests {
      counted = flaky.find_where(line => line.starts_with(test))
      expect counted.map(at => flaky[at + 2].cut_last(' ').1 else "") == model.counted_in(file)
      if counted is some(at) { expect flaky[at].ends_with(" 1 flake in 1 result") }
    }

    expect missing_in(output).filter(entry => entry.contains("another run")).sorted()
      == model.listed().map(url => "test: a report was carried over from another run at {url}")
  })
}

test "tests haven't stopped because their report was carried over from a job that was set aside" {
  ending = each("cancelled", "lost", "failure")
  with_github(() => {
    Peers.jobs = [
      FakeJob { run: 1, name: "test", attempt: 1, ending: "success" },
      FakeJob { run: 2, name: "test", attempt: 1, ending },
      FakeJob { run: 2, name: "test", attempt: 2, ending: "success" },
    ]

    // The rerun takes one module's report from its build cache, and runs only the other module.
    (cached, fresh) = (junit_of("a+", stamp: "cached"), junit_of("b+", stamp: "fresh"))
    Peers.artifacts = [
      upload(1, "junit", 1, "a+ b+"),
      FakeArtifact { run: 2, name: "junit", attempt: 1, archive: zip_of([("a.xml", cached)]) },
      FakeArtifact {
        run: 2,
        name: "junit",
        attempt: 2,
        archive: zip_of([("a.xml", cached), ("b.xml", fresh)]),
      },
    ]
    output = output_of()
    expect stopped_in(output) == []
    expect output.contains("test: a report was carried over from a job") == (ending != "failure")
  })
}
