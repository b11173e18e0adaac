import ./fixtures { revisions_of }
import ./stories { section_of }

test "each kind of finding has a section" {
  past = revisions_of("pays- gone+ off?, pays+ gone+; pays+ ships~ tax-, pays+ ships+ tax-, ")
  expect text(findings.of(past), 20) == """
    Read 2 runs, with test reports from 4 jobs.

    Flaky, by the rerun time that they caused (2)
      pays: 5m 00s of reruns, 1 flake in 4 results
        main at commit0, ci.yml: test on ubuntu
          failed 1/test/1
          passed 1/test/2
      ships: 0s of reruns, 1 flake in 2 results
        main at commit1, ci.yml: test on ubuntu
          failed, then passed on a retry 2/test/1

    Broken: failed at least twice, and not passed since (1)
      tax: failed in 2 jobs
        main at commit1, ci.yml: test on ubuntu
          failed 2/test/2
          failed 2/test/1

    Never ran: skipped in every report (1)
      off
        main at commit0, ci.yml: test on ubuntu
          1/test/1

    Stopped running: no pass or failure in the branch's latest whole run, or since (1)
      gone
        main at commit1, ci.yml: test on ubuntu
          2/test/2

    Missing results, which don't count as passes (1)
      test: no new report was uploaded
          2/test/3

    """
}

test "a flaky test is shown with its three newest examples" {
  lines = section_of(text(findings.of(revisions_of("x-, x+; x-, x-, x+; x+, x-")), 20), "Flaky")
  expect lines.filter(line => line.starts_with("failed"))
    == ["failed 3/test/2", "failed 2/test/2", "failed 2/test/1"]
}

test "tests that cost the same are ranked by their flakes, and then by name" {
  lines = section_of(text(findings.of(revisions_of("z~; b~ z~ a~")), 20), "Flaky")
  expect lines.filter(line => line.contains("of reruns")).map(line => line.cut(':').0).join(" ")
    == "z a b"
}

test "a long section is shortened, and says so" {
  expect text(findings.of(revisions_of("a? b? c?")), 1).ends_with("1/test/1\n  and 2 more\n")
}

test "a test's name can't control the terminal" {
  expect not text(findings.of(revisions_of("a\u{1b}[2J?")), 1).has(0x1b)
}

test duration {
  59_999      => "59s"
  60_000      => "1m 00s"
  3_599_000   => "59m 59s"
  360_300_000 => "100h 05m"
}
