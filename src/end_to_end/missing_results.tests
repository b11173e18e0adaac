// Reports that can't be read in full, and servers that fail.
import server/scenarios { CommandResult, Peers, run_command, set_peer }
import ../fixtures { junit_of, zip_of }
import ../main { have_good_run_before, have_reports, output_of, shop, shop_summary, with_github }
import ../printed { outline_of, section_of }
import ../stories { Fate, play }

with scenarios
with Peers = shop()

table Fault   | description: Str {
  cut_report  | "the report is cut off"
  cut_archive | "the archive is damaged"
  huge        | "larger than --max-report-mb"
}

// What the output has to say of a shard.
fn notice_of(fate: Fate, shard: Int) -> Text? {
  (job, report) = ("test ({shard}/2)", "junit-{shard}-attempt-1")
  match fate {
    :fine | :timed_out | :left_in_queue | :had_no_runner | :skipped => none
    :canceled => "{job}: it was canceled"
    :machine_lost => "{job}: the machine was lost"
    :most_failed => "{job}: most of its tests failed at once"
    :no_report => "{job}: no new report was uploaded"
    :expired => "{report}: the report has expired"
    :cut_off => "{report}: the report is cut off, so only its complete results count"
    :damaged => "{report}: the archive is damaged"
    :one_expired => "{report}-slow: the report has expired"
    :one_unmatched => "junit-attempt-99: can't tell which job made the report"
  }
}

// Whatever went wrong, the answer is the right one or says that it isn't whole.
fn expect_honest(run: CommandResult) {
  match run.exit_code {
    0 => expect run.stdout == shop_summary
    1 => expect run.stdout == "" and run.stderr.contains("can't list the runs")
    else => {
      expect run.exit_code == 3 and run.stdout.contains("couldn't be downloaded")
      expect run.stdout.lines().all(line => not line.contains("of reruns") or line.contains("pays"))
    }
  }
}

test "a pass that can't be read doesn't make a test flaky" {
  fault = each(Fault.all)
  with_github(() => {
    report = junit_of("tax+ pays+")
    Peers.artifacts[2].archive = match fault {
      :cut_report => zip_of([("junit.xml", report.trim_suffix("</testcase></testsuite>"))])
      :cut_archive => copy zip_of([("junit.xml", report)])[..report.size]
      :huge => zip_of([("junit.xml", report + " ".repeat(1 << 20))])
    }

    run = run_command("acme/shop --max-report-mb 1")
    expect run.exit_code == 0 and run.stdout.contains(fault.description)
    expect not run.stdout.contains("Flaky")
  })
}

test "each report that wasn't counted in full is listed, once, with its reason" {
  (first, second) = (each(Fate.all), each(Fate.all))
  with_github(() => {
    have_good_run_before([play(2, "1/2", "a+ b+", first), play(2, "2/2", "c+ d+", second)])
    output = output_of()
    lines = section_of(output, "Jobs set aside") + section_of(output, "Missing results")
    expected = [notice_of(first, 1), notice_of(second, 2)].filter_map(notice => notice)
    expect lines.chunks(2).map(entry => entry[0]).sorted() == expected.sorted()
  })
}

test "an archive that arrives damaged is asked for just once more" {
  (cut_downloads, heading, entry) = each(
    (1, "Failed once, and not run since", "T::a: failed in 1 job"),
    (99, "Missing results, which don't count as passes", "junit: the archive is damaged"),
  )
  with_github(() => {
    have_reports(["T::a-"], "failure")
    Peers.artifacts[0].cut_downloads = cut_downloads
    expect outline_of(output_of()).cut_text("\n\n").1 == "{heading} (1)\n  {entry}"
    expect Peers.downloads == [0, 0]
  })
}

test "when storage is down, the findings are marked as incomplete" {
  with_github(() => {
    set_peer("storage", each(:down, :drop, :status(503)))
    run = run_command("acme/shop")
    expect run.exit_code == 3 and run.stdout.contains("these findings are incomplete")
    expect run.stderr.contains("can't download artifact 0") and not run.stderr.contains("signed")
  })
}

test "a run that can't be listed is missing, and the others are still read" {
  with_github(() => {
    Peers.broken_path = each("runs/2/jobs", "runs/2/artifacts")
    run = run_command("acme/shop")
    expect run.exit_code == 3 and run.stdout.contains("these findings are incomplete")
    expect section_of(run.stdout, "Missing") == ["run 2: it couldn't be downloaded", "run/2"]
    expect run.stdout.contains("pays: 10m 00s of reruns, 1 flake in 3 results")
  })
}

test "unreliable servers never cause a wrong answer that looks whole" {
  with_github(() => {
    set_peer("api", :flaky(40))
    set_peer("storage", :flaky(40))
    expect_honest(simulate(only: [], () => run_command("acme/shop")))
  })
}
