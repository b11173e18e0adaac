// Tests that have stopped running, and the whole runs that show it.
import server/scenarios { Peers }
import ../main { have_good_run_before, have_plays, output_of, shop, with_github }
import ../printed { Stopped, stopped_in }
import ../stopped_model { DrawnRuns }
import ../stories { Fate, play }

with scenarios
with Peers = shop()

fn stopped_at_run_2(test: Str, job: Str = "test") -> List<Stopped> {
  [Stopped { test, place: "main at commit2, ci.yml: {job} on x64" }]
}

test "the tests of a shard that was canceled haven't stopped" {
  with_github(() => {
    have_good_run_before([play(2, "1/2", "a- b+"), play(2, "2/2", "", :canceled)])
    output = output_of()
    expect stopped_in(output) == []
    expect output.contains("Failed once, and not run since (1)\n  a: failed in 1 job\n")
  })
}

test "the tests of a report that expired haven't stopped" {
  with_github(() => {
    have_good_run_before([play(2, "1/2", "a+ b+"), play(2, "2/2", "c+ d+", :expired)])
    output = output_of()
    expect stopped_in(output) == []
    expect output.contains("junit-2-attempt-1: the report has expired")
  })
}

test "the tests that a report lost when it was cut off haven't stopped" {
  with_github(() => {
    have_plays([play(1, "", "a+ b+ c+"), play(2, "", "a+ b+", :cut_off)])
    expect stopped_in(output_of()) == []
  })
}

test "the tests that a shard didn't reach before it timed out haven't stopped" {
  with_github(() => {
    have_good_run_before([play(2, "1/2", "a+ b+"), play(2, "2/2", "c+", :timed_out)])
    expect stopped_in(output_of()) == []
  })
}

test "a test that the newest whole run lacks has stopped, unless it has run since" {
  is_back = each(false, true)
  with_github(() => {
    have_good_run_before([
      play(2, "1/2", "a+"),
      play(2, "2/2", "c+ d+"),
      play(3, "1/2", if is_back { "a- b+" } else { "a-" }),
      play(3, "2/2", "", :canceled),
    ])
    expect stopped_in(output_of()) == if is_back { [] } else { stopped_at_run_2("b") }
  })
}

test "a rerun of the canceled shard makes a run whole" {
  with_github(() => {
    have_good_run_before([
      play(2, "1/2", "a+ b+"),
      play(2, "2/2", "", :canceled),
      play(2, "2/2", "c+ d?", attempt: 2),
    ])
    expect stopped_in(output_of()) == stopped_at_run_2("d")
  })
}

test "a run can be whole for one platform and not for another" {
  with_github(() => {
    have_plays([
      play(1, "linux", "a+ b+"),
      play(1, "windows", "a+ b+"),
      play(2, "linux", "a-"),
      play(2, "windows", "", :canceled),
    ])
    expect stopped_in(output_of()) == stopped_at_run_2("b", "test (linux)")
  })
}

test "while no test is dropped, none has stopped, whatever becomes of the jobs and reports" {
  (first, second) = (each(Fate.all), each(Fate.all))
  with_github(() => {
    // Only a job that's fine gets as far as its second test.
    have_good_run_before([
      play(2, "1/2", if first == :fine { "a+ b+" } else { "a+" }, first),
      play(2, "2/2", if second == :fine { "c+ d+" } else { "c+" }, second),
    ])
    expect stopped_in(output_of()) == []
  })
}

test "the stopped tests are just those that the rule describes" (drawn: DrawnRuns) {
  model = stopped_model.of(drawn)
  with_github(() => {
    Peers.runs = model.runs
    have_plays(model.plays)
    listed = stopped_in(output_of())
    expect listed.sorted_by(each => (each.test, each.place)) == model.stopped()
  })
}
