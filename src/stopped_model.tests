// A slow, plain statement of which tests have stopped running. It goes by what became of each job,
// and shares no code with the program.
import ./fake_github { FakeRun }
import ./printed { Stopped }
import ./stories { Fate, Play, play }

table Mark | text: Str {
  passed   | "+"
  failed   | "-"
  skipped  | "?"
  missing  | ""
}

// Each run has two shards on each of two systems, and any of them may report tests a and b.
pub type DrawnRuns = List<DrawnRun> where it.size <= 6
pub data DrawnRun { origin: Origin, is_on_topic: Bool, jobs: [DrawnJob; 4] }
pub type Origin = new_commit | same_commit | pull_request
pub data DrawnJob { first: DrawnAttempt, rerun: DrawnAttempt? }
pub data DrawnAttempt { mishap: Fate?, marks: [Mark; 2] }

const tests: List<Text> = ["a", "b"]
const systems: List<Text> = ["linux", "windows"]
const shards: List<Text> = ["1/2", "2/2"]

pub data Model { runs: Map<Int, FakeRun>, plays: List<Play> }

pub fn of(drawn: DrawnRuns) -> Model {
  var model = Model { runs: Map(), plays: [] }, commit = 0
  for index, run in drawn {
    id = index + 1
    if run.origin == :new_commit { commit = id }
    model.runs[id] = FakeRun {
      commit: "commit{commit}",
      branch: if run.is_on_topic { "topic" } else { "main" },
      event: if run.origin == :pull_request { "pull_request" } else { "push" },
    }

    for at, job in run.jobs {
      matrix = "{systems[at / 2]}, {shards[at % 2]}"
      model.plays.push(job.first.play(id, matrix, 1))
      if job.rerun is some(rerun) { model.plays.push(rerun.play(id, matrix, 2)) }
    }
  }

  model
}

// The last case keeps a report from being empty, and is the one that's lost if it's cut off.
fn DrawnAttempt.play(self, run: Int, matrix: Str, attempt: Int) -> Play {
  var cases = ""
  for at, mark in @marks {
    if mark != :missing { cases += "{tests[at]}{mark.text} " }
  }

  play(run, matrix, "{cases}last+", @mishap else :fine, attempt)
}

pub fn Model.stopped(self) -> List<Stopped> {
  var found = List<Stopped>()
  for test in tests {
    for branch in ["main", "topic"] {
      for system in systems {
        runs = @runs.keys().filter(id => @runs[id].branch == branch)
        whole = runs.filter(id => @is_whole(id, system)).max() else continue
        ran_in = runs.filter(id => @has_result(test, id, system))
        if ran_in.any(id => id < whole)
            and not ran_in.any(id => id > whole or @is_same_revision(id, whole)) {
          place = "{branch} at {@runs[whole].commit}, ci.yml: test ({system}) on x64"
          found.push(Stopped { test, place })
        }
      }
    }
  }

  found.sorted_by(each => (each.test, each.place))
}

fn Model.is_whole(self, run: Int, system: Str) -> Bool {
  plays = @plays.filter(each => each.run == run)
  not plays.any(each => each.fate == :one_unmatched) and shards.all(shard => {
    plays.any(each => each.matrix == "{system}, {shard}" and each.fate == :fine)
  })
}

fn Model.has_result(self, test: Str, run: Int, system: Str) -> Bool {
  @plays.any(each => {
    each.run == run
      and each.matrix.starts_with(system)
      and each.fate is :fine | :timed_out | :cut_off | :one_expired | :one_unmatched
      and each.cases.words().any(case => case == "{test}+" or case == "{test}-")
  })
}

fn Model.is_same_revision(self, a: Int, b: Int) -> Bool {
  are_pushes = @runs[a].event == "push" and @runs[b].event == "push"
  a == b or (are_pushes and @runs[a].commit == @runs[b].commit)
}
