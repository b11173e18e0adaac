// Builds the values that tests need, with times in minutes.
import ./builds { Ending, Job, Run }
import ./junit { Case, Status, TestId }

pub fn minute(count: Int) -> Moment { Moment.epoch() + 1m * count }

pub fn run_of(id: Int, commit: Str, branch: Str = "main", event: Str = "push") -> Run {
  Run { id, workflow: "ci.yml", event, branch, commit, url: "run/{id}" }
}

pub fn job_of(name: Str, attempt: Int, from: Int, to: Int, ending: Ending = :succeeded) -> Job {
  Job {
    name,
    runner: "ubuntu",
    attempt,
    started: minute(from),
    finished: minute(to),
    ending,
    url: "{name}/{attempt}",
  }
}

pub fn test_named(name: Str) -> TestId { TestId { group: "", name } }

// In "a+ b- c~ d?", a passed, b failed, c passed on a retry and d was skipped.
pub fn cases_of(words: Str) -> List<Case> {
  words.words().map(word => {
    status: Status = match word.last_bytes(1) {
      "+" => :passed
      "-" => :failed
      "~" => :passed_on_retry
      else => :skipped
    }

    Case { test: test_named(word.first_bytes(word.size - 1)), status }
  })
}
