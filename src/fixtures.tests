// Builds the values that tests need, with times in minutes.
import ./builds { Ending, Job, Run }

pub fn minute(count: Int) -> Moment { Moment.epoch() + 1m * count }

pub fn run_of(id: Int, commit: Str, branch: Str = "main", event: Str = "push") -> Run {
  Run { id, workflow: "ci.yml", event, branch, commit, url: "run/{id}" }
}

pub fn job_of(name: Str, attempt: Int, from: Int, to: Int, ending: Ending = :succeeded) -> Job {
  Job {
    name,
    runner: "ubuntu",
    attempt,
    started: minute(from),
    finished: minute(to),
    ending,
    url: "{name}/{attempt}",
  }
}
