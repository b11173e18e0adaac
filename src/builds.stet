// A build server's runs and jobs, and what makes two jobs comparable.
import ./digits

pub data Run { id: Int, workflow: Text, event: Text, branch: Text, commit: Text, url: Text }

pub type Ending =
  | succeeded
  | failed
  | timed_out
  | canceled
  | unfinished
  | setup_failed  // The machine couldn't be prepared.
  | machine_lost  // The job failed, though none of its steps did.

pub data Job {
  name: Text,
  runner: Text,
  attempt: Int,
  started: Moment,
  finished: Moment?,
  ending: Ending,
  has_steps: Bool,
  url: Text,
  shard_at: Size? = none,     // where a rule finds a shard's number in its name
  owes_report: Bool = false,  // A rule says that it makes one.
}

// A job that an attempt was meant to run, whether or not it started. One that didn't may not say
// which runner it was for.
pub data Slot { name: Text, runner: Text?, attempt: Int, shard_at: Size? = none }

pub fn Job.slot(self) -> Slot {
  Slot { name: @name, runner: @runner, attempt: @attempt, shard_at: @shard_at }
}

// The source that was tested. `run` is set if the commit alone doesn't determine that.
pub data Revision { commit: Text, run: Int? }

// A job's name has its matrix values, such as a language's version, so it's part of the platform.
// `shard_at` tells the * that stands for a shard's number from one that's really in a job's name.
pub data Platform { workflow: Text, job: Text, runner: Text, shard_at: Size? }

pub fn Platform.label(self) -> Text { "{@workflow}: {@job} on {@runner}" }

// A pull request is tested after a merge with a branch that moves, and other events can check out
// or be given anything. So for those, only the attempts of one run are known to test the same code.
pub fn Run.revision(self) -> Revision {
  claim result.commit == @commit
  claim if @event == "pull_request" { result.run == @id }

  tests_its_commit = @event is "push" | "schedule" | "merge_group"
  Revision { commit: @commit, run: if tests_its_commit { none } else { @id } }
}

pub fn Run.platform_of(self, job: Job) -> Platform {
  claim result.workflow == @workflow and result.runner == job.runner

  name = name_of_platform(job.name, job.shard_at)
  Platform { workflow: @workflow, job: name, runner: job.runner, shard_at: job.shard_at }
}

pub fn Slot.may_be_on(self, platform: Platform) -> Bool {
  (@runner is none or @runner == platform.runner)
    and @shard_at == platform.shard_at
    and name_of_platform(@name, @shard_at) == platform.job
}

// With a shard's number at 7, this turns "rspec (12)" into "rspec (*)".
fn name_of_platform(job: Str, shard_at: Size?) -> Text {
  before = job.first_bytes(shard_at else return without_shard(job))
  "{before}*{digits.trim_start(job.trim_prefix(before))}"
}

pub fn names_a_shard(name: Str) -> Bool { without_shard(name) != name }

// Shards divide the tests of one platform, and a test may move between them. This turns
// "test (linux, 2/4)" into "test (linux)".
fn without_shard(name: Str) -> Text {
  (title, some(rest)) = name.cut_text(" (") else return name
  values = rest.strip_suffix(")") else return name
  kept = values.split_text(", ").filter(value => not is_shard(value))
  if kept.is_empty() { title } else { "{title} ({kept.join(", ")})" }
}

fn is_shard(value: Str) -> Bool {
  if value.strip_prefix("shard") is some(rest) and rest.trim_chars(shard_number).is_empty() {
    return true
  }

  (first, some(second)) = value.cut('/') else return false
  first.to_u64() is some(index) and second.to_u64() is some(count) and index <= count
}

const shard_number = ascii_set("0123456789 -_/")

// True if two jobs of a run differ only in their matrix values or runner, and are different
// platforms. So two shards on one runner aren't.
pub fn Job.is_sibling_of(self, other: Job) -> Bool {
  without_values(@name) == without_values(other.name)
    and (@runner != other.runner or without_shard(@name) != without_shard(other.name))
}

// A job that calls another workflow has its values in the middle, as in "ci (linux) / test".
fn without_values(name: Str) -> Text {
  parts = name.split_text(" (").list()
  var kept = copy parts[0]
  for part in parts[1..] { kept.add(part.cut_last(')').1 else "") }
  kept
}

// When only some of a run's jobs are rerun, the server lists the others again under the new
// attempt, with their old times. This returns the jobs that really ran.
pub fn executions(listed: [Job]) -> List<Job> {
  // No job is counted in two attempts.
  claim every a in result {
    every b in result {
      if a.name == b.name and a.started == b.started { a.attempt == b.attempt }
    }
  }

  // A job is left out only if an earlier attempt has it.
  claim every job in listed {
    result.has(job) or any original in listed {
      original.attempt < job.attempt
        and original.name == job.name
        and original.started == job.started
    }
  }

  listed.filter(job => not listed.any(original => job.is_copy_of(original)))
}

fn Job.is_copy_of(self, original: Job) -> Bool {
  @is_rerun_of(original) and original.started == @started
}

pub fn Job.is_rerun_of(self, earlier: Job) -> Bool {
  earlier.attempt < @attempt and earlier.name == @name
}

// Returns the position of the latest job that this one is a rerun of. Jobs on several runners may
// share its name, so one on its own runner comes first.
pub fn find_previous(jobs: [Job], rerun: Job) -> Size? {
  claim if result is some(index) { index < jobs.size and rerun.is_rerun_of(jobs[index]) }
  claim every job in jobs {
    if job.name == rerun.name and job.runner == rerun.runner and job.attempt < rerun.attempt {
      result is some(index)
        and jobs[index].runner == job.runner
        and jobs[index].attempt >= job.attempt
    }
  }

  earlier =
    List.filled_by(jobs.size, index => index).filter(index => rerun.is_rerun_of(jobs[index]))

  earlier.max_by(index => (jobs[index].runner == rerun.runner, jobs[index].attempt))
}

// Returns a job's attempts, including itself. A rerun may be on another runner, so a namesake is
// only a different job if some attempt has both.
pub fn attempts_of(jobs: [Job], job: Job) -> List<Job> {
  claim every other in jobs {
    if other.name == job.name and other.runner == job.runner { result.has(other) }
  }

  namesakes = jobs.filter(other => other.name == job.name)
  own = Set.of(namesakes.filter(other => other.runner == job.runner).map(other => other.attempt))
  beside = Set.of(namesakes.filter(other => own.has(other.attempt)).map(other => other.runner))
  namesakes.filter(other => other.runner == job.runner or not beside.has(other.runner))
}

// A canceled job hasn't failed. Usually another job's failure stopped it.
pub fn Job.has_failed(self) -> Bool {
  @ending is :failed | :timed_out | :setup_failed | :machine_lost
}
