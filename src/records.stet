// What was read of one run, and what was missing.
import ./builds { Job, Platform, Run, Slot }
import ./carry_over { ReportFile }
import ./junit { Case }

// Why some results are missing.
pub type Problem =
  | no_report
  | expired
  | cut_off
  | damaged
  | too_large
  | unmatched
  | no_job_fits
  | lost_copy
  | stale_copy
  | unavailable
  | nameless_failure(Text)  // in this class or suite, if the text isn't empty

pub fn Problem.description(self) -> Text {
  match self {
    :no_report => "no new report was uploaded"
    :expired => "the report has expired"
    :cut_off => "the report is cut off, so only its complete results count"
    :damaged => "the archive is damaged"
    :too_large => "the report is larger than --max-report-mb"
    :unmatched => "can't tell which job made the report"
    :no_job_fits => "no job fits its --source rule"
    :lost_copy => "a report was carried over from a job that was set aside"
    :stale_copy => "a report was carried over from another run"
    :unavailable => "it couldn't be downloaded"
    :nameless_failure("") => "a failure names no test"
    :nameless_failure(group) => "a failure in {group} names no test"
  }
}

// `url` is the page of the job, or of the run if the job isn't known. `job` is the position, among
// the run's jobs, of the one that uploaded the report.
pub data Gap { subject: Text, url: Text, problem: Problem, job: Size? = none }

// Where an artifact went, and whether a rule or a guess sent it there.
pub data Route { workflow: Text, artifact: Text, job: Text, runner: Text, is_by_rule: Bool }

// All that was read of one run. Each of `jobs` really ran, and isn't a copy from an earlier
// attempt.
pub data RunRecord {
  run: Run,
  jobs: List<Job>,
  unstarted: List<Slot>,
  files: List<ReportFile>,
  gaps: List<Gap>,
  stale_jobs: List<Size> = [],  // those that uploaded another run's file, which isn't in `files`
  used_rules: List<Text> = [],  // those that cover one of its artifacts, as they were given
  routes: List<Route> = [],     // one for each artifact that has a job, if they're to be shown
}

// Frees each case that's equal to one in `known`, and refers to that one instead.
pub fn RunRecord.share_cases(edit self, edit known: Set<Case>) {
  claim self == old self

  for edit file in @files {
    file.report.cases = file.report.cases.map(case => share(case, edit known))
  }
}

fn share(case: Case, edit known: Set<Case>) -> Case {
  claim result == case

  if known.position(case) is some(at) { return known.key_at(at) }
  known.add(case)
  case
}

pub fn RunRecord.slots(self) -> List<Slot> {
  claim every job in @jobs {
    result.has(Slot {
      name: job.name,
      runner: job.runner,
      attempt: job.attempt,
      shard_at: job.shard_at,
    })
  }

  claim every slot in @unstarted { result.has(slot) }
  claim result.size == @jobs.size + @unstarted.size

  @jobs.map(job => job.slot()) + @unstarted
}

pub fn RunRecord.slots_on(self, platform: Platform) -> List<Slot> {
  claim every slot in @slots() { result.has(slot) == slot.may_be_on(platform) }
  claim every slot in result { @slots().has(slot) and slot.may_be_on(platform) }

  @slots().filter(slot => slot.may_be_on(platform))
}
