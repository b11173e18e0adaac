# Notes

## Open questions
None. Where a rule below has an exception, README.md's Limits says more, with any way around it.

## Rules that must always hold
1. A test is called flaky only if it both passed and failed on the same revision and platform, in jobs
   that aren't set aside. The exceptions are a stale or misplaced report, and two tests or jobs with one
   name that no attempt shows to be two.
2. A missing result never counts as a pass, whether the test was skipped or its report was late,
   expired or cut off.
3. A report that's carried over into a later attempt is counted once. Cases that are merged into a new
   file aren't known to be carried over, so a flake can count twice.
4. No test is blamed or cleared by a job whose whole machine failed, except through a late report, or a
   merged one whose job isn't set aside.
5. Tests are never blamed for more rerun time than was spent, and the costliest is listed first.
6. If a part of the history couldn't be read, the output says so. The exceptions are a report that
   never arrives from a job that has another or a platform that never has one, and names in ISO-8859-1.
7. The token goes to the build server and nowhere else.
8. A test is never listed as stopped because a job was canceled, set aside or timed out, or because a
   report is listed as missing. The exception is a rerun of only the failed tests, whose first attempt's
   report is gone or incomplete.
9. A test that ran earlier, and has no pass or failure from the newest whole run's revision onward,
   is listed as stopped.
10. A report with a timestamp is counted in one run at most.
11. A lost machine's report never counts for its rerun, however late it comes.
12. Whatever is refused is listed as missing, except a file that's dropped for having the same bytes as
    one that counts in its run, even if that's another platform's.
13. A report that a `--source` rule covers counts only for a job that a rule pairs it with, or else is
    listed as missing.
14. Shards that a rule declares are judged just as `test (1/2)` and `test (2/2)` are.
15. With `--test`, only chosen tests are listed, each just as it is without the option, however many
    patterns fit it. Without `--test`, every test is chosen.
16. A `--test` pattern that fits no test in a report that counts is named in the output.
17. A chosen test that passes and fails in one job that counts is always listed.
18. A failure that names no test is never dropped silently from a report that counts, and never makes a
    test look stopped, apart from rule 8's exception.

## Other rules
- The build server is GitHub Actions, and the reports are JUnit XML in a run's artifacts.
- The whole machine failed if a job failed with no failed step, failed in its setup, or failed at
  least 10 tests and more than half of those that ran. A commit that really breaks most of the suite
  is therefore listed as a job set aside, and not as broken tests. Only the files that count are
  looked at, so a healthy job can be set aside if its passes were carried over.
- If a job is set aside because most of its tests failed, so is each job of that run, in any attempt,
  that has another name, started at or after its end, and failed every test that it failed. The reason
  is "it repeats the failures of a job that was set aside", unless another applies.
- A pass and a failure within one job is a flake only if the runner marks it as a retry, with
  `flakyFailure` or `flakyError`. Otherwise it may be two tests with one name, or two platforms'
  reports merged, so it's listed as unclear, unless another job passes that name more often and
  never fails it.
- A test has one unclear entry for each branch and platform. It counts each job there, on any revision,
  that both passed and failed the test and isn't a flake. It also counts any other failure on the test's
  newest revision there that isn't a flake, if that revision has a pass on the platform. The test can
  also be broken, or have failed once, since then.
- The line that no test, or no chosen test, both passed and failed is left out if a chosen test is flaky
  or unclear.
- A test is its class (or its suite, if it has none) and its name. An `<error>` is a failure.
- A case whose `status` or `result` is an unknown word, such as `interrupted`, counts as skipped,
  unless it has a failure.
- A platform is the workflow, the job's name and its runner's labels. A matrix value such as `2/4`
  or `shard 2` is left out, so shards are one platform. That's only so in lower case, and if the name's
  first parentheses end it, which they don't in `ci (linux) / test (1/2)`.
- A workflow is its whole file name. The first `@` that follows `.yml` or `.yaml` starts a ref, which is
  left out.
- Jobs that fit a right side with `{shard}`, and differ only in that number, are shards of one
  platform, in every run and with or without reports. A job that's already a shard keeps its platform.
  A job isn't a shard if the right sides could take the number from more than one place in its name,
  as one that has `{shard}` twice does. Nor is a job whose name really has a `*` there.
- A name that has ever run in two shards of one attempt may be two tests, so it's only compared within
  a shard. That takes counted results from both. A failure that only another shard's pass stands against
  is listed as unclear, if it's on the test's newest revision.
- A revision is a commit, for pushes, schedules and merge queues. For pull requests and other
  events, only the attempts of one run are the same revision.
- Rerun time is job time in attempts after the first. A failed job is charged for its own rerun, and
  an equal share of that attempt's jobs that hadn't failed. Its failed tests share the charge
  equally, and a flaky test is ranked by its shares for the failures that a pass contradicts. A
  marked retry contradicts any failure of that name in its job. A job that first ran in a later attempt
  is rerun time too, and an attempt that only reruns canceled jobs is charged to nobody.
- A canceled job that lists no steps took no rerun time.
- A job is a rerun of the latest earlier job with its name, on its own runner if there's one.
- Ties in the ranking go to more flakes, and then by name. The three newest examples are shown.
- A test is broken on a branch and platform if it has failed in two or more jobs since the last
  revision on which it passed. It stays so while it has no result, even if it was deleted. It can
  also be listed as flaky, for another revision or platform. A branch's pushes and pull requests are
  taken together, so a pass in either ends the failures in both.
- A test never ran if every counted report that has it says it was skipped.
- A run is whole for a platform if it has jobs there, and each of them (each shard, even one that
  never started) has an attempt that has a counted report, wasn't set aside, didn't time out, and has
  no report listed as missing. A job that merely failed can be whole. A run with a report that
  matches no job is whole for no platform.
- A test has stopped running on a branch and platform if it ran there before the newest whole run,
  and has no pass or failure there on that run's revision or in any later run. Results from a job
  that was set aside don't count. It's shown with that run's commit and one of its jobs on the
  platform. With no whole run, nothing is listed.
- A shard that was skipped never started. One that's listed with no runner is expected on every
  runner that has its job. If it isn't named as a shard, a skipped job or a check that an action
  posted doesn't keep a run from being whole.
- A run isn't whole where two jobs of one attempt share a name and a runner, even after a rerun.
- A fork's branch is separate from this repository's branch of the same name.
- Runs that haven't finished are left out. With `--branch`, GitHub lists at most 1,000 runs,
  finished or not. If that ends the list before `--runs` is met, and the branch has more, the output's
  second line says so. The exit code doesn't change.
- Canceled jobs are set aside. Once two jobs that ran in one attempt share a name and a runner, so is
  every job of that name and runner in the run, in earlier attempts too. They're listed only if they
  have a report. A job that GitHub marks as timed out still has its results counted.
- A rule pairs an artifact with a job if some choice of texts makes both names. An artifact is covered
  if it fits any left side, where `{attempt}` may be any whole run of digits and `{runner}` any text.
  `{attempt}` is compared as a number, so `01` is attempt 1, but `{shard}` is compared as text.
- A covered artifact's candidates are the jobs of its run that any rule pairs it with, and that had
  started by its upload. With none, it's listed with "no job fits its --source rule", even if it has no
  time. If they aren't all attempts of one job, or it has no time, it's listed with "can't tell which
  job made the report". Both count as matching no job. Two jobs of one attempt are never one job.
- Otherwise it goes to the candidate whose attempt it names, or else to the latest. Of two with one
  name, the older goes to the candidate before. If it's paired only through `{attempt}`, and with just
  one candidate, it names that attempt, even if the name also has `attempt-N`.
- The guess at an artifact that isn't covered ignores the rules, and the shards that they declare.
- That guess is the job whose name shares most words with the artifact's. Within one matrix, it then
  goes to a job whose values are all in its name. Then it goes to one that was running at the upload,
  and then to one whose whole name matches, apart from a count of shards. After that a tie is listed
  as missing.
- In a guess, running never decides between two platforms whose jobs differ only in their matrix values
  (the parts of a name in parentheses) or runner. If both had started, and fit the name equally well,
  the artifact is listed as missing. A job fits better if the name is closer to its runner, but that
  doesn't break a tie between jobs of one name that are both running.
- An uncovered artifact that's named in full for a job that had ended may be its late report. So it's
  listed as missing, and not given to a job that only wins by running, unless it's named in full for
  that job too and the two aren't in one matrix. A plain `junit` is named for a job that's just `test`.
- It's also listed as missing if the winner's name only adds to, or reorders, the words of a job that
  shares as many with it, or if it's closer to the runner of another job with the winner's name.
- Once a lost machine's job has begun its rerun, an artifact with no attempt in its name is listed as
  missing if it would go to any attempt of that job, unless one of that name was uploaded between the
  lost job's start and its rerun's. A namesake on another runner is the same job, unless some attempt
  has both.
- A report whose `created_at` is null is listed as matching no job.
- A report is carried over if the same bytes came from an earlier attempt of the run, from a job
  that had already ended, or from the same job.
- A file in which a `testsuite` or `testsuites` has a non-empty `timestamp` counts only in the run
  that uploaded those bytes first, or on a tie the older run. Each other run's job that uploaded it is
  listed once as missing, unless it's set aside, and its other files still count.
- A report that's carried over from a job that was set aside counts for neither job, and is listed
  as missing for the later one.
- A report is UTF-8, or UTF-16 with a byte-order mark. Other wide encodings are listed as cut off,
  and ISO-8859-1 is read as if it were UTF-8.
- A cut-off XML file counts for its complete test cases. A cut-off archive counts for nothing.
- A report is treated as one that's cut off is, if it has a failure or an error in a case with no name,
  or directly in a suite. Its artifact is listed once, with "a failure in X names no test", even if it's
  cut off too. X is the first such failure's class, or else its innermost suite, and with neither it's
  "a failure names no test". If the artifact is also damaged or too large, that has its own entry. Any
  other case with no name is ignored.
- A job that ran and has no report is listed as missing only if it fits a rule's right side, or its
  platform has a report in some other job. One that's set aside isn't.
- Each rule that covers no artifact of the runs read gets a line after the opening ones, in the order
  and the spelling given. An artifact that's expired or refused is still covered. The exit code
  doesn't change.
- `--test` only chooses what's listed. The other tests still take their shares of rerun time, and count
  toward setting a job aside. Jobs set aside, missing results and `--show-sources` are listed in full.
- A pattern is fitted to a name as its report has it, before any control character is replaced for
  printing. It isn't trimmed, it may begin with a dash, and a backslash in it stands for itself.
- Each `--test` that fits no test gets a line after those on rules, in the order given, even if it's a
  repeat or there are no results to judge. A test that's only in a job set aside fits no pattern.
- `--show-sources` counts each artifact that was matched to a job, even if it couldn't be read or the
  job was set aside. Its lines are sorted as text. Like any section, it's left out if it's empty.
- If a job ended less than `--wait` ago, its run is read again after that time.
- A failed download is tried four times. A rate limit is waited out, for up to an hour at a time and
  three times for one call. The exceptions are an archive that arrives damaged, which is tried twice,
  storage's rate limit, and a 403 with neither `retry-after` nor a spent quota.
- `--max-report-mb` limits an artifact, the XML in it, and the full names of all of a run's test cases
  together. Artifacts are taken in order of upload, and then of id. One whose names would go over is
  listed as too large, but its earlier files still count, and so do later artifacts that fit. The class
  or suite of each file's first failure that names no test counts as a name. An archive with Zip64 sizes
  is taken to be over the limit.
- Reports that are too large, expired, damaged or unmatched are listed, but leave the exit code at 0.
