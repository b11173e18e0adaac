# Notes

## Rules that must always hold
README.md's Limits says more about each exception, with any way around it.

1. A test is called flaky only if it both passed and failed on the same revision and platform, in jobs
   that aren't set aside. The exceptions are a stale or misplaced report, and two tests or jobs with one
   name that no attempt shows to be two.
2. A missing result never counts as a pass, whether the test was skipped or its report was late,
   expired or cut off.
3. A report that's carried over into a later attempt is counted once, and one with a timestamp is
   counted in one run at most. Cases that are merged into a new file aren't known to be carried over, so
   a flake can count twice.
4. No test is blamed or cleared by a job whose whole machine failed, except through a late report, or a
   merged one whose job isn't set aside. A lost machine's report never counts for its rerun, however late
   it comes, unless another artifact of its name came between the two jobs' starts.
5. Tests are never blamed for more rerun time than was spent, and the costliest is listed first.
6. Whatever couldn't be read, or is refused, is listed as missing. So is a counted report with a failure
   that names no test. The exceptions are a report that never arrives from a job that has another or a
   platform that never has one, names in ISO-8859-1, and a file that's dropped for having the same bytes
   as one that counts in its run, even if that's another platform's.
7. The token goes to the build server and nowhere else.
8. A test that ran earlier, and has no pass or failure from the newest whole run's revision onward, is
   listed as stopped. None is listed as stopped because a job was canceled, set aside or timed out, or
   because a report is listed as missing. The exception is a rerun of only the failed tests, whose first
   attempt's report is gone or incomplete.
9. A report that a `--source` rule covers counts only for a job that a rule pairs it with.
10. Shards that a rule declares are judged just as `test (1/2)` and `test (2/2)` are.
11. With `--test`, only chosen tests are listed, each just as it is without the option, however many
    patterns fit it. A pattern that fits no test in a report that counts is named in the output.
12. A test that passes and fails in one job that counts is always listed, unless `--test` leaves it out.

## Other rules
These are the ones that neither SPEC.md nor README.md gives.

### Reading reports
- A report is UTF-8, or UTF-16 with a byte-order mark. Other wide encodings are listed as cut off.
- A case whose `status` or `result` is an unknown word, such as `interrupted`, counts as skipped, unless
  it has a failure. A test with no class takes the name of the element around it, even if that isn't a
  suite.
- A failure names no test if it's in a case with no name, or directly in a suite. Its artifact is listed
  once, with "a failure in X names no test", even if it's cut off too. X is the first such failure's
  class, or else its innermost suite, and with neither it's "a failure names no test". If the artifact is
  also damaged or too large, that has its own entry. Any other case with no name is ignored.
- A cut-off archive counts for nothing.
- `--max-report-mb` limits an artifact, the XML in it, and the full names of all of a run's test cases
  together. Artifacts are taken in order of upload, and then of id. One whose names would go over is
  listed as too large, but its earlier files still count, and so do later artifacts that fit. The class
  or suite of each file's first failure that names no test counts as a name.
- A file is carried over if the same bytes came from an earlier attempt of the run, from a job that had
  already ended, or from the same job. If that job was set aside, the file counts for neither. A file is
  another run's if that run uploaded its bytes first, and a `testsuite` or `testsuites` in it has a
  non-empty `timestamp`. A job that has such a file is listed once as missing, unless it's set aside, and
  its other files still count.

### Finding a report's job
- A rule pairs an artifact with a job if some choice of texts makes both names. An artifact is covered
  if it fits any left side, where `{attempt}` may be any whole run of digits and `{runner}` any text.
  `{attempt}` is compared as a number, so `01` is attempt 1, but `{shard}` is compared as text.
- A covered artifact's candidates are the jobs of its run that any rule pairs it with, and that had
  started by its upload. With none, it's listed with "no job fits its --source rule", even if it has no
  time. If they aren't all attempts of one job, or it has no time, it's listed with "can't tell which
  job made the report". Both count as matching no job. Otherwise it goes to the candidate whose attempt
  it names, or else to the latest. Of two with one name, the older goes to the candidate before. If it's
  paired only through `{attempt}`, and with just one candidate, it names that attempt, even if the name
  also has `attempt-N`.
- Any other artifact is guessed at, with no regard to the rules or the shards that they declare. The
  guess is the job whose name shares most words with the artifact's. Within one matrix, it's then a job
  whose values are all in that name. Then it's one that was running at the upload, and then one whose
  whole name matches, apart from a count of shards. The artifact matches no job in any of these cases:
  - It's still a tie.
  - Another platform's job had started, differs only in its matrix values (the parts of a name in
    parentheses) or its runner, and fits the name equally well. A job fits better if the name is closer
    to its runner, but that doesn't break a tie between jobs of one name that are both running.
  - It's named in full for a job that had ended, and the winner only wins by running, unless it's named
    in full for the winner too and the two aren't in one matrix. A plain `junit` is named for a job
    that's just `test`.
  - The winner's name only adds to, or reorders, the words of a job that shares as many with it.
  - It's closer to the runner of another job with the winner's name.
- Once a lost machine's job has begun its rerun, an artifact with no attempt in its name matches no job
  if it would go to any attempt of that job, unless one of that name was uploaded between the lost job's
  start and its rerun's. Here and for rules, a job of the same name on another runner is the same job,
  unless some attempt has both.

### Branches, platforms and shards
- A fork's branch is separate from this repository's branch of the same name.
- A workflow is its whole file name. The first `@` that follows `.yml` or `.yaml` starts a ref, which is
  left out.
- A matrix value such as `2/4` or `shard 2` names a shard only in lower case, and if the name's first
  parentheses end it. Other jobs are shards if they fit a right side with `{shard}`, in every run and
  with or without reports. A job isn't one if the right sides could take the number from more than one
  place in its name, as one that has `{shard}` twice does, or if its name really has a `*` there.
- For a run to be whole, a shard that was skipped is expected like any other that never started, and one
  that's listed with no runner is expected on every runner that has its job. A skipped job that isn't a
  shard isn't expected, and nor is a check that an action posted.

### Judging tests
- A test has one unclear entry for each branch and platform. It counts each job there, on any revision,
  that both passed and failed the test and isn't a flake. It also counts any other failure on the test's
  newest revision there that isn't a flake, if that revision has a pass on the platform, as it may in
  another shard. The test can also be broken, or have failed once, since then.
- A failed job is charged for its own rerun, and an equal share of that attempt's jobs that hadn't
  failed. An attempt that only reruns canceled jobs is charged to nobody. A job is a rerun of the latest
  earlier job with its name, on its own runner if there's one. A marked retry makes a flake of any
  failure of that name in its job. Ties in the ranking go to more flakes, and then by name.

### Options and servers
- A `--test` pattern is fitted to a name as its report has it, before any control character is replaced
  for printing. It isn't trimmed, and may begin with a dash. The tests that aren't chosen still count
  toward setting a job aside.
- The lines on unused rules come after the other opening lines, and then those on unused patterns, each
  in the order and the spelling given. A pattern gets one even if it's a repeat or there are no results
  to judge. A rule is used even by an artifact that's expired or refused.
- `--show-sources` counts each artifact that was matched to a job, even if it couldn't be read, the job
  was set aside or `--test` is given. Its lines are sorted as text.
- The 1,000 runs that `--branch` can reach include unfinished ones. The list is only said to be cut short
  if it ends before `--runs` is met, and the branch has more.
- If a job ended less than `--wait` ago, its run is read again after that time.
- A failed download is tried four times, and an archive that arrives damaged twice. The API's rate limit
  is waited out, for up to an hour at a time and three times for one call, unless it's a 403 with neither
  `retry-after` nor a spent quota.
