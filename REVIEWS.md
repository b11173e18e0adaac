# Reviews
Bugs 1 and 2 of the first review, and 1 to 3 of the second, have been fixed since. For the other bugs and
the questions, the owner chose to keep the behavior, which README.md's Limits describes.

## 2027-01-07, at 3bf3217
The built program was run against a fake GitHub on the loopback address, and never GitHub itself.
These gave the right answers: 20 odd `--test` arguments (commas, brackets, backslashes, a leading dash,
emoji, empty), an Enterprise base path, odd branch and workflow names, UTF-16 that's cut mid-character,
the largest option values, a signal during a download, an archive of 70,000 reports, and a matrix of 256
jobs in three attempts, with and without a rule. 4,000 corrupted archives and reports caused no panic.
Not tried: rate limits, the 1,000-run limit on `--branch`, and the memory figures.

Unless a case says otherwise, runs are pushes to main on their own commits, jobs are on ubuntu-latest
and upload just before they end, and reports have timestamps. All four bugs exit with 0.

### Bugs, worst first
**1. A broken test is called flaky when two jobs of one name are rerun singly.**
- Input: one run has two jobs named `test`, for Python 3.8 and 3.12. `A::x` always fails on 3.8 and
  always passes on 3.12. In attempt 1 both jobs fail, 3.12 because of `A::y`. Attempt 2 reruns just
  3.12, which passes, and attempt 3 just 3.8, which fails. Each attempt lists both jobs, the one that
  wasn't rerun with its old times. Artifacts are named as in `junit-3.12-attempt-2`.
- Right: `A::x` isn't flaky. SPEC.md needs a pass and a failure on one platform, and NOTES.md sets aside
  jobs that share a name and a runner, since their platform is unknown.
- Seen: `A::x: 0s of reruns, 1 flake in 2 results`, with 3.8's failure and 3.12's pass as the example.
  Only attempt 1's two reports were refused.

**2. A failure in a test case with no name vanishes.**
- Input: run 1 passes `CartTest::pays` and `B::o`. In runs 2 and 3 the job fails, `B::o` passes, and all
  that's reported of CartTest is `<testcase name="" classname="CartTest"><error message="BeforeAll"/></testcase>`.
  As far as I know, that's how Maven Surefire can report a failed class setup. I couldn't run it here.
- Right: the output shows the error, or says that it couldn't use it. NOTES.md says that an `<error>` is
  a failure and that whatever is refused is listed, and has no rule for nameless cases.
- Seen: nothing is broken, failed or missing. The only finding is that `CartTest::pays` has stopped
  running. In a second history, that error and a failure of `B::o` share a job, whose 10-minute rerun
  passes. `B::o` is blamed for all `10m 00s`, and CartTest isn't mentioned.

**3. Shards aren't one platform if a matrix calls another workflow.**
- Input: the jobs `ci (linux) / test (1/2)` and `ci (linux) / test (2/2)` upload `junit-linux-1` and
  `junit-linux-2`. `A::moves` passes in shard 1 of run 1, and in shard 2 of run 2. In a second history
  both runs are on one commit, and it fails in run 1.
- Right: nothing has stopped, and in the second history it's flaky. NOTES.md says that a matrix value
  such as `2/4` is left out of the platform. Jobs named `ci / test (linux, 1/2)` get those answers.
- Seen: it's listed under "Stopped running". In the second history it's "Failed once, and not run
  since", and nothing is flaky. `ci (linux, 1/2) / test` does the same. A rule with `{shard}` gets
  around it, but nothing says that one is needed.

**4. Many runs of one commit take minutes.**
- Input: `--runs 1000`, where all are scheduled runs of one commit. Each has 10 platforms and 250 tests,
  and the same 100 tests always fail on 3 of the platforms.
- Right: about the time that the same reports take with a commit for each run, which is 4.7 s of
  processor time.
- Seen: 130 s, for the same 300 broken entries. 500 runs took 24 s, and 100 took 1.1 s.

### For the owner to decide
Each of these follows NOTES.md or README.md, and could still mislead a user.

1. **Should a file with no timestamp be dropped silently for matching another platform's?** Linux and
   Windows each upload two files, and the one in which `Cart::pays` passes has the same bytes in both.
   If Windows starts after Linux ends, the test has "Stopped running" on Windows. If it failed on
   Windows and passes in the rerun, it's "Failed once, and not run since", and not flaky. Nothing is
   listed as missing in either case, and README.md's Limits doesn't mention it.
2. **Should a rerun make a run whole when the first attempt's report is gone?** If the rerun runs only
   the tests that failed, the others are listed as stopped. That's at odds with rule 8 in NOTES.md.
3. **Should a canceled attempt end a test's blame?** A test fails, its rerun is canceled after a minute,
   and a third attempt passes in 30 minutes. It's ranked with `1m 00s`, and nobody has the 30.
4. **Should every failed download get four tries?** With storage unreachable, 100 runs of one report
   took 182 s to find nothing. A run's reports wait in turn, so four that got a 403 took 56 s. The
   output then also asks whether `--artifact` matches the reports' names.
5. **Should reports in ISO-8859-1 be read, or else listed?** `accepts[é]` and `accepts[ü]` become one
   name. One that always fails is then "Unclear" and not broken, and `--test` with its name fits nothing.
6. **Should `--test` say that a chosen test failed in a job set aside?** Two commits break all 12 tests.
   Asking for one gives "No chosen test both passed and failed…" and two jobs set aside, but no failure.
7. **Should a deleted test stay "Broken"?** It's listed both there and as stopped.

The limits that README.md already gives still bite as it says:
- A test is wrongly flaky from a stale pass with no timestamp, a late `junit` from `Test on linux`, a
  canceled job's late report, or a `{shard}` that's a version. A lost machine's report counts for its
  rerun once an earlier attempt's late one has come.
- A flaky test is only "Unclear" when the `junit-linux` of `test` goes to `build (linux)`.
- A test is wrongly stopped by a runner that quits at its first failure, or by shards named
  `test (1, 2)`. `test (Shard 1)`, with a capital, isn't a shard either.
- A platform that fails and never has a report isn't mentioned at all.

## 2027-01-07, at 5fff530
This looked where the review above didn't, again with a fake GitHub and the same defaults for its cases.
The code hasn't changed since, and that review's findings aren't repeated. What's said here of GitHub's
own behavior is from memory.

These gave the right answers: rate limits with `retry-after`, a reset time or a bare 429; a 502, a 503,
and a list that stalls or is cut off; six edges of the 1,000-run limit on `--branch`; signed and
redirected storage links, which got no token; a report quoted inside a report; control characters in
names; Python 3.1, 3.10, 3.13 and 3.13t in one matrix; a job that uploads copies of the others' files;
100 runs of 64 shards; and 1,000 runs on 334 branches. README.md's memory figures are about right.

### Bugs, worst first
**1. Workflows whose names differ only after an `@` are one platform, so a broken test is called flaky.**
- Input: `python@3.8.yml` and `python@3.12.yml` each have a job `test`, and both run on each of two
  commits. `A::x` always fails in the first, and always passes in the second.
- Right: it's broken on 3.8, and not flaky. NOTES.md makes the workflow part of the platform. With `-`
  in place of `@`, that's the answer.
- Seen: `A::x: 0s of reruns, 2 flakes in 4 results`, on `python: test on ubuntu-latest`, with 3.8's
  failures and 3.12's passes as the examples. Nothing is broken or missing, and the exit code is 0.

**2. A merged report brings back the failures of a job that was set aside, as flakes.**
- Input: `test (1/3)` to `test (3/3)` have 12 tests each, and upload `junit-1` to `junit-3`. A later job,
  `merge`, writes all 36 cases into one new file, and uploads it as `junit-merged`. All 12 of shard 1's
  tests fail in attempt 1. Attempt 2 reruns that shard, which passes, and `merge`.
- Right: shard 1's first job is set aside, and nothing is flaky, as happens without `merge`. By rule 4 in
  NOTES.md, no test is blamed by a job whose whole machine failed. README.md's Limits has no such case.
- Seen: the job is set aside, but all 12 tests are listed as flaky, on `merge`. The exit code is 0. In
  another history, one real flake is counted twice, as `2 flakes`. `--artifact 'junit-?'` gets around it.

**3. A test that passes and fails in one job vanishes, and the output says that none did.**
- Input: 10 runs of one job. In runs 1, 3, 5, 7 and 9, the report has `A::x` failing and then passing,
  as from a runner that retries without writing `flakyFailure`. In the others it just passes.
- Right: it's listed as unclear. NOTES.md says so of a pass and a failure in one job, and makes no
  exception for older revisions. (README.md's section on proofs does, so the two disagree.) Either way,
  the output shouldn't deny that it happened.
- Seen: after the first line, there's only "No test both passed and failed on the same revision and
  platform." `--test 'A::x'` says the same of it. If all 10 runs have the retry, that line is still
  printed, just above "Unclear: passed and failed in one job", which says `failed in 1 job`.

**4. A secondary rate limit isn't waited out if it's a 403 with no `retry-after`.**
- Input: 100 runs. Partway through, the API answers 403 for a minute, with "You have exceeded a secondary
  rate limit" and `x-ratelimit-remaining: 4000`. GitHub documents this answer, and says to wait a minute.
- Right: it waits, and reads every run. NOTES.md says that a rate limit is waited out, and a 429 is.
- Seen: it kept calling, never waited, and lost 84 runs in 0.1 s, with exit code 3. For each, it said to
  "check the name, and that GITHUB_TOKEN may read its actions". On the first call, it exits with 1.

**5. New runs that arrive during a rate limit's wait can end the program.**
- Input: `--runs 300`, of 400. The list's third page gets a 403 with `retry-after`, and 120 runs are
  created during the wait, as a busy repository can do in an hour.
- Right: it reads 300 runs, since the limit lifted and every page was valid.
- Seen: after the wait, "can't list the runs: the server's list of workflow_runs repeats", and exit code 1.

**6. A small archive with Zip64 sizes is called too large.**
- Input: the 348-byte archive that `zip -fz` makes of one report. Python's `zipfile` reads it. I don't
  know that GitHub ever serves this form.
- Right: it's read, or else listed with a true reason.
- Seen: "the report is larger than --max-report-mb". With `--max-report-mb 5000`, "the archive is damaged".

### For the owner to decide
1. **Should a branch's pushes and pull requests follow one another?** With `on: [push, pull_request]`,
   each commit has two runs, and only the pull request's has main merged in. `A::x` fails in that one on
   three commits in a row, and passes in each push. If the pushes have the higher run numbers, it isn't
   mentioned, and a test that only main has is "Stopped running". Otherwise it has "Failed once".
2. **Should a runner's label count if it's new for each job or run,** as on-demand runners' labels are?
   A failure and its passing rerun are then never a flake. A test that failed in three runs and was
   mended in the fourth is listed three times as "Failed once, and not run since". Nothing says why.
3. **Should a job that first runs in a later attempt be rerun time?** A flake's rerun takes a minute, and
   lets a 60-minute `deploy` start, which would have run anyway. It's ranked first with `1h 01m`, above a
   flake that really cost 20 minutes.
4. **Should "most of its tests" go by only the files that count?** A job is set aside with 12 failures in
   512 cases, if the 500 passes are in a file that's dropped. That happens with a build cache's file from
   another run, and with a file with no timestamp that a rerun writes again. So does a rerun of just 11
   failed tests, of which 10 are broken. The broken tests or the flake are then missed.
5. **Should a job be whole with only one of its two reports?** If `junit-it` never arrives, its tests are
   "Stopped running" and nothing is missing, even with a rule for it and another for `junit-unit`.
6. **Should a rerun shard be compared with the others?** Two tests share a name, and one always fails in
   shard 1. If the only run loses shard 2's machine and reruns just that shard, the name is flaky.
7. **Should a runner in an artifact's name break a tie?** Two jobs named `test` run at once, on
   ubuntu-latest and windows-latest. `junit-ubuntu-latest` and `junit-windows-latest` are both refused,
   though NOTES.md says that a job fits better if the name is closer to its runner.
8. **Should these get more tries?** A transfer with no length that's cut off twice is "damaged", with exit
   code 0, though a third try would work. Storage's 429 with `retry-after: 30` is given up after 14 s. So
   is the API's limit, after three waits, if its clock is a minute behind or it says `retry-after: 0`.
9. **Should one report's memory be limited?** A 248 KB archive of 85 million nested `<a>` tags, which any
   pull request can upload, took 3.4 GB with the default options. Eight runs are read at once.

Also, an `<error>` directly inside a `<testsuite>` vanishes, just as the nameless case does in bug 2 of
the review above.
