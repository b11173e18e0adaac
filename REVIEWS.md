# Reviews

## 2027-01-07, at 3bf3217
The built program was run against a fake GitHub on the loopback address, and never GitHub itself.
These gave the right answers: 20 odd `--test` arguments (commas, brackets, backslashes, a leading dash,
emoji, empty), an Enterprise base path, odd branch and workflow names, UTF-16 that's cut mid-character,
the largest option values, a signal during a download, an archive of 70,000 reports, and a matrix of 256
jobs in three attempts, with and without a rule. 4,000 corrupted archives and reports caused no panic.
Not tried: rate limits, the 1,000-run limit on `--branch`, and the memory figures.

Unless a case says otherwise, runs are pushes to main on their own commits, jobs are on ubuntu-latest
and upload just before they end, and reports have timestamps. All four bugs exit with 0.

### Bugs, worst first
**1. A broken test is called flaky when two jobs of one name are rerun singly.**
- Input: one run has two jobs named `test`, for Python 3.8 and 3.12. `A::x` always fails on 3.8 and
  always passes on 3.12. In attempt 1 both jobs fail, 3.12 because of `A::y`. Attempt 2 reruns just
  3.12, which passes, and attempt 3 just 3.8, which fails. Each attempt lists both jobs, the one that
  wasn't rerun with its old times. Artifacts are named as in `junit-3.12-attempt-2`.
- Right: `A::x` isn't flaky. SPEC.md needs a pass and a failure on one platform, and NOTES.md sets aside
  jobs that share a name and a runner, since their platform is unknown.
- Seen: `A::x: 0s of reruns, 1 flake in 2 results`, with 3.8's failure and 3.12's pass as the example.
  Only attempt 1's two reports were refused.

**2. A failure in a test case with no name vanishes.**
- Input: run 1 passes `CartTest::pays` and `B::o`. In runs 2 and 3 the job fails, `B::o` passes, and all
  that's reported of CartTest is `<testcase name="" classname="CartTest"><error message="BeforeAll"/></testcase>`.
  As far as I know, that's how Maven Surefire can report a failed class setup. I couldn't run it here.
- Right: the output shows the error, or says that it couldn't use it. NOTES.md says that an `<error>` is
  a failure and that whatever is refused is listed, and has no rule for nameless cases.
- Seen: nothing is broken, failed or missing. The only finding is that `CartTest::pays` has stopped
  running. In a second history, that error and a failure of `B::o` share a job, whose 10-minute rerun
  passes. `B::o` is blamed for all `10m 00s`, and CartTest isn't mentioned.

**3. Shards aren't one platform if a matrix calls another workflow.**
- Input: the jobs `ci (linux) / test (1/2)` and `ci (linux) / test (2/2)` upload `junit-linux-1` and
  `junit-linux-2`. `A::moves` passes in shard 1 of run 1, and in shard 2 of run 2. In a second history
  both runs are on one commit, and it fails in run 1.
- Right: nothing has stopped, and in the second history it's flaky. NOTES.md says that a matrix value
  such as `2/4` is left out of the platform. Jobs named `ci / test (linux, 1/2)` get those answers.
- Seen: it's listed under "Stopped running". In the second history it's "Failed once, and not run
  since", and nothing is flaky. `ci (linux, 1/2) / test` does the same. A rule with `{shard}` gets
  around it, but nothing says that one is needed.

**4. Many runs of one commit take minutes.**
- Input: `--runs 1000`, where all are scheduled runs of one commit. Each has 10 platforms and 250 tests,
  and the same 100 tests always fail on 3 of the platforms.
- Right: about the time that the same reports take with a commit for each run, which is 4.7 s of
  processor time.
- Seen: 130 s, for the same 300 broken entries. 500 runs took 24 s, and 100 took 1.1 s.

### For the owner to decide
Each of these follows NOTES.md or README.md, and could still mislead a user.

1. **Should a file with no timestamp be dropped silently for matching another platform's?** Linux and
   Windows each upload two files, and the one in which `Cart::pays` passes has the same bytes in both.
   If Windows starts after Linux ends, the test has "Stopped running" on Windows. If it failed on
   Windows and passes in the rerun, it's "Failed once, and not run since", and not flaky. Nothing is
   listed as missing in either case, and README.md's Limits doesn't mention it.
2. **Should a rerun make a run whole when the first attempt's report is gone?** If the rerun runs only
   the tests that failed, the others are listed as stopped. That's at odds with rule 8 in NOTES.md.
3. **Should a canceled attempt end a test's blame?** A test fails, its rerun is canceled after a minute,
   and a third attempt passes in 30 minutes. It's ranked with `1m 00s`, and nobody has the 30.
4. **Should every failed download get four tries?** With storage unreachable, 100 runs of one report
   took 182 s to find nothing. A run's reports wait in turn, so four that got a 403 took 56 s. The
   output then also asks whether `--artifact` matches the reports' names.
5. **Should reports in ISO-8859-1 be read, or else listed?** `accepts[é]` and `accepts[ü]` become one
   name. One that always fails is then "Unclear" and not broken, and `--test` with its name fits nothing.
6. **Should `--test` say that a chosen test failed in a job set aside?** Two commits break all 12 tests.
   Asking for one gives "No chosen test both passed and failed…" and two jobs set aside, but no failure.
7. **Should a deleted test stay "Broken"?** It's listed both there and as stopped.

The limits that README.md already gives still bite as it says:
- A test is wrongly flaky from a stale pass with no timestamp, a late `junit` from `Test on linux`, a
  canceled job's late report, or a `{shard}` that's a version. A lost machine's report counts for its
  rerun once an earlier attempt's late one has come.
- A flaky test is only "Unclear" when the `junit-linux` of `test` goes to `build (linux)`.
- A test is wrongly stopped by a runner that quits at its first failure, or by shards named
  `test (1, 2)`. `test (Shard 1)`, with a capital, isn't a shard either.
- A platform that fails and never has a report isn't mentioned at all.
