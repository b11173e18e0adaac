# Flaky Test Finder

Reads a repository's GitHub Actions history and its JUnit XML reports, and separates the tests that
fail at random from those that are really broken or never ran. Flaky tests are ranked by the rerun
time that they caused, with example runs for each.

    stet release -o out/flaky
    export GITHUB_TOKEN=...    # a token that may read the repository's actions
    out/flaky acme/shop
    out/flaky acme/shop --workflow ci.yml --branch main --runs 500 --top 50

It reads the latest 100 finished runs unless told otherwise, and prints something like this:

    Read 2 runs, with test reports from 5 jobs.

    Flaky, by the rerun time that they caused (1)
      Cart::pays: 10m 00s of reruns, 1 flake in 5 results
        main at 3f2a9c1, ci.yml: test (linux) on ubuntu-latest
          failed https://github.com/acme/shop/actions/runs/1/job/10
          passed https://github.com/acme/shop/actions/runs/1/job/13

Further sections list broken tests, tests that failed once, unclear tests (such as those that passed and
failed in one job with no mark of a retry), tests that never ran or have stopped running, jobs that were
set aside, and reports that are missing. `--help` has all the options, and NOTES.md has the rules for
each section. For GitHub Enterprise, set `GITHUB_API_URL`, and if its storage has a private address,
allow that range with `STET_TREAT_AS_PUBLIC=10.1.0.0/16`.

| Exit code | Meaning |
|-|-|
| 0 | The findings were printed, whether or not any test is flaky |
| 1 | The runs couldn't be listed, or the output couldn't be written |
| 2 | The command line or a setting is wrong |
| 3 | The findings were printed, but a download failed, so another try may find more |

A download that's cut off twice can be taken for a damaged archive, and exit with 0. See Limits.

## Asking about just your own tests
`--test PATTERN` lists only the tests whose whole name fits, in the same case. Give it as often as you
need. `*` stands for any text, or none, and every other character stands for itself.

    # One team's tests
    out/flaky acme/shop --test 'Cart::*' --test 'Checkout::*'

    # One test, in whichever class has it
    out/flaky acme/shop --test '*::adds[1]'

Each section's count, and `--top`, then go by the chosen tests. Their rerun times don't change, and jobs
set aside and missing reports are still listed. If a pattern fits no test in any report that counts, a
line at the top of the output says so.

## What the workflow has to do
Each test job uploads its reports, even when it fails. GitHub doesn't say which job an artifact came
from, so it's guessed unless you give a rule, as the next section shows. For the guess, put the job's
matrix values in the artifact's name, as in `junit-ubuntu-latest-3.12`, and no words that belong only
to other jobs. Adding `-attempt-${{ github.run_attempt }}` keeps a rerun from overwriting it, and a
late report from counting for the wrong attempt. Artifacts are read if their names match `*junit*`,
`*test?result*` or `*test?report*`, or else the patterns given by `--artifact`. If a rerun removes an
earlier attempt's artifacts, those results are listed as missing.

A report whose name fits two platforms of a matrix equally well is listed as missing. So is one that
could be a lost machine's late report, even if it's really a good rerun's. **Naming the attempt avoids
that.** Have the test runner write a `timestamp` on its suites, so that a report that's left in a
workspace or a cache is counted only in the run that uploaded it first.

A test is listed as stopped only by a *whole* run, in which every shard of the platform delivered its
reports. **A test runner that quits at its first failure leaves a report that looks whole,** so the
tests that it didn't reach are listed as stopped. Turn off options such as `pytest -x` to avoid that. A
job that delivers only one of its reports, or reruns only its failed tests, looks whole too (see Limits).

A report with a failure that names no test, as from a class's setup, is treated as one that's cut off:
its named cases count, and it's listed as missing.

## Saying which job makes which report
`--show-sources` adds a last section that says where each report went, and whether by rule or by guess.
If a guess is wrong, or reports are refused, give rules of the form `--source 'ARTIFACT: JOB'`, as many
as you need and in any order. Jobs are named as on a run's page.

    # A single job
    out/flaky acme/shop --source 'test-results: Unit tests'

    # A matrix
    out/flaky acme/shop --source 'junit-{os}-{py}: test ({os}, {py})'

    # Numbered shards, which are then one platform, printed as "rspec (*)"
    out/flaky acme/shop --source 'junit-{shard}: rspec ({shard})'

A rule is split at its first colon, and each side has to fit a whole name, in the same case.

| In a rule | Stands for |
|-|-|
| `*` | any text, or none |
| `{os}`, or any other letters in braces | text that isn't empty, and is the same throughout the rule |
| `{shard}` | a whole run of digits. Jobs that differ only in it are shards of one platform |
| `{attempt}`, only on the left | a whole run of digits that's the job's attempt |
| `{runner}`, only on the left | the job's runner, as the output prints it |

An artifact that fits a left side is read whatever `--artifact` says, and is never guessed at. Unless
the rules pair it with just one job that had started by its upload, it's listed as missing. So is a job
that fits a right side and ran, but has no report and wasn't set aside. If no artifact fits a rule, a
line at the top of the output says so.

## Limits
**Which reports count, and for which job**
- **Stale reports.** Files with no timestamp aren't compared between runs, so a stale one can still make
  a failing test flaky. So can one whose bytes have changed, or whose first upload wasn't read, because
  its run is outside `--runs`, `--branch` or `--workflow`, or its artifact is gone or listed as missing.
- **Equal files with no timestamp** count only once in a run, unless their jobs ran side by side. The
  later job's is dropped and isn't listed, even on another platform, so its tests can look stopped, or a
  flake can be missed. Have the runner write a `timestamp`.
- **A merged report can count a flake twice,** once for the job that ran the test and once for the job
  that merged it. Leave it out with an `--artifact` that fits only the others, such as `'junit-?'`, and
  give no `--source` rule that covers it. A merging job is set aside only if it started after a job in
  which most tests failed, and has all of that job's failures. So it still counts the failures of a job
  that was canceled or lost its machine.
- **With no rule, the best-fitting name wins.** The `junit-linux` of a job called `test` goes to
  `build (linux)`. A matrix is only known by the values in parentheses, so a late `junit` from
  `Test on linux` can go to `Test on windows` for still running, as one shard's can go to another.
- **A runner in a report's name doesn't break a tie.** If two jobs named `test` run at once on two
  runners, both reports are refused. Use `--source 'junit-{runner}: test'`.
- **Rules are trusted, and apply to every workflow and run that's read.** A `{shard}` on a number that
  is really a version makes two platforms one, and can make a test look flaky. If workflows use one
  name differently, read each by itself with `--workflow`. A rule can't tell jobs apart if they all
  upload the same name, or if they share a name and a runner.
- **Words with nothing between them,** as in `{a}{b}{c}{d}`, are slow on long names if the rule uses
  each twice, since every way to divide the name may be tried.
- **Late reports that don't name their attempt.** Once any artifact of a name has come between a lost
  job's start and its rerun's, that name is trusted again. If it was another job's or an earlier
  attempt's, the lost machine's own can still count for the rerun. A late report from a job that was
  canceled, or in which most tests failed, can also count for the next attempt. A rule only prevents
  that if it has `{attempt}`, or if it has `{runner}` and the rerun is on another runner.
- **A platform that never has a report** gets no warning unless its job fits a rule's right side, since
  it looks like a job that runs no tests.
- **A job that delivers only one of its reports** looks whole, even with a rule for each. The other's
  tests are listed as stopped, and nothing as missing. Upload all of a job's files in one artifact.
- **ISO-8859-1** is read as UTF-8, with no warning. `accepts[é]` and `accepts[ü]` become one name, which
  can be unclear when one is broken, and which `--test` only fits with a `*`. Write reports in UTF-8.
- **An archive with Zip64 sizes** is called too large, or else damaged, however small it is. Raising
  `--max-report-mb` doesn't help.

**Platforms and revisions**
- **Shards** are named as in `test (1/2)` or `test (shard 1)`, or by a rule's `{shard}`. Without a rule,
  `test (1, 2)` isn't one, so a test that moves from it to `test (2, 2)` is listed as stopped. Nor is it
  with `test (*{shard}*)`, where either number could be the shard. The same goes for `test (Shard 1)`,
  with a capital, and for a matrix that calls another workflow, as in `ci (linux, 1/2) / test` or
  `ci (linux) / test (1/2)`. A flake across such jobs is missed too. Give a rule with `{shard}`.
- **Two tests with one name, in different shards,** can be called flaky if no attempt that's read has
  results from both shards, as when one was lost and rerun alone. Read more runs, or rename one test.
- **Two jobs with one name and runner** are taken for one if they never ran in the same attempt. Put the
  matrix values in the job's name.
- **A runner's label that's new for each job or run** makes each a platform of its own. A passing rerun
  is then never a flake, and each failure stays under "Failed once". Use labels that don't change.
- **With `on: [push, pull_request]`,** a branch's two kinds of run follow one another. A test that fails
  in every pull request run can go unmentioned, or have only "Failed once", and one that only main has
  can look stopped. Run the workflow on just one of the two events for each branch.

**What's said of a test**
- **A rerun of only the failed tests** makes its run whole. If the first attempt's report is gone or
  incomplete, the tests that neither has are listed as stopped. Put the attempt in the artifact's name,
  so that it's kept, or rerun every test.
- **"Most of its tests" goes by only the files that count.** A job can be set aside when its passes are
  in a file that was carried over, or when it reruns only the failed tests. Its broken tests and flakes
  are then missed, so look at the jobs that are set aside.
- **`--test` doesn't say that a chosen test failed in a job that was set aside.** Follow that job's link.
- **"No test both passed and failed"** leaves out jobs that were set aside. On older revisions, it also
  leaves out a pass in another shard of a name that has run in two shards at once.
- **A deleted test stays broken,** and is listed as stopped too, until its failures are outside `--runs`.
- **Rerun time can be too low or too high.** Nobody is charged for the attempt after a canceled one. A
  flake is charged for jobs that first ran in its rerun, such as a deploy that would have run anyway. A
  failure that names no test takes no share, so the job's failed tests get it all.

**Servers, time and memory**
- **`--branch`** reaches only the latest 1,000 runs. The output's second line says if that cut it short.
- **Some rate limits aren't waited out.** A secondary limit that's a 403 with no `retry-after` loses the
  runs that meet it, and the message blames the token. The three waits can also run out too soon, if the
  API's clock is behind or it says `retry-after: 0`. Storage's 429 gets only 14 s. The exit code is then
  3, or 1 if the runs weren't listed. Try again later, or with fewer `--runs`.
- **"The server's list of workflow_runs repeats"** ends the program if 100 new runs arrive while it's
  listing them, as they can during a rate limit's wait. Try again.
- **A transfer with no length that's cut off twice** is listed as damaged. The exit code is 0, though
  another try may read it.
- **Each failed download takes 14 s,** and a run's reports wait in turn. With storage unreachable, 100
  runs took three minutes, and the output wrongly asks about `--artifact`. Try `--runs 1` first.
- **Many runs of one commit are slow** if tests keep failing in them. 1,000 took two minutes, and 500
  took 24 s. Lower `--runs`.
- **Memory.** `--max-report-mb` holds each run's test names, so a very large matrix may need it raised.
  It doesn't hold the whole history, or the number of results. Eight runs are read at once, and every
  different name is kept to the end. One run with 200 MB of names took 0.6 GB, and eight took 4.4 GB.
  Parsing takes more: a 248 KB archive of deeply nested tags, which any pull request can upload,
  took 4.2 GB. Lowering `--max-report-mb` lowers that in proportion.

## What's proved and what's tested
The rules below are proved, except where they say otherwise. None rules out a crash. These jobs, which
they all rely on, are only tested:
- Reading runs, jobs and artifacts from GitHub, including how each job ended and which never started.
- Unpacking archives, and reading a report's test cases, their results and its timestamp, whether or not
  it's cut off, and noticing a failure that names no test.
- Deciding what's one revision or one platform, and which jobs are shards.
- Guessing which job made a report, and fitting a name to a `--source` rule or a `--test` pattern.
- Passing each run's results along, from the download to the judging.

**Which results count**
- A test's results in a job are just the passes and failures that were read from that job's counted
  reports, so a test that's skipped or absent has no pass.
- A report file with a timestamp counts in only one run: the first to upload those bytes, or the older
  on a tie. No other file is dropped as another run's. Giving each file its upload time is only tested.
- Within a run, files with the same bytes count only in the earliest attempt that has them, at least
  once, and never twice for a job. That's so even for different platforms' files with no timestamp.
  Which jobs of that attempt keep them is only tested.
- A job that GitHub lists again in a later attempt, with its old start time, is kept in only one. That
  the list goes through this check is only tested.
- An artifact that a rule covers goes only to a job that a rule pairs it with, and that had started by
  its upload. If two such jobs have different names, or are in one attempt, it goes to none. That it
  does go to its only job, and telling apart jobs of one name on two runners, are only tested.
- An artifact that names its attempt never goes to a job of another, and one with no upload time goes
  to no job. Reading the attempt from a name is only tested.
- Once a lost machine's rerun has begun on the same runner, it gets no artifact that lacks an attempt in
  its name, unless that name was uploaded between the two jobs' starts. Keeping such an artifact from
  the job's other attempts is only tested.
- A job's results count unless it was canceled or unfinished, lost its machine, failed its setup, failed
  at least 10 and more than half of the tests that it ran, or has a name and runner that two jobs
  shared in any one attempt of its run. Nor do they count if a job of the run with another name was set
  aside for failing most of its tests, and this one started at or after its end, and failed all of those
  tests too.

**What's said of a test**

Only the results that count are judged here.
- A test is ranked as flaky only if it has a pass and a failure on the same revision and platform.
  Every test that has a flake, as NOTES.md defines one, is ranked once, with all of its flakes.
- The ranking is in order of rerun time. A run's jobs are charged no more than its reruns took, and
  only if they failed, and then at least for their own rerun. A canceled job with no steps counts as
  taking no time. A job's failed tests get equal shares that add up to no more than its charge. Sharing
  out the rest of an attempt's time, and breaking ties, are only tested.
- On each branch and platform, a test is listed with just its failures since the last revision on which
  it passed. It's broken if they're in two or more jobs, and has failed once if they're in one. Any
  other failure on its newest revision there is a flake, or is listed as unclear. So is a failure on any
  revision if the test also passed in that job. That other old failures are never called unclear, and
  that each branch and platform has just one unclear entry, are only tested.
- A test is listed as never having run just if it's in a counted report, and is skipped in each.
- A test is listed as stopped just when it ran on a branch and platform, but has no pass or failure
  there on the revision of the newest whole run, or in a later run.
- A run is whole for a platform just if it has jobs there, and each, started or not, has a complete
  attempt. That's one whose results count, that didn't time out, and that has a counted report and no
  missing one. It isn't whole if two of those jobs share an attempt, a name and a runner, or if any of
  the run's reports matches no job.

**What couldn't be read**
- Each artifact that was chosen as a report is listed as missing, by itself or with its run, unless
  it was downloaded, all of its XML files were unpacked, and none was found to be cut off. Choosing
  the artifacts, noticing damage and giving the right reason are only tested.
- If a file that was read has a failure that names no test, its job has a missing result that says so.
  That attempt is then not complete, so it can't make a run whole. Which failure is named is only
  tested.
- The test names that are kept from a run's reports fit within `--max-report-mb` together. Which
  artifacts get the room is only tested.
- A job with no report is listed as missing if its results would count, and either another such job on
  its platform has a report, or it fits a rule's right side.
- A job whose results count is listed as missing if it reused a report that belongs only to jobs set
  aside. Listing a job that reused another run's report is only tested.
- A job that's set aside is listed if it has a counted report, or if its machine failed.
- If anything is listed as missing, the summary has that heading and the full count, whatever `--top`
  is. If it's listed as a failed download, the summary says that it's incomplete, and the exit code
  isn't 0.

**What's printed**
- The summary is made from just the tests, verdicts, times, places and links found above, with the
  tests in the same order. Once the command line is read, the program exits with 0 or 3 only if it has
  printed that summary.
- With `--test`, it's made from just the tests that any pattern fits, and all of the jobs set aside and
  the missing results. A pattern is taken as unused just if it fits no counted test case, even a
  skipped one, and the summary then has a line for it.
- **That each test is then printed, in the right section and with the right figures, is only tested.**
  So are the line that no test passed and failed, the order of a test's examples, the escaping of names,
  and joining the summary's lines into the output.

Also only tested are the HTTP calls, reading rules, `--show-sources`, and the lines on unused rules and
on a branch's list being cut short. That storage never gets the token is tested, and the runtime also
checks where it may go.

Rules and patterns are tested against models that try every choice of texts. Declared shards are
compared with `test (1/2)` and `test (2/2)` on generated histories. Guesses are tested on generated runs
whose true sources are known, with late uploads, several runners and job names that share words. A
report whose name lacks its attempt or its job's values can still go to the wrong job, as Limits says.

The tests use fake servers that follow GitHub's API. **It has never been run against GitHub itself.**
On one such server, 1,000 runs with 33 million results took about half a minute of processor time and
1.4 GB, with or without a rule or `--test`.
