# Flaky Test Finder

When a build is red and its rerun is green, it's hard to know which test to blame. This command reads a
repository's GitHub Actions history and the JUnit XML reports that its jobs uploaded. It separates the
tests that fail at random from those that are really broken or never ran, and ranks the flaky ones by
the rerun time that they caused, with links to example jobs.

Its main rules are proved, and its reading of GitHub and of reports is only tested. **It has never been
run against GitHub itself.** The last section says more.

## Try it
You need the Stet toolchain and Python 3.9 or later, but no token or network. In this folder, build the
program and run it on a made-up repository, which the script serves on your own machine.

```sh
stet build -o out/flaky
python3 test/with_shop.py out/flaky acme/shop
```

The second command prints this, which test/readme.py checks. The links are made up too.

```text
Read 2 runs, with test reports from 5 jobs.

Flaky, by the rerun time that they caused (1)
  Cart::pays: 6m 00s of reruns, 1 flake in 5 results
    main at 3f2a9c1, ci.yml: test (linux) on linux
      failed https://github.com/acme/shop/actions/runs/1/job/10
      passed https://github.com/acme/shop/actions/runs/1/job/12

Broken: failed at least twice, and not passed since (1)
  Cart::adds_tax: failed in 2 jobs
    main at b81d04e, ci.yml: test (windows) on windows
      failed https://github.com/acme/shop/actions/runs/2/job/23
      failed https://github.com/acme/shop/actions/runs/2/job/21

Jobs set aside (1)
  test (linux): the machine was lost
      https://github.com/acme/shop/actions/runs/2/job/20

Missing results, which don't count as passes (1)
  junit-linux: the report has expired
      https://github.com/acme/shop/actions/runs/2/job/22
```

`Cart::pays` failed and then passed on the same commit, so it's flaky, and it cost a six-minute rerun.
`Cart::adds_tax` keeps failing on Windows, so it's broken there. In run 2, the Linux job lost its machine
and its rerun's report has expired, so neither counts for or against any test.

## Run it on your repository
You have to supply a token that may read the repository's actions, and the repository's name in place of
`acme/shop`. Its test jobs have to upload their reports, as "What the workflow has to do" explains.

    export GITHUB_TOKEN=...
    out/flaky acme/shop
    out/flaky acme/shop --workflow ci.yml --branch main --runs 500 --top 50

It reads the latest 100 finished runs unless you give `--runs`, and `--help` lists all the options. For
GitHub Enterprise, set `GITHUB_API_URL`. If its storage has a private address, allow that range with
`STET_TREAT_AS_PUBLIC=10.1.0.0/16`. To make a build for others, run `stet release -o out/flaky`, and
ship that whole folder.

| Exit code | Meaning |
|-|-|
| 0 | The findings were printed, whether or not any test is flaky |
| 1 | The runs couldn't be listed, or the output couldn't be written |
| 2 | The command line or a setting is wrong |
| 3 | The findings were printed, but a download failed, so another try may find more |

A download that's cut off twice can be taken for a damaged archive, and exit with 0. See Limits.

## Reading the output
Results are lined up by test, revision and platform.
- A **test** is known by its class, or its suite if it has none, and its name. An `<error>` is a failure.
  A test that's skipped or absent has neither passed nor failed.
- A **revision** is a commit, for pushes, schedules and merge queues. For pull requests and other events,
  only the attempts of one run are known to test the same code, so each run is a revision of its own.
- A **platform** is a workflow, a job's name and its runner's labels. Shards such as `test (1/2)` and
  `test (2/2)` are one platform.

The first line says how many runs were read, and how many jobs have a report that counts. The lines just
below it warn you if a branch's list was cut short, a download failed, there are no results to judge, or
one of your rules or patterns fits nothing. If there are results and no listed test is flaky or unclear,
one says that no test both passed and failed.

The sections follow in this order, and an empty one is left out. Each heading has the full count, and
`--top` of its items are shown, which is 20 by default. Below a test are its branch, commit and platform,
and links to its three newest examples at most.

**Flaky** has the tests that fail at random, with the costliest first. A *flake* is a job that failed a
test which another job passed on the same revision and platform, or whose report marks the test as
passing on a retry, with `flakyFailure` or `flakyError`. Tests can share a name, so the other job has to
pass that name more often and never fail it, and a name that has ever run in two shards of one attempt
is only compared within a shard. A *result* is a job in which the test ran.

Rerun time is job time in a run's attempts after the first. It's charged to the jobs that had failed,
whose failed tests share it equally, and a test is ranked by its shares in its flakes.

**Broken** has the tests that have failed in two or more jobs, on one branch and platform, since the last
revision on which they passed. A test can be broken there and also flaky on another revision or platform.

**Failed once** has those that have failed in just one job since then. It's too soon to tell whether
they're flaky or broken.

**Unclear** has the tests that both passed and failed, but can't be called flaky. Usually one job did
both, with no mark of a retry. Its test runner may have retried the test, or two tests may share the name.

**Never ran** has the tests that are skipped in every counted report that has them.

**Stopped running** has the tests that used to run on a branch and platform, but have no pass or failure
there on the revision of the newest whole run, or in any later run. They may have been deleted, renamed
or skipped. A run is *whole* for a platform if all of its reports match a job, and each of its jobs there
has a complete attempt: one that delivered its reports in full, wasn't set aside and didn't time out.
A job that merely failed can be complete, and a shard that never started isn't. The commit and the link
are from the whole run, and with no whole run nothing is listed.

**Jobs set aside** has the jobs whose results don't count, each with the first of these reasons that
applies. A job that timed out isn't set aside for that.
1. Its machine was lost, which means that the job failed though none of its steps did.
2. Its machine couldn't be set up.
3. It was canceled, or hasn't finished.
4. At least 10 of its tests failed, and more than half of those that ran. So a commit that really breaks
   most of the suite is listed here, and not under Broken.
5. Two jobs of one attempt of its run have its name and runner, so its platform is unknown.
6. It repeats all the failures of an earlier job that was set aside for reason 4, as a job that merges
   reports does.

A job with no report is listed only for reason 1 or 2.

**Missing results** has what couldn't be read or used, with the reason. A report may be absent, expired,
cut off, damaged, too large or unavailable. It may match no job, have been carried over from another run
or from a job that was set aside, or have a failure that names no test. A cut-off report's complete cases
still count. Only a failed download changes the exit code.

**Where the reports went** is added by `--show-sources`, and is explained under "Saying which job makes
which report".

## Asking about just your own tests
`--test PATTERN` lists only the tests whose whole name fits, in the same case. Give it as often as you
need. `*` stands for any text, or none, and every other character stands for itself.

    # One team's tests
    out/flaky acme/shop --test 'Cart::*' --test 'Checkout::*'

    # One test, in whichever class has it
    out/flaky acme/shop --test '*::adds[1]'

Each section's count, and `--top`, then go by the chosen tests. Their rerun times don't change, and jobs
set aside and missing reports are still listed. If a pattern fits no test in any report that counts, a
line at the top of the output says so.

## What the workflow has to do
Each test job uploads its reports, even when it fails. GitHub doesn't say which job an artifact came
from, so it's guessed unless you give a rule, as the next section shows. For the guess, put the job's
matrix values in the artifact's name, as in `junit-ubuntu-latest-3.12`, and no words that belong only
to other jobs. Adding `-attempt-${{ github.run_attempt }}` keeps a rerun from overwriting it, and a
late report from counting for the wrong attempt. Artifacts are read if their names match `*junit*`,
`*test?result*` or `*test?report*`, or else the patterns given by `--artifact`. If a rerun removes an
earlier attempt's artifacts, those results are listed as missing.

A report whose name fits two platforms of a matrix equally well is listed as missing. So is one that
could be a lost machine's late report, even if it's really a good rerun's. **Naming the attempt avoids
that.** Have the test runner write a `timestamp` on its suites, so that a report that's left in a
workspace or a cache is counted only in the run that uploaded it first.

**A test runner that quits at its first failure leaves a report that looks whole,** so the tests that it
didn't reach are listed as stopped. Turn off options such as `pytest -x` to avoid that. A job that
delivers only one of its reports, or reruns only its failed tests, looks whole too (see Limits).

A report with a failure that names no test, as from a class's setup, is treated as one that's cut off:
its named cases count, and it's listed as missing.

## Saying which job makes which report
`--show-sources` adds a last section that says where each report went, and whether by rule or by guess.
If a guess is wrong, or reports are refused, give rules of the form `--source 'ARTIFACT: JOB'`, as many
as you need and in any order. Jobs are named as on a run's page.

    # A single job
    out/flaky acme/shop --source 'test-results: Unit tests'

    # A matrix
    out/flaky acme/shop --source 'junit-{os}-{py}: test ({os}, {py})'

    # Numbered shards, which are then one platform, printed as "rspec (*)"
    out/flaky acme/shop --source 'junit-{shard}: rspec ({shard})'

A rule is split at its first colon, and each side has to fit a whole name, in the same case.

| In a rule | Stands for |
|-|-|
| `*` | any text, or none |
| `{os}`, or any other letters in braces | text that isn't empty, and is the same throughout the rule |
| `{shard}` | a whole run of digits. Jobs that differ only in it are shards of one platform |
| `{attempt}`, only on the left | a whole run of digits that's the job's attempt |
| `{runner}`, only on the left | the job's runner, as the output prints it |

An artifact that fits a left side is read whatever `--artifact` says, and is never guessed at. Unless
the rules pair it with just one job that had started by its upload, it's listed as missing. So is a job
that fits a right side and ran, but has no report and wasn't set aside. If no artifact fits a rule, a
line at the top of the output says so.

## Limits
**Which reports count, and for which job**
- **Stale reports.** Files with no timestamp aren't compared between runs, so a stale one can still make
  a failing test flaky. So can one whose bytes have changed, or whose first upload wasn't read, because
  its run is outside `--runs`, `--branch` or `--workflow`, or its artifact is gone or listed as missing.
- **Equal files with no timestamp** count only once in a run, unless their jobs ran side by side. The
  later job's is dropped and isn't listed, even on another platform, so its tests can look stopped, or a
  flake can be missed. Have the runner write a `timestamp`.
- **A merged report can count a flake twice,** once for the job that ran the test and once for the job
  that merged it. Leave it out with an `--artifact` that fits only the others, such as `'junit-?'`, and
  give no `--source` rule that covers it. A merging job is set aside only if it started after a job in
  which most tests failed, and has all of that job's failures. So it still counts the failures of a job
  that was canceled or lost its machine.
- **With no rule, the best-fitting name wins.** The `junit-linux` of a job called `test` goes to
  `build (linux)`. A matrix is only known by the values in parentheses, so a late `junit` from
  `Test on linux` can go to `Test on windows` for still running, as one shard's can go to another.
- **A runner in a report's name doesn't break a tie.** If two jobs named `test` run at once on two
  runners, both reports are refused. Use `--source 'junit-{runner}: test'`.
- **Rules are trusted, and apply to every workflow and run that's read.** A `{shard}` on a number that
  is really a version makes two platforms one, and can make a test look flaky. If workflows use one
  name differently, read each by itself with `--workflow`. A rule can't tell jobs apart if they all
  upload the same name, or if they share a name and a runner.
- **Words with nothing between them,** as in `{a}{b}{c}{d}`, are slow on long names if the rule uses
  each twice, since every way to divide the name may be tried.
- **Late reports that don't name their attempt.** Once any artifact of a name has come between a lost
  job's start and its rerun's, that name is trusted again. If it was another job's or an earlier
  attempt's, the lost machine's own can still count for the rerun. A late report from a job that was
  canceled, or in which most tests failed, can also count for the next attempt. A rule only prevents
  that if it has `{attempt}`, or if it has `{runner}` and the rerun is on another runner.
- **A platform that never has a report** gets no warning unless its job fits a rule's right side, since
  it looks like a job that runs no tests.
- **A job that delivers only one of its reports** looks whole, even with a rule for each. The other's
  tests are listed as stopped, and nothing as missing. Upload all of a job's files in one artifact.
- **ISO-8859-1** is read as UTF-8, with no warning. `accepts[é]` and `accepts[ü]` become one name, which
  can be unclear when one is broken, and which `--test` only fits with a `*`. Write reports in UTF-8.
- **An archive with Zip64 sizes** is called too large, or else damaged, however small it is. Raising
  `--max-report-mb` doesn't help.

**Platforms and revisions**
- **Shards** are named as in `test (1/2)` or `test (shard 1)`, or by a rule's `{shard}`. Without a rule,
  `test (1, 2)` isn't one, so a test that moves from it to `test (2, 2)` is listed as stopped. Nor is it
  with `test (*{shard}*)`, where either number could be the shard. The same goes for `test (Shard 1)`,
  with a capital, and for a matrix that calls another workflow, as in `ci (linux, 1/2) / test` or
  `ci (linux) / test (1/2)`. A flake across such jobs is missed too. Give a rule with `{shard}`.
- **Two tests with one name, in different shards,** can be called flaky if no attempt that's read has
  results from both shards, as when one was lost and rerun alone. Read more runs, or rename one test.
- **Two jobs with one name and runner** are taken for one if they never ran in the same attempt. Put the
  matrix values in the job's name.
- **A runner's label that's new for each job or run** makes each a platform of its own. A passing rerun
  is then never a flake, and each failure stays under "Failed once". Use labels that don't change.
- **With `on: [push, pull_request]`,** a branch's two kinds of run follow one another. A test that fails
  in every pull request run can go unmentioned, or have only "Failed once", and one that only main has
  can look stopped. Run the workflow on just one of the two events for each branch.

**What's said of a test**
- **A rerun of only the failed tests** makes its run whole. If the first attempt's report is gone or
  incomplete, the tests that neither has are listed as stopped. Put the attempt in the artifact's name,
  so that it's kept, or rerun every test.
- **"Most of its tests" goes by only the files that count.** A job can be set aside when its passes are
  in a file that was carried over, or when it reruns only the failed tests. Its broken tests and flakes
  are then missed, so look at the jobs that are set aside.
- **`--test` doesn't say that a chosen test failed in a job that was set aside.** Follow that job's link.
- **"No test both passed and failed"** leaves out jobs that were set aside. On older revisions, it also
  leaves out a pass in another shard of a name that has run in two shards at once.
- **A deleted test stays broken,** and is listed as stopped too, until its failures are outside `--runs`.
- **Rerun time can be too low or too high.** Nobody is charged for the attempt after a canceled one. A
  flake is charged for jobs that first ran in its rerun, such as a deploy that would have run anyway. A
  failure that names no test takes no share, so the job's failed tests get it all.

**Servers, time and memory**
- **`--branch`** reaches only the latest 1,000 runs. The output's second line says if that cut it short.
- **Some rate limits aren't waited out.** A secondary limit that's a 403 with no `retry-after` loses the
  runs that meet it, and the message blames the token. The three waits can also run out too soon, if the
  API's clock is behind or it says `retry-after: 0`. Storage's 429 gets only 14 s. The exit code is then
  3, or 1 if the runs weren't listed. Try again later, or with fewer `--runs`.
- **"The server's list of workflow_runs repeats"** ends the program if 100 new runs arrive while it's
  listing them, as they can during a rate limit's wait. Try again.
- **A transfer with no length that's cut off twice** is listed as damaged. The exit code is 0, though
  another try may read it.
- **Each failed download takes 14 s,** and a run's reports wait in turn. With storage unreachable, 100
  runs took three minutes, and the output wrongly asks about `--artifact`. Try `--runs 1` first.
- **Many runs of one commit are slow** if tests keep failing in them. 1,000 took two minutes, and 500
  took 24 s. Lower `--runs`.
- **Memory.** `--max-report-mb` holds each run's test names, so a very large matrix may need it raised.
  It doesn't hold the whole history, or the number of results. Eight runs are read at once, and every
  different name is kept to the end. One run with 200 MB of names took 0.6 GB, and eight took 4.4 GB.
  Parsing takes more: a 248 KB archive of deeply nested tags, which any pull request can upload,
  took 4.2 GB. Lowering `--max-report-mb` lowers that in proportion.

## What's proved and what's tested
SPEC.md has three rules, and each is proved of the results that were read.
1. **A test is called flaky only if it both passed and failed on the same revision and platform.**
   Deciding what's one revision or one platform is only tested.
2. **A missing result never counts as a pass.** A test has just the passes that were read from a job's
   own reports. Reading them is only tested.
3. **A report that's carried over into a later attempt is counted once,** in the earliest attempt that
   has it. A report is known by its bytes, so cases that are merged into a new file can count again.

No proof rules out a crash, and they all rely on this work, which is only tested.
- The program reads runs, jobs and artifacts from GitHub, including how each job ended and which never
  started.
- It unpacks archives, and reads a report's test cases, their results and its timestamp. It notices if a
  report is cut off, or has a failure that names no test.
- It decides what's one revision or one platform, and which jobs are shards.
- It guesses which job made a report, and fits a name to a `--source` rule or a `--test` pattern.
- It passes each run's results along, from the download to the judging.

The rest of this section is the full list. Each rule in it is proved, except where it says otherwise.

**Which results count**
- A test's results in a job are just the passes and failures that were read from that job's counted
  reports, so a test that's skipped or absent has no pass.
- A report file with a timestamp counts in only one run: the first to upload those bytes, or the older
  on a tie. No other file is dropped as another run's. Giving each file its upload time is only tested.
- Within a run, files with the same bytes count only in the earliest attempt that has them, at least
  once, and never twice for a job. That's so even for different platforms' files with no timestamp.
  Which jobs of that attempt keep them is only tested.
- A job that GitHub lists again in a later attempt, with its old start time, is kept in only one. That
  the list goes through this check is only tested.
- An artifact that a rule covers goes only to a job that a rule pairs it with, and that had started by
  its upload. If two such jobs have different names, or are in one attempt, it goes to none. That it
  does go to its only job, and telling apart jobs of one name on two runners, are only tested.
- An artifact that names its attempt never goes to a job of another, and one with no upload time goes
  to no job. Reading the attempt from a name is only tested.
- Once a lost machine's rerun has begun on the same runner, it gets no artifact that lacks an attempt in
  its name, unless that name was uploaded between the two jobs' starts. Keeping such an artifact from
  the job's other attempts is only tested.
- A job's results count unless it was canceled or unfinished, lost its machine, failed its setup, failed
  at least 10 and more than half of the tests that it ran, or has a name and runner that two jobs
  shared in any one attempt of its run. Nor do they count if a job of the run with another name was set
  aside for failing most of its tests, and this one started at or after its end, and failed all of those
  tests too. Which reason is given is only tested, except for failing most of its tests.

**What's said of a test**

Only the results that count are judged here.
- A test is ranked as flaky only if it has a pass and a failure on the same revision and platform.
  Every test that has a flake, as defined above, is ranked once, with all of its flakes.
- The ranking is in order of rerun time. A run's jobs are charged no more than its reruns took, and
  only if they failed, and then at least for their own rerun. A canceled job with no steps counts as
  taking no time. A job's failed tests get equal shares that add up to no more than its charge. Sharing
  out the rest of an attempt's time, and breaking ties, are only tested.
- On each branch and platform, a test is listed with just its failures since the last revision on which
  it passed. It's broken if they're in two or more jobs, and has failed once if they're in one. Any
  other failure on its newest revision there is a flake, or is listed as unclear. So is a failure on any
  revision if the test also passed in that job. That other old failures are never called unclear, and
  that each branch and platform has just one unclear entry, are only tested.
- A test is listed as never having run just if it's in a counted report, and is skipped in each.
- A test is listed as stopped just when it ran on a branch and platform, but has no pass or failure
  there on the revision of the newest whole run, or in a later run.
- A run is whole for a platform just if it has jobs there, and each, started or not, has a complete
  attempt. That's one whose results count, that didn't time out, and that has a counted report and no
  missing one. It isn't whole if two of those jobs share an attempt, a name and a runner, or if any of
  the run's reports matches no job.

**What couldn't be read**
- Each artifact that was chosen as a report is listed as missing, by itself or with its run, unless
  it was downloaded, all of its XML files were unpacked, and none was found to be cut off. Choosing
  the artifacts, noticing damage and giving the right reason are only tested.
- If a file that was read has a failure that names no test, its job has a missing result that says so.
  That attempt is then not complete, so it can't make a run whole. Which failure is named is only
  tested.
- The test names that are kept from a run's reports fit within `--max-report-mb` together. Which
  artifacts get the room is only tested.
- A job with no report is listed as missing if its results would count, and either another such job on
  its platform has a report, or it fits a rule's right side.
- A job whose results count is listed as missing if it reused a report that belongs only to jobs set
  aside. Listing a job that reused another run's report is only tested.
- A job that's set aside is listed if it has a counted report, or if its machine failed.
- If anything is listed as missing, the summary has that heading and the full count, whatever `--top`
  is. If it's listed as a failed download, the summary says that it's incomplete, and the exit code
  isn't 0.

**What's printed**
- The summary is made from just the tests, verdicts, times, places and links found above, with the
  tests in the same order. Once the command line is read, the program exits with 0 or 3 only if it has
  printed that summary.
- With `--test`, it's made from just the tests that any pattern fits, and all of the jobs set aside and
  the missing results. A pattern is taken as unused just if it fits no counted test case, even a
  skipped one, and the summary then has a line for it.
- **That each test is then printed, in the right section and with the right figures, is only tested.**
  So are the line that no test passed and failed, the order of a test's examples, the escaping of names,
  and joining the summary's lines into the output.

Also only tested are the HTTP calls, reading rules, `--show-sources`, and the lines on unused rules and
on a branch's list being cut short. That storage never gets the token is tested, and the runtime also
checks where it may go.

Rules and patterns are tested against models that try every choice of texts. Declared shards are
compared with `test (1/2)` and `test (2/2)` on generated histories. Guesses are tested on generated runs
whose true sources are known, with late uploads, several runners and job names that share words. A
report whose name lacks its attempt or its job's values can still go to the wrong job, as Limits says.

The tests use fake servers that follow GitHub's API. **It has never been run against GitHub itself.**
On one such server, 1,000 runs with 33 million results took about half a minute of processor time and
1.4 GB, with or without a rule or `--test`.
