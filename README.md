# Flaky Test Finder

Reads a repository's GitHub Actions history and its JUnit XML reports, and separates the tests that
fail at random from those that are really broken or never ran. Flaky tests are ranked by the rerun
time that they caused, with example runs for each.

    stet release -o out/flaky
    export GITHUB_TOKEN=...    # a token that may read the repository's actions
    out/flaky acme/shop
    out/flaky acme/shop --workflow ci.yml --branch main --runs 500 --top 50

It reads the latest 100 finished runs unless told otherwise, and prints something like this:

    Read 2 runs, with test reports from 5 jobs.

    Flaky, by the rerun time that they caused (1)
      Cart::pays: 10m 00s of reruns, 1 flake in 5 results
        main at 3f2a9c1, ci.yml: test (linux) on ubuntu-latest
          failed https://github.com/acme/shop/actions/runs/1/job/10
          passed https://github.com/acme/shop/actions/runs/1/job/13

Further sections list broken tests, tests that failed once, tests that never ran or have stopped
running, jobs that were set aside, and reports that are missing. `--help` has all the options, and
NOTES.md has the rules for each section. For GitHub Enterprise, set `GITHUB_API_URL`, and if its
storage has a private address, allow that range with `STET_TREAT_AS_PUBLIC=10.1.0.0/16`.

| Exit code | Meaning |
|-|-|
| 0 | The findings were printed, whether or not any test is flaky |
| 1 | The runs couldn't be listed, or the output couldn't be written |
| 2 | The command line or a setting is wrong |
| 3 | The findings were printed, but a download failed, so another try may find more |

## Asking about just your own tests
`--test PATTERN` lists only the tests whose whole name fits, in the same case. Give it as often as you
need. `*` stands for any text, or none, and every other character stands for itself.

    # One team's tests
    out/flaky acme/shop --test 'Cart::*' --test 'Checkout::*'

    # One test, in whichever class has it
    out/flaky acme/shop --test '*::adds[1]'

Each section's count, and `--top`, then go by the chosen tests. Their rerun times don't change, and jobs
set aside and missing reports are still listed. If a pattern fits no test in any report that counts, a
line at the top of the output says so.

## What the workflow has to do
Each test job uploads its reports, even when it fails. GitHub doesn't say which job an artifact came
from, so it's guessed unless you give a rule, as the next section shows. For the guess, put the job's
matrix values in the artifact's name, as in `junit-ubuntu-latest-3.12`, and no words that belong only
to other jobs. Adding `-attempt-${{ github.run_attempt }}` keeps a rerun from overwriting it, and a
late report from counting for the wrong attempt. Artifacts are read if their names match `*junit*`,
`*test?result*` or `*test?report*`, or else the patterns given by `--artifact`. If a rerun removes an
earlier attempt's artifacts, those results are listed as missing.

A report whose name fits two platforms of a matrix equally well is listed as missing. So is one that
could be a lost machine's late report, even if it's really a good rerun's. **Naming the attempt avoids
that.** Have the test runner write a `timestamp` on its suites, so that a report that's left in a
workspace or a cache is counted only in the run that uploaded it first.

A test is listed as stopped only by a *whole* run, in which every shard of the platform delivered its
reports. **A test runner that quits at its first failure leaves a report that looks whole,** so the
tests that it didn't reach are listed as stopped. Turn off options such as `pytest -x` to avoid that.

## Saying which job makes which report
`--show-sources` adds a last section that says where each report went, and whether by rule or by guess.
If a guess is wrong, or reports are refused, give rules of the form `--source 'ARTIFACT: JOB'`, as many
as you need and in any order. Jobs are named as on a run's page.

    # A single job
    out/flaky acme/shop --source 'test-results: Unit tests'

    # A matrix
    out/flaky acme/shop --source 'junit-{os}-{py}: test ({os}, {py})'

    # Numbered shards, which are then one platform, printed as "rspec (*)"
    out/flaky acme/shop --source 'junit-{shard}: rspec ({shard})'

A rule is split at its first colon, and each side has to fit a whole name, in the same case.

| In a rule | Stands for |
|-|-|
| `*` | any text, or none |
| `{os}`, or any other letters in braces | text that isn't empty, and is the same throughout the rule |
| `{shard}` | a whole run of digits. Jobs that differ only in it are shards of one platform |
| `{attempt}`, only on the left | a whole run of digits that's the job's attempt |
| `{runner}`, only on the left | the job's runner, as the output prints it |

An artifact that fits a left side is read whatever `--artifact` says, and is never guessed at. Unless
the rules pair it with just one job that had started by its upload, it's listed as missing. So is a job
that fits a right side and ran, but has no report and wasn't set aside. If no artifact fits a rule, a
line at the top of the output says so.

## Limits
- **Stale reports.** Files with no timestamp aren't compared between runs, so a stale one can still make
  a failing test flaky. So can one whose bytes have changed, or whose first upload wasn't read, because
  its run is outside `--runs`, `--branch` or `--workflow`, or its artifact is gone or listed as missing.
- **With no rule, the best-fitting name wins.** The `junit-linux` of a job called `test` goes to
  `build (linux)`. A matrix is only known by the values in parentheses, so a late `junit` from
  `Test on linux` can go to `Test on windows` for still running, as one shard's can go to another.
- **Rules are trusted, and apply to every workflow and run that's read.** A `{shard}` on a number that
  is really a version makes two platforms one, and can make a test look flaky. If workflows use one
  name differently, read each by itself with `--workflow`. A rule can't tell jobs apart if they all
  upload the same name, or if they share a name and a runner.
- **Words with nothing between them,** as in `{a}{b}{c}{d}`, are slow on long names if the rule uses
  each twice, since every way to divide the name may be tried.
- **Late reports that don't name their attempt.** Once any artifact of a name has come between a lost
  job's start and its rerun's, that name is trusted again. If it was another job's or an earlier
  attempt's, the lost machine's own can still count for the rerun. A late report from a job that was
  canceled, or in which most tests failed, can also count for the next attempt. A rule only prevents
  that if it has `{attempt}`, or if it has `{runner}` and the rerun is on another runner.
- **Shards** are named as in `test (1/2)` or `test (shard 1)`, or by a rule's `{shard}`. Without a rule,
  `test (1, 2)` isn't one, so a test that moves from it to `test (2, 2)` is listed as stopped. Nor is it
  with `test (*{shard}*)`, where either number could be the shard.
- **A platform that never has a report** gets no warning unless its job fits a rule's right side, since
  it looks like a job that runs no tests.
- **`--branch`** reaches only the latest 1,000 runs. The output's second line says if that cut it short.
- **Memory.** `--max-report-mb` holds each run's test names, so a very large matrix may need it raised.
  It doesn't hold the whole history, or the number of results. Eight runs are read at once, and every
  different name is kept to the end. One run with 200 MB of names took 0.6 GB, and eight took 4.4 GB.

## What's proved and what's tested
The proofs start from the jobs and test cases that were read, and most from the job that each artifact
was matched to. They're about calls that return, and don't rule out a crash.

**Which results count**
- A test's results in a job are just the passes and failures in that job's counted reports, so a
  test that's skipped or absent has no pass. Reading cases from a cut-off report is only tested.
- No two runs are counted with the same report file, by its SHA-256, if it has a timestamp. A run loses
  such a file just if another uploaded it first, or is older on a tie. Finding the timestamp, and
  giving each file its artifact's time, are only tested.
- A job that's listed again in a later attempt is kept in only one. Of the files with the same SHA-256
  that a run is left with, at least one is kept, only in the earliest attempt that has it, and never
  twice for a job. Which jobs of that attempt keep it is only tested, and so is passing GitHub's list
  of jobs through that check.
- An artifact that a rule covers is matched only to a job that a rule pairs it with, and that had started
  by its upload. It's matched to none if another such job has a different name or the same attempt.
  Whether a name fits a rule is only tested, against a model that tries every choice of texts. So is
  telling namesakes on two runners apart, and that a report with just one job does go to it.
- An artifact that names its attempt is never matched to a job of another. One that doesn't is never
  matched to a lost machine's rerun on the same runner that had begun by its upload, unless that name
  was uploaded between the two jobs' starts. One with no time is matched to no job. Reading the attempt
  from a name, by its words or a rule's `{attempt}`, is only tested, and so is refusing such an
  artifact for the job's other attempts.
- A job's results count unless it's marked as canceled, unfinished, or having lost its machine or
  failed its setup, or it shares its name and runner, or at least 10 and more than half of the tests
  that it ran failed. Reading those marks from GitHub's answer is only tested.

**What's said of a test**
- A test is ranked as flaky only if it has a pass and a failure on the same revision and platform.
  Every test that has a flake, as NOTES.md defines one, is ranked once, with all of its flakes.
- The ranking is in order of rerun time. A run's jobs are charged no more than its reruns took, and
  only if they failed, and then at least for their own rerun. A canceled job with no steps counts as
  taking no time. A job's failed tests get equal shares that add up to no more than its charge. Sharing
  out the rest of an attempt's time, and breaking ties, are only tested.
- A test is listed as broken, or as having failed once, with just its failures on a branch and
  platform since the last revision on which it passed, and as broken just if they're in two or more
  jobs. Any other failure on its newest revision there is a flake, or is listed as unclear. That only
  the newest revision's failures are called unclear is only tested.
- A test is listed as never having run just if it's in a counted report, and is skipped in each.
- A test is listed as stopped just when it ran on a branch and platform, but has no pass or failure
  there on the revision of the newest whole run, or in a later run.
- A run is taken as whole for a platform just if it has jobs there, no two of one attempt share a
  name and a runner, and each, started or not, has an attempt whose results count, that didn't time
  out, with a counted report and none that's missing or unmatched.

**What couldn't be read**
- Each artifact that was chosen as a report is listed as missing, by itself or with its run, unless
  it was downloaded, all of its XML files were unpacked, and none was found to be cut off. Choosing
  the artifacts, noticing damage and giving the right reason are only tested, and so is handing each
  run back from the task that read it.
- The test names that are kept from a run's reports fit within `--max-report-mb` together. Which
  artifacts get the room is only tested.
- A job whose results would count, but that has no report, is listed as missing if another such job on
  its platform has one, or if it's marked as fitting a rule's right side. Marking it is only tested. A
  job is also listed if it reused a report that's counted only for jobs set aside. A job that's set
  aside is listed if it has a counted report, or was set aside for its machine. Listing each job that
  lost a file to another run, once, is only tested from end to end.
- If anything is listed as missing, the summary has that heading and the full count, whatever `--top`
  is. If it's listed as a failed download, the summary says that it's incomplete, and the exit code
  isn't 0. Joining the summary's lines into the text that's printed is only tested.

**What's printed**
- The findings that are laid out have just the tests, verdicts, times, places and links of the lists
  above, with the tests in the same order. Once the command line is read, the program exits with 0 or
  3 only if it has printed their summary. The rest of the layout, the order of a test's examples and
  the escaping of names are only tested.
- With `--test`, those findings keep just the tests that any of its patterns fits, however many do, and
  all of the jobs set aside and the missing results. A pattern is taken as unused just if it fits no
  test case that's counted, even a skipped one, and the summary then has a line for it. Whether a name
  fits a pattern is only tested, against a model that tries every text for each `*`. So are the order
  of those lines, and the wording when no chosen test is flaky.

The rest is only tested: ZIP, DEFLATE and XML, what counts as a revision or a platform, which listed
jobs never started, the line on a branch's list being cut short, and the HTTP calls, including that
storage never gets the token. The runtime also checks where the token may go. Reading rules, the lines
on unused ones, `--show-sources` and finding declared shards are only tested too. Such shards' findings
are compared with those for `test (1/2)` and `test (2/2)` on generated histories. **Which job a guess
picks is only tested,** on generated runs whose true sources are known, with late uploads, several
runners and job names that share words. A report whose name lacks its attempt or its job's values can
still go to the wrong one, as Limits says.

The tests use fake servers that follow GitHub's API. **It has never been run against GitHub itself.**
On one such server, 1,000 runs with 33 million results took about half a minute of processor time and
1.4 GB, with or without a rule or `--test`.
