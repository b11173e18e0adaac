# Flaky Test Finder

Reads a repository's GitHub Actions history and its JUnit XML reports, and separates the tests that
fail at random from those that are really broken or never ran. Flaky tests are ranked by the rerun
time that they caused, with example runs for each.

    stet release -o out/flaky
    export GITHUB_TOKEN=...    # a token that may read the repository's actions
    out/flaky acme/shop
    out/flaky acme/shop --workflow ci.yml --branch main --runs 500 --top 50

It reads the latest 100 finished runs unless told otherwise, and prints something like this:

    Read 2 runs, with test reports from 5 jobs.

    Flaky, by the rerun time that they caused (1)
      Cart::pays: 10m 00s of reruns, 1 flake in 5 results
        main at 3f2a9c1, ci.yml: test (linux) on ubuntu-latest
          failed https://github.com/acme/shop/actions/runs/1/job/10
          passed https://github.com/acme/shop/actions/runs/1/job/13

Further sections list broken tests, tests that failed once, tests that never ran or have stopped
running, jobs that were set aside, and reports that are missing. `--help` has all the options, and
NOTES.md has the rules for each section. For GitHub Enterprise, set `GITHUB_API_URL`, and if its
storage has a private address, allow that range with `STET_TREAT_AS_PUBLIC=10.1.0.0/16`.

| Exit code | Meaning |
|-|-|
| 0 | The findings were printed, whether or not any test is flaky |
| 1 | The runs couldn't be listed, or the output couldn't be written |
| 2 | The command line or a setting is wrong |
| 3 | The findings were printed, but a download failed, so another try may find more |

## What the workflow has to do
Each test job uploads its reports, even when it fails. GitHub doesn't say which job an artifact came
from, so put the job's matrix values in its name, as in `junit-ubuntu-latest-3.12`, and no words that
belong only to other jobs. Adding `-attempt-${{ github.run_attempt }}` keeps a rerun from overwriting
it, and a late report from counting for the wrong attempt. Artifacts are read if their names match
`*junit*`, `*test?result*` or `*test?report*`, or else the patterns given by `--artifact`.
If a rerun removes an earlier attempt's artifacts, those results are listed as missing.

A test is listed as stopped only by a *whole* run, in which every shard of the platform delivered its
reports. **A test runner that quits at its first failure leaves a report that looks whole,** so the
tests that it didn't reach are listed as stopped. Turn off options such as `pytest -x` to avoid that.

## What's proved and what's tested
The proofs start from the jobs and test cases that were read, and from the job that each artifact was
matched to. They're about calls that return, and don't rule out a crash.

**Which results count**
- A test's results in a job are just the passes and failures in that job's counted reports, so a
  test that's skipped or absent has no pass. Reading cases from a cut-off report is only tested.
- A job that's listed again in a later attempt is kept in only one. Of a run's report files with the
  same SHA-256, at least one is kept, only in the earliest attempt that has it, and never twice for a
  job. Which jobs of that attempt keep it is only tested, and so is passing GitHub's list of jobs
  through that check.
- An artifact that names its attempt is never matched to a job of another. Reading the attempt from
  its name is only tested.
- A job's results count unless it's marked as canceled, unfinished, or having lost its machine or
  failed its setup, or it shares its name and runner, or at least 10 and more than half of the tests
  that it ran failed. Reading those marks from GitHub's answer is only tested.

**What's said of a test**
- A test is ranked as flaky only if it has a pass and a failure on the same revision and platform.
  Every test that has a flake, as NOTES.md defines one, is ranked once, with all of its flakes.
- The ranking is in order of rerun time. A run's jobs are charged no more than its reruns took, and
  only if they failed, and then at least for their own rerun. A job's failed tests get equal shares
  that add up to no more than its charge. Sharing out the rest of an attempt's time, and breaking
  ties, are only tested.
- A test is listed as broken, or as having failed once, with just its failures on a branch and
  platform since the last revision on which it passed, and as broken just if they're in two or more
  jobs. Any other failure on its newest revision there is a flake, or is listed as unclear. That only
  the newest revision's failures are called unclear is only tested.
- A test is listed as never having run just if it's in a counted report, and is skipped in each.
- A test is listed as stopped just when it ran on a branch and platform, but has no pass or failure
  there on the revision of the newest whole run, or in a later run.
- A run is taken as whole for a platform just if it has jobs there, no two of one attempt share a
  name and a runner, and each, started or not, has an attempt whose results count, that didn't time
  out, with a counted report and none that's missing or unmatched.

**What couldn't be read**
- Each artifact that was chosen as a report is listed as missing, by itself or with its run, unless
  it was downloaded, all of its XML files were unpacked, and none was found to be cut off. Choosing
  the artifacts, noticing damage and giving the right reason are only tested, and so is handing each
  run back from the task that read it.
- A job whose results would count, but that has no report, is listed as missing if another such job
  on its platform has one. So is one that reused a report that's counted only for jobs set aside. A
  job that's set aside is listed if it has a counted report, or was set aside for its machine.
- If anything is listed as missing, the summary has that heading and the full count, whatever `--top`
  is. If it's listed as a failed download, the summary says that it's incomplete, and the exit code
  isn't 0. Joining the summary's lines into the text that's printed is only tested.

**What's printed**
- The findings that are laid out have just the tests, verdicts, times, places and links of the lists
  above, with the tests in the same order. Once the command line is read, the program exits with 0 or
  3 only if it has printed their summary. The rest of the layout, the order of a test's examples and
  the escaping of names are only tested.

The rest is only tested: ZIP, DEFLATE and XML, what counts as a revision or a platform, which listed
jobs never started, and the HTTP calls, including that storage never gets the token. The runtime also
checks where the token may go. **Which job an artifact goes to is only tested,** on generated runs
whose true sources are known, with late uploads, several runners and job names that share words. A
report whose name lacks its attempt or its job's values can still go to the wrong one, as NOTES.md's
open questions explain.

The tests use fake servers that follow GitHub's API. **It has never been run against GitHub itself.**
On one such server, 1,000 runs with 33 million results took about half a minute of processor time and
1.3 GB.
