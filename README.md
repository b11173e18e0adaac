# Flaky Test Finder

Reads a repository's GitHub Actions history and its JUnit XML reports, and separates the tests that
fail at random from those that are really broken or never ran. Flaky tests are ranked by the rerun
time that they caused, with example runs for each.

    stet release -o out/flaky
    export GITHUB_TOKEN=...    # a token that may read the repository's actions
    out/flaky acme/shop
    out/flaky acme/shop --workflow ci.yml --branch main --runs 500 --top 50

It reads the latest 100 finished runs unless told otherwise, and prints something like this:

    Read 2 runs, with test reports from 5 jobs.

    Flaky, by the rerun time that they caused (1)
      Cart::pays: 10m 00s of reruns, 1 flake in 5 results
        main at 3f2a9c1, ci.yml: test (linux) on ubuntu-latest
          failed https://github.com/acme/shop/actions/runs/1/job/10
          passed https://github.com/acme/shop/actions/runs/1/job/13

Further sections list broken tests, tests that failed once, tests that never ran or have stopped
running, jobs that were set aside, and reports that are missing. `--help` has all the options, and
NOTES.md has the rules for each section. For GitHub Enterprise, set `GITHUB_API_URL`, and if its
storage has a private address, allow that range with `STET_TREAT_AS_PUBLIC=10.1.0.0/16`.

| Exit code | Meaning |
|-|-|
| 0 | The findings were printed, whether or not any test is flaky |
| 1 | The runs couldn't be listed, or the output couldn't be written |
| 2 | The command line or a setting is wrong |
| 3 | The findings were printed, but a download failed, so another try may find more |

## What the workflow has to do
Each test job uploads its reports, even when it fails. GitHub doesn't say which job an artifact came
from, so put the job's matrix values in its name, as in `junit-ubuntu-latest-3.12`. Adding
`-attempt-${{ github.run_attempt }}` keeps a rerun from overwriting it. Artifacts are read if their
names match `*junit*`, `*test?result*` or `*test?report*`, or else the patterns given by `--artifact`.
If a rerun removes an earlier attempt's artifacts, those results are listed as missing.

A test is listed as stopped only by a *whole* run, in which every shard of the platform delivered its
reports. **A test runner that quits at its first failure leaves a report that looks whole,** so the
tests that it didn't reach are listed as stopped. Turn off options such as `pytest -x` to avoid that.

## What's proved and what's tested
Proved, for the jobs and test cases that were read:
- A test is ranked as flaky only if it has a pass and a failure on the same revision and platform,
  and the ranking is in order of rerun time. That every such test is found is only tested.
- A job's tally for a test has just the passes and failures in the cases that it's given, so a test
  that's skipped or absent has no pass. Reading those cases from a cut-off report is only tested.
- A job that's listed again in a later attempt is kept in only one. Of a run's report files with the
  same SHA-256, at least one is kept, never in two attempts, and never twice for a job.
- No job that's marked as having lost its machine, or failed its setup, is among those that results
  are taken from. Recognizing such jobs, and those where most tests failed, is only tested.
- A run's jobs are charged no more time than its reruns took, and only if they failed. Dividing a
  job's charge among its tests is only tested.
- A test is listed as stopped just when it ran on a branch and platform, but has no pass or failure
  there on the revision of the newest run that was taken as whole, or in a later run.
- A run is taken as whole only if each of its jobs on the platform, started or not, has an attempt
  that succeeded or merely failed, with a report and none that's missing or unmatched. That the
  report wasn't carried over, that the attempt wasn't set aside for its mass failures or its name,
  and that every whole run is found are only tested.

The rest is only tested: ZIP, DEFLATE and XML, matching artifacts to jobs, what counts as a revision
or a platform, which listed jobs never started, the lists of tests that are broken or never ran, the
output, and the HTTP calls, including that storage never gets the token. The runtime also checks
where the token may go.

The tests use fake servers that follow GitHub's API. **It has never been run against GitHub itself.**
On one such server, 1,000 runs with 33 million results took 26 s of processor time and 1.2 GB.
