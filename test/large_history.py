#!/usr/bin/env python3
"""Runs the built program, $PROGRAM, on a large history that's served over real sockets, in archives
that Python compressed, and then again with a --source rule and with --test patterns. RUNS and TESTS
set the size."""
import os
import subprocess

import fake_github

RUNS = int(os.environ.get("RUNS", 200))
TESTS = int(os.environ.get("TESTS", 3000))
BROKEN_ON_WINDOWS = range(100, 100 + TESTS // 30)
PASSES = [f'<testcase classname="shop.Suite{n // 50}" name="test_{n}" time="0.{n}"/>' for n in range(TESTS)]


def jobs_of(run):
    """Returns (system, attempt, failing tests). Test 1 flakes in every fifth run, and 2 in every tenth."""
    jobs = [("windows", 1, BROKEN_ON_WINDOWS)]
    for system, test, period in [("linux", 1, 5), ("macos", 2, 10)]:
        jobs += [(system, 1, [test]), (system, 2, [])] if run % period == 0 else [(system, 1, [])]
    return jobs


def job_items(run):
    return [fake_github.job_item(number, system, attempt, bool(failing), f"job/{number}")
            for number, (system, attempt, failing) in enumerate(jobs_of(run), 10 * run)]


def artifact_items(run):
    return [fake_github.artifact_item(number, system, attempt)
            for number, (system, attempt, _) in enumerate(jobs_of(run), 10 * run)]


def download(number):
    """Cuts off the first download of some archives."""
    cases = PASSES.copy()
    for test in jobs_of(number // 10)[number % 10][2]:
        cases[test] = cases[test].replace("/>", "><failure>trace</failure></testcase>")
    archive = fake_github.archive_of(number, cases)
    is_cut = number % 7 == 0 and number not in served
    served.add(number)
    return archive[:len(archive) // 2] if is_cut else archive


def reruns_line(test, count):
    results = 3 * RUNS + RUNS // 5 + RUNS // 10
    hours, minutes = divmod(6 * count, 60)
    return f"  shop.Suite0::test_{test}: {hours}h {minutes:02}m of reruns, {count} flakes in {results} results"


def output_with(*options):
    result = subprocess.run(
        [os.environ["PROGRAM"], "acme/shop", "--runs", str(RUNS), "--top", "2", *options],
        env=settings, capture_output=True, text=True, timeout=600)
    print(result.stdout, result.stderr)
    assert result.returncode == 0 and result.stderr == ""
    return result.stdout


served = set()
runs = [fake_github.run_item(run, f"{run:07}" + "f" * 33, f"run/{run}") for run in range(RUNS, 0, -1)]
settings = fake_github.serve(runs, job_items, artifact_items, download)
guessed = output_with()
lines = guessed.replace(",", "").splitlines()
assert [line for line in lines if "of reruns" in line] == [
    reruns_line(1, RUNS // 5).replace(",", ""), reruns_line(2, RUNS // 10).replace(",", "")]
assert [line for line in lines[1:] if line[:1].isalpha()] == [
    "Flaky by the rerun time that they caused (2)",
    f"Broken: failed at least twice and not passed since ({len(BROKEN_ON_WINDOWS)})"]

assert output_with("--source", "junit-{os}: test ({os})", "--show-sources") == guessed + f"""
Where the reports went (3)
  ci.yml: junit-linux -> test (linux) on linux: {RUNS + RUNS // 5} by rule
  ci.yml: junit-macos -> test (macos) on macos: {RUNS + RUNS // 10} by rule
  and 1 more
"""

chosen = output_with("--test", "*::test_2", "--test", "*.Suite2::test_10*", "--test", "test_1")
assert [line for line in chosen.replace(",", "").splitlines()[1:] if line and line[:4] != "    "] == [
    "No test fits --test 'test_1'.",
    "Flaky by the rerun time that they caused (1)",
    reruns_line(2, RUNS // 10).replace(",", ""),
    "Broken: failed at least twice and not passed since (10)",
    f"  shop.Suite2::test_100: failed in {RUNS} jobs",
    f"  shop.Suite2::test_101: failed in {RUNS} jobs",
    "  and 8 more"]
