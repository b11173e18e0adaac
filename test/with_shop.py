"""Runs a command against a small, made-up history of acme/shop, which is README.md's example:

    python3 test/with_shop.py out/flaky acme/shop
"""
import os
import subprocess
import sys

import fake_github

COMMITS = {2: "b81d04e", 1: "3f2a9c1"}
TESTS = ["pays", "adds_tax"]

# For each job's id, whose first digit is its run: its system, its attempt and the tests that failed.
JOBS = {
    10: ("linux", 1, ["pays"]),
    11: ("windows", 1, []),
    12: ("linux", 2, []),
    20: ("linux", 1, TESTS),
    21: ("windows", 1, ["adds_tax"]),
    22: ("linux", 2, []),
    23: ("windows", 2, ["adds_tax"]),
}
LOST_MACHINE = 20
EXPIRED_REPORT = 22


def url_of(run):
    return f"https://github.com/acme/shop/actions/runs/{run}"


def jobs(run):
    for number, (system, attempt, failed) in JOBS.items():
        if number // 10 == run:
            job = fake_github.job_item(number, system, attempt, bool(failed), f"{url_of(run)}/job/{number}")
            yield job | dict(steps=[]) if number == LOST_MACHINE else job


def artifacts(run):
    for number, (system, attempt, _) in JOBS.items():
        if number // 10 == run:
            yield fake_github.artifact_item(number, system, attempt) | dict(expired=number == EXPIRED_REPORT)


def download(number):
    failed = JOBS[number][2]
    return fake_github.archive_of(number, [
        f'<testcase classname="Cart" name="{test}">{"<failure/>" if test in failed else ""}</testcase>'
        for test in TESTS])


runs = [fake_github.run_item(run, commit, url_of(run)) for run, commit in COMMITS.items()]
settings = fake_github.serve(runs, jobs, artifacts, download)
sys.exit(subprocess.run(sys.argv[1:], env=os.environ | settings, timeout=60).returncode)
