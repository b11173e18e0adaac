#!/usr/bin/env python3
"""Runs the built program, $PROGRAM, on a large history that's served over real sockets, in archives
that Python compressed, and then again with a --source rule and with --test patterns. RUNS and TESTS
set the size."""
import io
import json
import os
import subprocess
import threading
import zipfile
from http.server import BaseHTTPRequestHandler, ThreadingHTTPServer
from urllib.parse import parse_qs, urlsplit

RUNS = int(os.environ.get("RUNS", 200))
TESTS = int(os.environ.get("TESTS", 3000))
BROKEN_ON_WINDOWS = range(100, 100 + TESTS // 30)
TOKEN = "placeholder-token"
PASSES = [f'<testcase classname="shop.Suite{n // 50}" name="test_{n}" time="0.{n}"/>' for n in range(TESTS)]


def jobs_of(run):
    """Returns (system, attempt, failing tests). Test 1 flakes in every fifth run, and 2 in every tenth."""
    jobs = [("windows", 1, BROKEN_ON_WINDOWS)]
    for system, test, period in [("linux", 1, 5), ("macos", 2, 10)]:
        jobs += [(system, 1, [test]), (system, 2, [])] if run % period == 0 else [(system, 1, [])]
    return jobs


def time_at(attempt, minute):
    return f"2020-01-01T{attempt:02}:{minute:02}:00Z"


def run_item(run):
    repository = {"full_name": "acme/shop"}
    return dict(id=run, path=".github/workflows/ci.yml", event="push", status="completed",
                head_branch="main", head_sha=f"{run:07}" + "f" * 33, html_url=f"run/{run}",
                repository=repository, head_repository=repository)


def job_item(number, system, attempt, failing):
    conclusion = "failure" if failing else "success"
    return dict(id=number, name=f"test ({system})", run_attempt=attempt, conclusion=conclusion,
                started_at=time_at(attempt, 0), completed_at=time_at(attempt, 6), labels=[system],
                steps=[dict(name="Test", conclusion=conclusion)], html_url=f"job/{number}")


def artifact_item(number, system, attempt, _failing):
    return dict(id=number, name=f"junit-{system}", created_at=time_at(attempt, 5), expired=False)


def archive_of(number):
    cases = PASSES.copy()
    for test in jobs_of(number // 10)[number % 10][2]:
        cases[test] = cases[test].replace("/>", "><failure>trace</failure></testcase>")
    output = io.BytesIO()
    with zipfile.ZipFile(output, "w", zipfile.ZIP_DEFLATED, compresslevel=1 + number % 6) as archive:
        archive.writestr("junit.xml", f'<testsuite timestamp="{number}">{"".join(cases)}</testsuite>')
    return output.getvalue()


class Handler(BaseHTTPRequestHandler):
    def reply(self, status, body=b"", **headers):
        self.send_response(status)
        for name, value in headers.items():
            self.send_header(name, value)
        self.end_headers()
        self.wfile.write(body)

    def log_message(self, *_):
        pass


class Api(Handler):
    def do_GET(self):
        url = urlsplit(self.path)
        route = url.path.split("/")[5:]
        if self.headers["authorization"] != f"Bearer {TOKEN}":
            return self.reply(401)
        if route[0] == "artifacts":
            return self.reply(302, location=f"http://127.0.0.1:{storage.server_port}/{route[1]}")

        if route == ["runs"]:
            key, items = "workflow_runs", [run_item(run) for run in range(RUNS, 0, -1)]
        else:
            key, run = route[2], int(route[1])
            item = job_item if key == "jobs" else artifact_item
            items = [item(run * 10 + index, *job) for index, job in enumerate(jobs_of(run))]
        rest = items[(int(parse_qs(url.query)["page"][0]) - 1) * 100:]
        link = '<page>; rel="next"' if len(rest) > 100 else '<page>; rel="first"'
        self.reply(200, json.dumps({key: rest[:100]}).encode(), link=link)


class Storage(Handler):
    """Gives no length, and cuts off the first download of some archives, so that they look whole."""
    served = set()

    def do_GET(self):
        if "authorization" in self.headers:
            return self.reply(400)
        number = int(self.path[1:])
        archive = archive_of(number)
        is_cut = number % 7 == 0 and number not in self.served
        self.served.add(number)
        self.reply(200, archive[:len(archive) // 2] if is_cut else archive)


def serve(handler):
    ThreadingHTTPServer.request_queue_size = 64
    server = ThreadingHTTPServer(("127.0.0.1", 0), handler)
    threading.Thread(target=server.serve_forever, daemon=True).start()
    return server


def reruns_line(test, count):
    results = 3 * RUNS + RUNS // 5 + RUNS // 10
    hours, minutes = divmod(6 * count, 60)
    return f"  shop.Suite0::test_{test}: {hours}h {minutes:02}m of reruns, {count} flakes in {results} results"


def output_with(*options):
    result = subprocess.run(
        [os.environ["PROGRAM"], "acme/shop", "--runs", str(RUNS), "--top", "2", *options],
        env=dict(GITHUB_API_URL=f"http://127.0.0.1:{api.server_port}", GITHUB_TOKEN=TOKEN,
                 STET_TREAT_AS_PUBLIC="127.0.0.1/32"),
        capture_output=True, text=True, timeout=600)
    print(result.stdout, result.stderr)
    assert result.returncode == 0 and result.stderr == ""
    return result.stdout


api, storage = serve(Api), serve(Storage)
guessed = output_with()
lines = guessed.replace(",", "").splitlines()
assert [line for line in lines if "of reruns" in line] == [
    reruns_line(1, RUNS // 5).replace(",", ""), reruns_line(2, RUNS // 10).replace(",", "")]
assert [line for line in lines[1:] if line[:1].isalpha()] == [
    "Flaky by the rerun time that they caused (2)",
    f"Broken: failed at least twice and not passed since ({len(BROKEN_ON_WINDOWS)})"]

assert output_with("--source", "junit-{os}: test ({os})", "--show-sources") == guessed + f"""
Where the reports went (3)
  ci.yml: junit-linux -> test (linux) on linux: {RUNS + RUNS // 5} by rule
  ci.yml: junit-macos -> test (macos) on macos: {RUNS + RUNS // 10} by rule
  and 1 more
"""

chosen = output_with("--test", "*::test_2", "--test", "*.Suite2::test_10*", "--test", "test_1")
assert [line for line in chosen.replace(",", "").splitlines()[1:] if line and line[:4] != "    "] == [
    "No test fits --test 'test_1'.",
    "Flaky by the rerun time that they caused (1)",
    reruns_line(2, RUNS // 10).replace(",", ""),
    "Broken: failed at least twice and not passed since (10)",
    f"  shop.Suite2::test_100: failed in {RUNS} jobs",
    f"  shop.Suite2::test_101: failed in {RUNS} jobs",
    "  and 8 more"]
