"""Serves a made-up history of acme/shop over real sockets, as GitHub's API and its storage would."""
import io
import json
import threading
import zipfile
from http.server import BaseHTTPRequestHandler, ThreadingHTTPServer
from urllib.parse import parse_qs, urlsplit

TOKEN = "placeholder-token"


def time_at(attempt, minute):
    return f"2020-01-01T{attempt:02}:{minute:02}:00Z"


def run_item(number, commit, url):
    repository = {"full_name": "acme/shop"}
    return dict(id=number, path=".github/workflows/ci.yml", event="push", status="completed",
                head_branch="main", head_sha=commit, html_url=url,
                repository=repository, head_repository=repository)


def job_item(number, system, attempt, has_failed, url):
    """Every job takes six minutes."""
    conclusion = "failure" if has_failed else "success"
    return dict(id=number, name=f"test ({system})", run_attempt=attempt, conclusion=conclusion,
                started_at=time_at(attempt, 0), completed_at=time_at(attempt, 6), labels=[system],
                steps=[dict(name="Test", conclusion=conclusion)], html_url=url)


def artifact_item(number, system, attempt):
    return dict(id=number, name=f"junit-{system}", created_at=time_at(attempt, 5), expired=False)


def archive_of(number, cases):
    output = io.BytesIO()
    with zipfile.ZipFile(output, "w", zipfile.ZIP_DEFLATED, compresslevel=1 + number % 6) as archive:
        archive.writestr("junit.xml", f'<testsuite timestamp="{number}">{"".join(cases)}</testsuite>')
    return output.getvalue()


class Handler(BaseHTTPRequestHandler):
    def reply(self, status, body=b"", **headers):
        """Gives no length, so a body that's cut off looks whole."""
        self.send_response(status)
        for name, value in headers.items():
            self.send_header(name, value)
        self.end_headers()
        self.wfile.write(body)

    def log_message(self, *_):
        pass


def listen(handler):
    ThreadingHTTPServer.request_queue_size = 64
    server = ThreadingHTTPServer(("127.0.0.1", 0), handler)
    threading.Thread(target=server.serve_forever, daemon=True).start()
    return f"http://127.0.0.1:{server.server_port}"


def serve(runs, jobs, artifacts, download):
    """Serves until this process ends, and returns the environment variables for the program.
    `jobs` and `artifacts` return the items of a run's id, and `download` an artifact's bytes."""

    class Storage(Handler):
        def do_GET(self):
            if "authorization" in self.headers:
                return self.reply(400)
            self.reply(200, download(int(self.path[1:])))

    class Api(Handler):
        def do_GET(self):
            url = urlsplit(self.path)
            route = url.path.split("/")[5:]
            if self.headers["authorization"] != f"Bearer {TOKEN}":
                return self.reply(401)
            if route[0] == "artifacts":
                return self.reply(302, location=f"{storage}/{route[1]}")

            if route[0] == "runs" and len(route) == 3:
                key = route[2]
                items = list((jobs if key == "jobs" else artifacts)(int(route[1])))
            else:
                key, items = "workflow_runs", runs
            rest = items[(int(parse_qs(url.query)["page"][0]) - 1) * 100:]
            link = '<page>; rel="next"' if len(rest) > 100 else '<page>; rel="first"'
            self.reply(200, json.dumps({key: rest[:100]}).encode(), link=link)

    storage = listen(Storage)
    return dict(GITHUB_API_URL=listen(Api), GITHUB_TOKEN=TOKEN, STET_TREAT_AS_PUBLIC="127.0.0.1/32")
