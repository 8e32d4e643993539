"""Starts the built server and calls it, for the scripts in this folder."""
import datetime
import json
import os
import subprocess
import time
import urllib.error
import urllib.request

TOKEN = "a-long-token-for-the-test"
START = datetime.date(2999, 12, 31) - datetime.timedelta(days=2000)
RELAY_PORT = int(os.environ["PORT"]) + 1
SETTINGS = {
    "CONTRACTORS": f"ann:{TOKEN}",
    "MAIL_FROM": "gang@example.com",
    "SMTP": f"127.0.0.1:{RELAY_PORT}",
    "SSL_CERT_FILE": os.path.abspath("cert.pem"),
}
slowest = 0


class Server:
    """Runs the server during a `with` block. If the block passes, it has to stop cleanly."""

    def __enter__(self):
        self._start()
        return self

    def __exit__(self, failure, *_):
        try:
            if failure is None:
                print(f"the slowest request took {slowest:.2f} s")
                self.process.terminate()
                assert self.process.wait(30) == 0, "the server didn't stop cleanly"
        finally:
            self.process.kill()

    def kill_and_restart(self):
        self.process.kill()
        self.process.wait()
        self._start()

    def _start(self):
        program, env = os.environ["PROGRAM"], os.environ | SETTINGS
        with open("server.log", "a") as log:
            self.process = subprocess.Popen([program], env=env, stdout=subprocess.PIPE, stderr=log)
        assert self.process.stdout.readline(), "the server didn't start"


def call(method, path, body=None, status=200, key=None):
    global slowest
    headers = {"authorization": f"Bearer {TOKEN}", "content-type": "application/json"}
    if key:
        headers["idempotency-key"] = key
    data = None if body is None else json.dumps(body).encode()
    request = urllib.request.Request(os.environ["URL"] + path, data, headers, method=method)
    began = time.monotonic()
    try:
        reply = urllib.request.urlopen(request, timeout=60)
    except urllib.error.HTTPError as refusal:
        reply = refusal
    text = reply.read()
    slowest = max(slowest, time.monotonic() - began)
    assert reply.status == status, (method, path, reply.status, text[:200])
    return text


def plan_run(email_of):
    """200 farms with the longest names, and 1,000 days of shearing."""
    farms = [
        {"name": "🐑" * 100, "email": email_of(i), "flock": 1_000_000, "daily_tally": 200_000}
        for i in range(200)
    ]
    plan = {"name": "🐑" * 100, "start": str(START), "farms": farms}
    return "/runs/" + json.loads(call("POST", "/runs", plan, 201))["id"]


def report_rain(run, count, status=201):
    """Each report moves every farm by two days."""
    date = START + datetime.timedelta(days=2 * count)
    return call("POST", f"{run}/rain", {"date": str(date)}, status)


def enter_count(run, day, farms, status=201, key=None):
    count = {"date": str(START + datetime.timedelta(days=day)), "farms": farms}
    return call("POST", f"{run}/counts", count, status, key)


def withdraw_count(run, day, status=200):
    return call("DELETE", f"{run}/counts/{START + datetime.timedelta(days=day)}", status=status)
