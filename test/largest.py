#!/usr/bin/env python3
"""Runs the largest run that the limits allow through the built server, on real sockets and files.

PROGRAM is the server, and URL its address. Nothing listens at the relay's port, so every email
stays in the outbox.
"""
import datetime
import json
import os
import subprocess
import time
import urllib.error
import urllib.request

TOKEN = "a-long-token-for-the-test"
START = datetime.date(2999, 12, 31) - datetime.timedelta(days=2000)
SETTINGS = {
    "CONTRACTORS": f"ann:{TOKEN}",
    "MAIL_FROM": "gang@example.com",
    "SMTP": f"127.0.0.1:{int(os.environ['PORT']) + 1}",
}
slowest = 0


def start():
    with open("server.log", "a") as log:
        server = subprocess.Popen(
            [os.environ["PROGRAM"]], env=os.environ | SETTINGS, stdout=subprocess.PIPE, stderr=log
        )
    assert server.stdout.readline(), "the server didn't start"
    return server


def call(method, path, body=None, status=200):
    global slowest
    headers = {"authorization": f"Bearer {TOKEN}", "content-type": "application/json"}
    data = None if body is None else json.dumps(body).encode()
    request = urllib.request.Request(os.environ["URL"] + path, data, headers, method=method)
    began = time.monotonic()
    try:
        reply = urllib.request.urlopen(request, timeout=60)
    except urllib.error.HTTPError as refusal:
        reply = refusal
    text = reply.read()
    slowest = max(slowest, time.monotonic() - began)
    assert reply.status == status, (method, path, reply.status, text[:200])
    return text


def plan_run(email_of):
    """200 farms with the longest names, and 1,000 days of shearing."""
    farms = [
        {"name": "🐑" * 100, "email": email_of(i), "flock": 1_000_000, "daily_tally": 200_000}
        for i in range(200)
    ]
    plan = {"name": "🐑" * 100, "start": str(START), "farms": farms}
    return "/runs/" + json.loads(call("POST", "/runs", plan, 201))["id"]


def report_rain(run, count, status=201):
    """Each report moves every farm by two days."""
    date = START + datetime.timedelta(days=2 * count)
    return call("POST", f"{run}/rain", {"date": str(date)}, status)


server = start()
try:
    # The most rain reports, each of which makes the longest email.
    run = plan_run(lambda _: "farmer@example.com")
    for count in range(1000):
        board = report_rain(run, count)
    report_rain(run, 1000, 409)
    assert json.loads(board)["farms"][-1]["finish"] == str(START + datetime.timedelta(days=2999))

    server.kill()
    server.wait()
    server = start()
    assert call("GET", run) == board
    assert json.loads(call("GET", f"{run}/outbox"))["emails"][0]["text"].count("New dates") == 200
    link = json.loads(call("POST", f"{run}/gang-link", status=201))["path"]
    assert len(call("GET", link).splitlines()) == 1001
    call("DELETE", f"{run}/rain/1")
    call("DELETE", run, status=204)

    # The most unsent emails.
    run = plan_run(lambda i: f"farmer{i}@example.com")
    for count in range(50):
        report_rain(run, count)
    report_rain(run, 50, 409)
    call("DELETE", run, status=204)

    print(f"the slowest request took {slowest:.2f} s")
    server.terminate()
    assert server.wait(30) == 0, "the server didn't stop cleanly"
finally:
    server.kill()
