#!/usr/bin/env python3
"""Runs the largest run that the limits allow through the built server, on real sockets and files.

PROGRAM is the server, and URL its address. Every email stays in the outbox, since nothing
listens at the relay's port.
"""
import datetime
import json

from serving import START, Server, call, enter_count, plan_run, report_rain, withdraw_count

with Server() as server:
    # The most rain reports, each of which makes the longest email.
    run = plan_run(lambda _: "farmer@example.com")
    for count in range(1000):
        board = report_rain(run, count)
    report_rain(run, 1000, 409)
    assert json.loads(board)["farms"][-1]["finish"] == str(START + datetime.timedelta(days=2999))

    server.kill_and_restart()
    assert call("GET", run) == board
    assert json.loads(call("GET", f"{run}/outbox"))["emails"][0]["text"].count("New dates") == 200
    link = json.loads(call("POST", f"{run}/gang-link", status=201))["path"]
    assert len(call("GET", link).splitlines()) == 1001

    # The longest count, which finishes every farm in a day.
    everything = [{"number": i + 1, "sheep": 1_000_000, "left": 0} for i in range(200)]
    assert json.loads(enter_count(run, 0, everything))["farms"][-1]["finish"] == str(START)
    withdraw_count(run, 0)

    # The most counts, on top of the most rain. Each is of one sheep, and adds a row to the sheet.
    for day in range(1000):
        enter_count(run, day, [{"number": 1, "sheep": 1}])
    enter_count(run, 1000, [], 409)
    board = enter_count(run, 999, [{"number": 1, "sheep": 2}], key="replace")
    assert enter_count(run, 999, [{"number": 1, "sheep": 2}], key="replace") == board

    server.kill_and_restart()
    assert call("GET", run) == board
    assert call("GET", link).count(b",counted") == 1000
    withdraw_count(run, 999)
    call("DELETE", f"{run}/rain/1")
    call("DELETE", run, status=204)
