#!/usr/bin/env python3
"""Passes the longest emails, and the most, on to another address through the built server.

Every email stays in the outbox, since nothing listens at the relay's port.
"""
import json

from serving import Server, call, enter_count, plan_run, report_rain


def correct_every_farm(run, email):
    for number in range(1, 201):
        call("PUT", f"{run}/farms/{number}/email", {"email": email})


def finish_every_farm(run):
    """After this, a correction has no email of its own."""
    farms = [{"number": i + 1, "sheep": 1_000_000} for i in range(200)]
    enter_count(run, 0, farms)


def outbox_of(run):
    emails, cursor = [], ""
    while cursor is not None:
        page = json.loads(call("GET", f"{run}/outbox?from={cursor}"))
        emails += page["emails"]
        cursor = page["next"]
    return emails


with Server() as server:
    # The last farm to leave the address takes all of these emails with it, which are over 80 MB.
    run = plan_run(lambda _: "farmer@example.com")
    for count in range(1000):
        report_rain(run, count)
    waiting = outbox_of(run)
    correct_every_farm(run, "right@example.com")

    server.kill_and_restart()
    assert len(waiting) == 1000
    passed = outbox_of(run)
    assert passed[:1000] == [email | {"to": "right@example.com"} for email in waiting]
    assert [int(email["subject"].split()[-1]) for email in passed[1000:]] == list(range(1001, 1201))
    assert all(email["text"].count("New dates") == 1 for email in passed[1000:])
    call("DELETE", run, status=204)

    # The most unsent emails are gathered at one address, and then all passed on at once.
    run = plan_run(lambda i: f"farmer{i}@example.com")
    for count in range(50):
        report_rain(run, count)
    refusal = call("PUT", f"{run}/farms/1/email", {"email": "one@example.com"}, 409)
    assert b"unsent emails" in refusal
    finish_every_farm(run)
    correct_every_farm(run, "one@example.com")
    correct_every_farm(run, "right@example.com")
    passed = [(email["to"], int(email["subject"].split()[-1])) for email in outbox_of(run)]
    assert passed == [("right@example.com", update) for update in range(1, 51) for _ in range(200)]
