#!/usr/bin/env python3
"""Fills a contractor's outbox to its limit through the built server, by rain and by counts.

Every email stays in the outbox, since nothing listens at the relay's port until the last part,
and that relay refuses them all.
"""
import json
import socket
import socketserver
import ssl
import subprocess
import threading
import time

from serving import RELAY_PORT, Server, call, enter_count, plan_run, report_rain, withdraw_count


class RefusingRelay(socketserver.BaseRequestHandler):
    def handle(self):
        self.request.setsockopt(socket.IPPROTO_TCP, socket.TCP_NODELAY, 1)
        for reply in [b"220 hello", b"250-relay\r\n250 STARTTLS"]:
            self.request.sendall(reply + b"\r\n")
            self.request.recv(1000)
        self.request.sendall(b"220 begin TLS\r\n")
        with tls.wrap_socket(self.request, server_side=True) as client:
            for reply in [b"250 relay", b"250 sender ok", b"550 5.1.1 no such user"]:
                client.recv(1000)
                client.sendall(reply + b"\r\n")


def wait_until_all_failed(run):
    deadline, cursor = time.monotonic() + 300, ""
    while cursor is not None:
        page = json.loads(call("GET", f"{run}/outbox?from={cursor}"))
        if all(email["status"] == "failed" for email in page["emails"]):
            cursor = page["next"]
        else:
            assert time.monotonic() < deadline, "some emails are still waiting"
            time.sleep(0.2)


subprocess.run(
    "openssl req -x509 -newkey ec -pkeyopt ec_paramgen_curve:prime256v1 -nodes -subj /CN=relay"
    " -addext subjectAltName=IP:127.0.0.1 -addext basicConstraints=critical,CA:FALSE"
    " -keyout key.pem -out cert.pem".split(),
    check=True,
    capture_output=True,
)
tls = ssl.SSLContext(ssl.PROTOCOL_TLS_SERVER)
tls.load_cert_chain("cert.pem", "key.pem")

with Server():
    # The most unsent emails.
    run = plan_run(lambda i: f"farmer{i}@example.com")
    for count in range(50):
        report_rain(run, count)
    report_rain(run, 50, 409)
    assert json.loads(call("DELETE", f"{run}/outbox")) == {"cleared": 0}
    call("DELETE", run, status=204)

    # The most days that one count can record, which moves nobody. A day later, it's refused.
    run = plan_run(lambda i: f"farmer{i}@example.com")
    assert b"finished" in enter_count(run, 1000, [], 409)
    assert enter_count(run, 999, [{"number": 200, "sheep": 200_000}]).count(b'"assumed"') == 999
    withdraw_count(run, 999)

    # Each idle day moves every farm, until there's no room for a count's emails or a withdrawal's.
    for day in range(50):
        enter_count(run, day, [])
    assert b"unsent emails" in enter_count(run, 50, [], 409)
    assert b"unsent emails" in withdraw_count(run, 49, 409)
    call("DELETE", run, status=204)

    # The most failed emails.
    socketserver.ThreadingTCPServer.allow_reuse_address = True
    socketserver.ThreadingTCPServer.request_queue_size = 64
    relay = socketserver.ThreadingTCPServer(("127.0.0.1", RELAY_PORT), RefusingRelay)
    threading.Thread(target=relay.serve_forever, daemon=True).start()
    run = plan_run(lambda i: f"farmer{i}@example.com")
    for count in range(50):
        report_rain(run, count)
    wait_until_all_failed(run)
    assert b"clear" in report_rain(run, 50, 409)
    assert json.loads(call("DELETE", f"{run}/outbox")) == {"cleared": 10_000}
    report_rain(run, 50)
