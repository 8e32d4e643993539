#!/usr/bin/env python3
"""Checks that the built server refuses a bad setting before it touches any data."""
import os
import subprocess
import urllib.request

from serving import SETTINGS, Server

others = {name: value for name, value in (os.environ | SETTINGS).items() if name != "MAIL_FROM"}
for sender in [{}, {"MAIL_FROM": "gang"}]:
    env = others | sender | {"DATA": "data"}
    ended = subprocess.run([os.environ["PROGRAM"]], env=env, capture_output=True, timeout=60)
    assert ended.returncode == 2 and b"MAIL_FROM" in ended.stderr, ended
    assert not os.path.exists("data")

with Server():
    assert urllib.request.urlopen(os.environ["URL"] + "/healthz", timeout=60).status == 200
    assert os.path.exists("data")
