#!/usr/bin/env python3
"""Checks that no question comes with the page's scripts, which every student's browser gets."""
import os
import re
import subprocess
import time
import urllib.error
import urllib.request


def fetch(path):
    with urllib.request.urlopen(f"{os.environ['URL'].rstrip('/')}{path}", timeout=30) as reply:
        return reply.read().decode()


def first_screen():
    for _ in range(600):
        try:
            return fetch("/")
        except urllib.error.URLError:
            time.sleep(0.05)
    raise TimeoutError("the server never answered")


def page_and_scripts():
    texts, seen = [first_screen()], set()
    for text in texts:
        for name in set(re.findall(r"[\w-]+\.js\b", text)) - seen:
            seen.add(name)
            texts.append(fetch(f"/assets/{name}"))
    return "".join(texts)


settings = {"ADMIN_EMAIL": "admin@example.com", "ADMIN_PASSWORD": "a-long-password", "SMTP": "log"}
server = subprocess.Popen([os.environ["PROGRAM"]], env=os.environ | settings)
try:
    sent = page_and_scripts()
finally:
    server.terminate()
    server.wait()

assert "Start from an example" in sent, "the editor's script wasn't found"
assert "Find the whole cost of the trip" not in sent, "the example is in the page's scripts"
