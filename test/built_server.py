"""Starts the built server for a script, and calls it as its users."""
import json
import os
import re
import subprocess
import time
import urllib.request
from contextlib import contextmanager
from pathlib import Path

URL = os.environ["URL"].rstrip("/")
PASSWORD = "a-long-password"
LOG = Path("server.log")


class Client:
    cookie = ""

    def call(self, export, /, **arguments):
        request = urllib.request.Request(
            f"{URL}/_calls/{export}",
            json.dumps(arguments).encode(),
            {"content-type": "application/json", "cookie": self.cookie},
        )
        with urllib.request.urlopen(request, timeout=30) as reply:
            if cookies := reply.headers.get_all("set-cookie"):
                self.cookie = "; ".join(cookie.split(";")[0] for cookie in cookies)
            return json.loads(reply.read() or "null")


def wait_for_log(pattern):
    for _ in range(600):
        if found := re.search(pattern, LOG.read_text(), re.DOTALL):
            return found
        time.sleep(0.05)
    raise TimeoutError(f"the server never logged {pattern}")


def join(name):
    student = Client()
    details = {"name": name, "email": f"{name}@example.com", "password": PASSWORD}
    student.call("account/join", **details, code=None)
    code = wait_for_log(rf"{name}@example.com.*?mail: +(\S+)\n")[1]
    student.call("account/join", **details, code=code)
    return student


def sign_in(name):
    client = Client()
    client.call("account/sign_in", email=f"{name}@example.com", password=PASSWORD)
    return client


@contextmanager
def serving():
    settings = {"ADMIN_EMAIL": "admin@example.com", "ADMIN_PASSWORD": PASSWORD, "SMTP": "log"}
    with LOG.open("w") as log:
        server = subprocess.Popen([os.environ["PROGRAM"]], env=os.environ | settings, stdout=log, stderr=log)
    try:
        wait_for_log("listening on")
        yield
    finally:
        server.terminate()
        server.wait()
