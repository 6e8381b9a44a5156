"""Drives Chromium for a script, by its DevTools protocol on a pair of pipes."""
import json
import os
import subprocess
import time
from contextlib import contextmanager
from itertools import count

from built_server import URL


class Browser:
    def __init__(self, commands, replies):
        self.commands, self.replies, self.ids, self.unread = commands, replies, count(1), b""

    def send(self, method, /, session=None, **params):
        command = {"id": next(self.ids), "method": method, "params": params}
        self.commands.write(json.dumps(command | ({"sessionId": session} if session else {})).encode() + b"\0")
        while True:
            while b"\0" not in self.unread:
                more = self.replies.read(1 << 16)
                assert more, "Chromium has gone"
                self.unread += more
            text, self.unread = self.unread.split(b"\0", 1)
            if (reply := json.loads(text)).get("id") == command["id"]:
                assert "result" in reply, reply
                return reply["result"]


class Tab:
    """A tab that has a client's cookies, and no others."""

    def __init__(self, browser, client):
        context = browser.send("Target.createBrowserContext")
        target = browser.send("Target.createTarget", url="about:blank", **context)
        self.browser = browser
        self.session = browser.send("Target.attachToTarget", flatten=True, **target)["sessionId"]
        for cookie in client.cookie.split("; "):
            name, value = cookie.split("=", 1)
            self.send("Network.setCookie", name=name, value=value, url=URL)

    def send(self, method, /, **params):
        return self.browser.send(method, self.session, **params)

    def evaluate(self, code):
        reply = self.send("Runtime.evaluate", expression=code, returnByValue=True, awaitPromise=True)
        assert "exceptionDetails" not in reply, reply
        return reply["result"].get("value")

    def visit(self, path, selector):
        """Returns once the page has drawn something that matches the selector."""
        self.send("Page.navigate", url=URL + path)
        for _ in range(600):
            if self.evaluate(f"document.readyState == 'complete' && !!document.querySelector({json.dumps(selector)})"):
                return
            time.sleep(0.05)
        raise TimeoutError(f"{path} never showed {selector}")

    def resize(self, width):
        self.send("Emulation.setDeviceMetricsOverride", width=width, height=800, deviceScaleFactor=1, mobile=False)
        self.evaluate("new Promise(drawn => requestAnimationFrame(() => requestAnimationFrame(drawn)))")


@contextmanager
def browsing():
    """Only give it this app's pages, since it has no sandbox."""
    (its_input, commands), (replies, its_output) = os.pipe(), os.pipe()
    flags = ["--headless", "--no-sandbox", "--remote-debugging-pipe", f"--user-data-dir={os.getcwd()}/profile"]
    process = subprocess.Popen(
        ["sh", "-c", 'exec "$@" 3<&0 4>&1 </dev/null >/dev/null', "sh", os.environ.get("CHROME", "chromium"), *flags],
        stdin=its_input,
        stdout=its_output,
        stderr=subprocess.DEVNULL,
    )
    os.close(its_input)
    os.close(its_output)
    with open(commands, "wb", buffering=0) as writer, open(replies, "rb", buffering=0) as reader:
        try:
            yield Browser(writer, reader)
        finally:
            writer.close()  # This tells it to quit.
            process.wait(30)
