#!/usr/bin/env python3
"""Checks that no question comes with the page's scripts, which every student's browser gets."""
import re
import urllib.request

from built_server import URL, serving


def fetch(path):
    with urllib.request.urlopen(URL + path, timeout=30) as reply:
        return reply.read().decode()


def page_and_scripts():
    texts, seen = [fetch("/")], set()
    for text in texts:
        for name in set(re.findall(r"[\w-]+\.js\b", text)) - seen:
            seen.add(name)
            texts.append(fetch(f"/assets/{name}"))
    return "".join(texts)


with serving():
    sent = page_and_scripts()

assert "Start from an example" in sent, "the editor's script wasn't found"
assert "Find the whole cost of the trip" not in sent, "the example is in the page's scripts"
