#!/usr/bin/env python3
"""Checks in Chromium that every number is drawn in one piece, on each screen that an exam has.

One exam has long names beside the longest numbers. The others' names, units and numbers are drawn
at random.
"""
import random
from pathlib import Path

from built_server import join, serving, sign_in
from chromium import Tab, browsing

WIDTHS = 360, 500, 641, 960, 1024, 1366, 1920
FIND_FAULTS = Path(__file__).with_name("misdrawn_numbers.js").read_text()
LONGEST_FRACTION = "-123456789012345677/123456789012345678"
LONGEST = [
    ("Number of passengers on the morning bus", "48", ""),
    ("Population of the town at the census", "123456789012345678", ""),
    ("Amount borrowed when the house was sold", LONGEST_FRACTION, "kilometres"),
    ("W" * 40, "-0.00000000000000008", "W" * 12),
    ("Fare in 2027", "-888888888888888881/9000", "per 1000 km"),
]


def drawn_number(rng):
    def digits(most):
        return "".join(rng.choices("123456789", k=rng.randint(1, most)))

    def words(fewest, most):
        return "".join(rng.choices("Wmil ", k=rng.randint(fewest, most)))

    size = rng.choice([digits(18), f"{digits(9)}.{digits(9)}", f"{digits(18)}/{digits(18)}"])
    return f"N{words(0, 39)}", rng.choice(["", "-"]) + size, words(0, 12)


def question_with(numbers):
    """A part multiplies each number by 1, so that it's also an answer and is in the working."""
    givens = [
        {"id": at, "name": name, "unit": unit, "lowest": value, "highest": value, "step": "1"}
        for at, (name, value, unit) in enumerate(numbers)
    ]
    givens += [
        {"id": 20, "name": "One", "lowest": "1", "highest": "1", "step": "1"},
        {"id": 21, "name": "Days", "lowest": "-999999999999999999", "highest": "-1", "step": "3"},
    ]
    parts = [
        {"id": 30 + at, "prompt": "Find it.", "unit": given.get("unit", ""), "marks": 20}
        | {"left": given["id"], "operation": "multiply", "right": 20}
        for at, given in enumerate(givens)
    ]
    parts.append(parts[0] | {"id": 50, "left": 30})
    return {"title": "Numbers", "givens": givens, "parts": parts}


def faults_at(tab, path, selector):
    tab.visit(path, selector)
    for width in WIDTHS:
        tab.resize(width)
        for fault in tab.evaluate(FIND_FAULTS):
            yield f"{path}, {width} wide: {fault}"


def faults_of(question, eve, ann, eves, anns):
    class_id = eve.call("classes/mine")[0]["id"]
    exam_id = eve.call("drafts/create", question=question)
    exam, paper = f"/exams/{exam_id}", f"/papers/{exam_id}"
    yield from faults_at(eves, exam, ".solution")
    yield from faults_at(eves, f"{exam}/edit", ".solution")

    eve.call("drafts/set_class", id=exam_id, change={"was": None, "now": class_id})
    eve.call("exams/open", id=exam_id, seen=question, class_id=class_id)
    ann.call("sitting/start", id=exam_id)
    ann.call("sitting/answer", id=exam_id, part=0, value=LONGEST_FRACTION)
    last = len(question["parts"]) - 1
    for at in range(1, last):
        ann.call("sitting/reveal_part", id=exam_id, part=at)
    yield from faults_at(anns, paper, ".entry")

    ann.call("sitting/answer", id=exam_id, part=last, value=LONGEST_FRACTION)
    yield from faults_at(anns, paper, ".score")

    eve.call("closing/close_now", id=exam_id)
    ann_id = eve.call("results/list", id=exam_id)[0]["student_id"]
    yield from faults_at(anns, paper, ".own-working")
    yield from faults_at(anns, "/", ".standing")
    yield from faults_at(eves, f"{exam}/papers/{ann_id}", ".own-working")
    yield from faults_at(eves, exam, ".strip")
    yield from faults_at(eves, f"{exam}?section=parts", ".bar")
    yield from faults_at(eves, f"/classes/{class_id}?section=mark_book", "tbody b")


with serving(), browsing() as browser:
    eve, ann, rng = sign_in("admin"), join("ann"), random.Random(1)
    eve.call("classes/add_members", id=eve.call("classes/create", name="9A"), pasted="ann@example.com")
    tabs = Tab(browser, eve), Tab(browser, ann)
    exams = [LONGEST] + [[drawn_number(rng) for _ in range(10)] for _ in range(2)]
    faults = [fault for numbers in exams for fault in faults_of(question_with(numbers), eve, ann, *tabs)]

assert not faults, "\n".join([f"{len(faults)} faults", *faults])
