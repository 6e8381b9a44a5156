#!/usr/bin/env python3
"""Has 30 students join and sit the largest exam at once, on the built server.

Each student slips or reveals at random, and Python's own fractions say what her marks should be.
They sit it twice: for Everyone, and then in the largest class, filled up with the longest addresses.
Each time, every part is then credited at once, and that is undone.
"""
import operator
import random
from concurrent.futures import ThreadPoolExecutor
from fractions import Fraction

from built_server import join, serving, sign_in

STUDENTS, GIVENS, PARTS, MAX_SETS, MAX_MEMBERS = 30, 12, 26, 2000, 500
DOMAIN = ".".join(["d" * 63, "d" * 63, "d" * 61])
ABSENT = [f"{at:064}@{DOMAIN}" for at in range(MAX_MEMBERS - STUDENTS)]
OPERATIONS = {
    "add": operator.add,
    "multiply": operator.mul,
    "subtract": operator.sub,
    "divide": operator.truediv,
}

# An id is a position in one list, which has the starting numbers and then the parts' values.
QUESTION = {
    "title": "The long one",
    "givens": [
        {"id": at, "name": f"Number {at}", "lowest": "2", "highest": "9.5", "step": "0.5"}
        for at in range(GIVENS)
    ],
    "parts": [
        {
            "id": GIVENS + at,
            "prompt": "x" * 300,
            "left": GIVENS + at - 1,
            "operation": list(OPERATIONS)[at % 4],
            "right": at % GIVENS,
            "marks": at % 20 + 1,
        }
        for at in range(PARTS)
    ],
}


def sit(student, exam_id, rng):
    """Returns her starting numbers, the score that she should get, and the marks that she gave up."""
    student.call("sitting/start", id=exam_id)
    sheet = student.call("my_papers/get", id=exam_id)["inside"]["unfinished"]
    numbers = tuple(Fraction(number["value"]) for number in sheet["numbers"])
    true, own, score, given_up = list(numbers), list(numbers), 0, 0
    for at, part in enumerate(QUESTION["parts"]):
        for values in true, own:
            values.append(OPERATIONS[part["operation"]](values[part["left"]], values[part["right"]]))
        if rng.random() < 0.1:
            own[-1] = true[-1]
            student.call("sitting/reveal_part", id=exam_id, part=at)
            given_up += part["marks"]
            continue
        slip = 1 if rng.random() < 0.2 else 0
        own[-1] += slip
        student.call("sitting/answer", id=exam_id, part=at, value=str(own[-1]))
        if not slip or own[-1] == true[-1]:
            score += part["marks"]
    return numbers, score, given_up


def run_exam(examiner, students, class_id):
    exam_id = examiner.call("drafts/create", question=QUESTION)
    examiner.call("drafts/set_class", id=exam_id, change={"was": None, "now": class_id})
    examiner.call("exams/open", id=exam_id, seen=QUESTION, class_id=class_id)

    with ThreadPoolExecutor(STUDENTS) as pool:
        sat = list(pool.map(lambda name: sit(students[name], exam_id, random.Random(name)), students))

    assert len({numbers for numbers, _, _ in sat}) == STUDENTS
    expected = {name: score for name, (_, score, _) in zip(students, sat)}
    rows = examiner.call("results/list", id=exam_id)
    assert len(rows) == (MAX_MEMBERS if class_id else STUDENTS)
    given = {row["student"]: row["score"] for row in rows if row["attendance"] == "started"}
    assert given == expected, (given, expected)
    assert examiner.call("exams/get", id=exam_id)["sets_left"] == MAX_SETS - STUDENTS

    def scores_shown(stage):
        papers = {name: student.call("my_papers/get", id=exam_id) for name, student in students.items()}
        return {name: paper["inside"][stage]["score"] for name, paper in papers.items()}

    assert scores_shown("finished") == expected
    examiner.call("closing/close_now", id=exam_id)
    assert scores_shown("closed") == expected
    out_of = sum(part["marks"] for part in QUESTION["parts"])
    credited = {name: out_of - given_up for name, (_, _, given_up) in zip(students, sat)}
    for export, scores in ("credits/credit_part", credited), ("credits/undo", expected):
        with ThreadPoolExecutor(PARTS) as pool:
            list(pool.map(lambda at: examiner.call(export, id=exam_id, part=at), range(PARTS)))
        assert scores_shown("closed") == scores
        rows = examiner.call("results/list", id=exam_id)
        assert {row["student"]: row["score"] for row in rows if row.get("score") is not None} == scores
        if class_id:
            check_mark_book(examiner, class_id, scores)


def check_mark_book(examiner, class_id, scores):
    book = {row["email"]: row["cells"] for row in examiner.call("mark_book/get", id=class_id)["rows"]}
    sat = {f"{name}@example.com": [{"scored": score}] for name, score in scores.items()}
    assert book == sat | {address: ["absent"] for address in ABSENT}


def run_exams():
    examiner = sign_in("admin")
    students = {name: join(name) for name in (f"pupil{at}" for at in range(STUDENTS))}
    run_exam(examiner, students, None)

    class_id = examiner.call("classes/create", name="🎓" * 100)
    pasted = "\n".join(ABSENT + [f"{name}@example.com" for name in students])
    examiner.call("classes/add_members", id=class_id, pasted=pasted)
    run_exam(examiner, students, class_id)


with serving():
    run_exams()
