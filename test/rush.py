#!/usr/bin/env python3
"""Runs a busy election on the built server, whose cores really do race each other.

`run_races` sets it up and lists the races, each of which says what it tries.
"""
import json
import os
import re
import subprocess
import time
import urllib.error
import urllib.request
import uuid
from concurrent.futures import ThreadPoolExecutor
from datetime import datetime, timedelta, timezone
from pathlib import Path

PASSWORD = "a-password"
NAMES = ["Ann", "Ben", "Cat", "Dev", "Eve", "Fay", "Gus", "Hal"]
LONGEST = " ".join(NAMES).ljust(32) + "a " * 2984  # 6,000 characters, which name everyone
LENGTH = 2992
LOG = Path("server.log")


class Client:
    cookie = ""
    id = ""

    def attempt(self, export, **arguments):
        headers = {
            "content-type": "application/json",
            "cookie": self.cookie,
            "idempotency-key": str(uuid.uuid4()),
        }
        url = f"{os.environ['URL']}/_calls/{export}"
        request = urllib.request.Request(url, json.dumps(arguments).encode(), headers)
        try:
            reply = urllib.request.urlopen(request, timeout=60)
        except urllib.error.HTTPError as refusal:
            return refusal.code, json.load(refusal)
        if cookies := reply.headers.get_all("set-cookie"):
            self.cookie = "; ".join(cookie.split(";")[0] for cookie in cookies)
            self.id = reply.headers["stet-signed-in"]
        return reply.status, json.load(reply)

    def call(self, export, **arguments):
        status, result = self.attempt(export, **arguments)
        assert status == 200, (export, status, result)
        return result


def wait_for_log(pattern):
    for _ in range(600):
        if found := re.search(pattern, LOG.read_text(), re.S | re.I):
            return found
        time.sleep(0.05)
    raise TimeoutError(f"the log never had {pattern}")


def joined(name):
    client, details = Client(), {"name": name, "email": f"{name}@example.com", "password": PASSWORD}
    client.call("account/join", code=None, **details)
    code = wait_for_log(rf'to "{name}@example.com"[^\n]*\n\S+ mail: +(\S+)').group(1)
    client.call("account/join", code=code, **details)
    return client


def at_once(attempts):
    """Sends each (client, export, arguments), 32 at a time, and returns their statuses in order."""

    def send(attempt):
        client, export, arguments = attempt
        return client.attempt(export, **arguments)[0]

    with ThreadPoolExecutor(32) as pool:
        return list(pool.map(send, attempts))


def create_election(officer, title, allowance):
    closes_at = (datetime.now(timezone.utc) + timedelta(days=1)).isoformat()
    settings = {"title": title, "about": "", "allowance": allowance, "closes_at": closes_at}
    return officer.call("elections/create", settings=settings)


def open_campaign(officer, election):
    shown = officer.call("elections/one", id=election)
    terms = {"allowance": shown["settings"]["allowance"], "ballot": shown["ballot"]}
    officer.call("ballot/open", election_id=election, seen=terms)


def run_races():
    officer = Client()
    officer.call("account/sign_in", email="admin@example.com", password=PASSWORD)
    candidates = [joined(name) for name in NAMES]
    election = create_election(officer, "President", allowance=5 * LENGTH + 10)
    for candidate in candidates:
        officer.call("ballot/add", election_id=election, student_id=candidate.id, name=None, nicknames="")
    open_campaign(officer, election)
    students = [joined(f"student{number}") for number in range(10)]
    questions = [
        student.call("questions/ask", election_id=election, text="?" * 280, is_signed=True)
        for student in students
        for _ in range(10)
    ]

    overspend(officer, candidates, election, questions[:16])
    moderate(officer, students, election, questions[:16])
    reword(candidates, students, election, questions)
    flood(joined("uma"), election)
    strike(officer, candidates)


def overspend(officer, candidates, election, questions):
    """Eight candidates each post sixteen of the longest possible answers, with room for five."""
    answers = [
        (candidate, "answers/post", {"question_id": question, "text": LONGEST})
        for candidate in candidates
        for question in questions
    ]
    statuses = at_once(answers)
    assert sorted(statuses) == [200] * 40 + [400] * 88, statuses

    for standing in officer.call("elections/one", id=election)["standings"]:
        figures = [standing[name] for name in ["words_left", "answered", "skipped", "replies_unused"]]
        assert figures == [10, 5, 95, 35], standing


def moderate(officer, students, election, questions):
    """Ten students report every answer, and an officer takes each down twice and puts it back twice."""

    def read_answers():
        threads = [officer.call("threads/one", election_id=election, question_id=id) for id in questions]
        return [answer["post"] for thread in threads for answer in thread["answers"]]

    posts, note = read_answers(), "é" * 300
    reports = [
        (student, "reports/make", {"subject": {"post": post["id"]}, "note": note})
        for post in posts
        for student in students
    ]
    assert sorted(at_once(reports)) == [200] * 100 + [403] * 300
    entries = officer.call("desk/entries", election_id=election)
    assert sum(len(entry["reports"]) for entry in entries) == 100

    def rule_twice(export):
        return at_once([(officer, export, {"id": post["id"], "reason": note}) for post in posts for _ in range(2)])

    assert sorted(rule_twice("takedowns/take_down")) == [200] * 40 + [400] * 40
    assert officer.call("desk/count", election_id=election) == 0
    assert sorted(rule_twice("takedowns/put_back")) == [200] * 40 + [400] * 40
    assert read_answers() == posts


def reword(candidates, students, election, questions):
    """Forty questions are each reworded twice and answered."""
    first, second = "?" * 280, "😀" * 280
    attempts = []
    for at in range(60, 100):
        rewording = (students[at // 10], "questions/reword", {"id": questions[at], "text": second})
        answer = {"question_id": questions[at], "text": "Yes", "wording": first}
        three = [rewording, rewording]
        three.insert(at % 3, (candidates[at % 8], "answers/post", answer))
        attempts += three
    statuses = at_once(attempts)

    for number, id in enumerate(questions[60:]):
        three = sorted(statuses[3 * number : 3 * number + 3])
        assert three in ([200, 400, 403], [200, 403, 403]), three
        thread = students[0].call("threads/one", election_id=election, question_id=id)
        outcome = (thread["question"]["text"], thread["question"].get("first_wording"), len(thread["answers"]))
        assert outcome == ((second, first, 0) if 400 in three else (first, None, 1)), outcome


def flood(student, election):
    """A student tries to get past thirty reports, by asking, reporting and withdrawing."""

    def one_round(_):
        id = student.call("questions/ask", election_id=election, text="Why?", is_signed=False)
        status = student.attempt("reports/make", subject={"question": id}, note="é" * 300)[0]
        student.call("questions/withdraw", id=id)
        return status

    # A round is three calls in turn, and over ten at once would meet the limit on questions.
    with ThreadPoolExecutor(8) as pool:
        statuses = sorted(pool.map(one_round, range(100)))
    assert statuses == [200] * 30 + [403] * 70, statuses


def strike(officer, candidates):
    """In a second election, the parts of eight of the longest names are all struck out.

    The longest answers are then matched against those names.
    """
    election = create_election(officer, "Welfare", allowance=100_000)
    parts = [first + second for first in "XY" for second in "abcdefghijklmnop"]
    nicknames = ",".join(["Sam A"] * 16) + "," + "Aa" * 50
    for candidate, name in zip(candidates, NAMES):
        entry = {"student_id": candidate.id, "name": " ".join(parts + [name]), "nicknames": nicknames}
        officer.call("ballot/add", election_id=election, **entry)

    striking = {"election_id": election, "is_struck": True}
    strikes = [
        (officer, "ballot/set_struck", striking | {"candidate_id": candidate.id, "part": part})
        for part in parts
        for candidate in candidates
    ]
    assert at_once(strikes) == [200] * 256
    ballot = officer.call("elections/one", id=election)["ballot"]
    assert [entry["struck"] for entry in ballot] == [parts] * 8, ballot
    open_campaign(officer, election)

    for text, rival_count in [("Xa " * 2000, 0), ("Sam a " * 1000, 7), ("Aa" * 3000, 7)]:
        question = officer.call("questions/ask", election_id=election, text="Why?", is_signed=True)
        candidates[0].call("answers/post", question_id=question, text=text)
        [answer] = officer.call("threads/one", election_id=election, question_id=question)["answers"]
        assert len(answer["rights"]) == rival_count, (text[:6], answer["rights"])


settings = {"ADMIN_EMAIL": "admin@example.com", "ADMIN_PASSWORD": PASSWORD, "SMTP": "log"}
with LOG.open("w") as log:
    server = subprocess.Popen([os.environ["PROGRAM"]], env=os.environ | settings, stdout=log, stderr=log)
try:
    wait_for_log(r"ready \d+")
    run_races()
finally:
    server.terminate()
    server.wait()
