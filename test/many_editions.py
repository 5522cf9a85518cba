#!/usr/bin/env python3
# Has the built server take one notice through 1,000 editions, with every text at its limit. Ann
# acknowledges each and asks about it. It then reads back all that lists them, and prints the times.
# Last, it compares two more editions that have as many different lines as will fit, and one
# that has them in reverse.
import contextlib
import csv
import http.client
import io
import json
import os
import subprocess
import time
import uuid

editions = 1_000
password = "a-long-password"
origin = os.environ["URL"].rstrip("/")
last_times = {}


class Person:
    def __init__(self, email):
        self.headers = {"content-type": "application/json", "origin": origin}
        self.call("account/sign_in", email=email, password=password)

    def send(self, label, method, path, body=None):
        started = time.monotonic()
        connection = http.client.HTTPConnection("127.0.0.1", int(os.environ["PORT"]), timeout=60)
        key = {"idempotency-key": str(uuid.uuid4())}
        connection.request(method, path, body, self.headers | key)
        reply = connection.getresponse()
        text = reply.read().decode("utf-8-sig")
        connection.close()
        assert reply.status in (200, 204), (path, reply.status, text[:200])
        if cookie := reply.getheader("set-cookie"):
            self.headers["cookie"] = cookie.split(";")[0]
        last_times[label] = time.monotonic() - started
        return text

    def call(self, name, /, **arguments):
        return json.loads(self.send(name, "POST", f"/_calls/{name}", json.dumps(arguments)) or "null")


@contextlib.contextmanager
def serving(admin_email):
    settings = {"ADMIN_EMAIL": admin_email, "ADMIN_PASSWORD": password}
    server = subprocess.Popen([os.environ["PROGRAM"]], env=os.environ | settings, stdout=subprocess.PIPE)
    try:
        assert server.stdout.readline().startswith(b"ready")
        yield
    finally:
        server.terminate()
        server.wait()


def notice(what_changed):
    choices = [{"id": n, "text": "é" * 199 + str(n)} for n in range(6)]
    wording = {"title": "=" + "é" * 119, "body": "é" * 5_000, "prompt": "é" * 300, "choices": choices}
    wording["what_changed"] = what_changed
    return {"wording": wording, "right_choice": 2, "addressing": {"team_ids": [], "due": None}}


# There's no mail to invite Ann by, so she starts as an admin.
with serving("ann@example.com"):
    pass

with serving("maya@example.com"):
    maya = Person("maya@example.com")
    [ann_id] = [it["id"] for it in maya.call("people/list") if it["email"] == "ann@example.com"]
    maya.call("people/set_role", id=ann_id, role="staff")
    ann = Person("ann@example.com")

    saved, typed = notice(None), notice("é" * 300)
    ids = [maya.call("posting/post", typed=saved)]
    while len(ids) < editions:
        version = {"wording": saved["wording"], "round": 0}
        assert ann.call("answering/pick", id=ids[-1], seen=version, choice=2)
        ann.call("discussion/ask", id=ids[-1], text="é" * 2_000)
        original = {"details": saved, "round": 0}
        ids.append(maya.call("posting/revise", id=ids[-1], seen=original, typed=typed))
        saved = typed

    assert [card["id"] for card in ann.call("board/mine")] == ids[-1:]
    assert len(ann.call("board/archived")) == editions - 1
    assert ann.call("board/archive_has_news") is False
    assert ann.call("reading/open", id=ids[0])["latest_id"] == ids[-1]
    assert ann.call("reading/open", id=ids[-1])["acknowledged_earlier"]["edition"] == editions - 1
    assert maya.call("board/overview")["notices"][0]["waiting"] == editions - 1
    assert [it["id"] for it in maya.call("history/of", id=ids[0])] == ids

    record = maya.call("record/of", person_id=ann_id)
    assert [it["id"] for it in record["outstanding"] + record["acknowledged"]] == ids[::-1]
    sheet = maya.send("download", "GET", f"/people/{ann_id}/record.csv")
    rows = list(csv.DictReader(io.StringIO(sheet)))
    assert [int(row["Edition"]) for row in rows] == list(range(editions, 0, -1))
    assert {row["Notice"] for row in rows} == {"'" + typed["wording"]["title"]}

    lines = [chr(0x20000 + n) for n in range(5_000)]
    for half in [lines[:2_500], lines[2_500:]]:
        original = {"details": typed, "round": 0}
        typed = notice("é" * 300)
        typed["wording"]["body"] = "\n".join(half)
        ids.append(maya.call("posting/revise", id=ids[-1], seen=original, typed=typed))

    for person, edition, dropped in [(ann, editions - 1, ["é" * 5_000]), (maya, editions + 1, lines[:2_500])]:
        found = {"have_lines_moved": False, "no_longer_says": dropped, "now_says": lines[2_500:]}
        assert person.call("reading/open", id=ids[-1])["comparison"] == {"edition": edition, "differences": found}
        last_times[f"comparing with edition {edition}"] = last_times.pop("reading/open")

    original = {"details": typed, "round": 0}
    typed = notice("é" * 300)
    typed["wording"]["body"] = "\n".join(reversed(lines[2_500:]))
    ids.append(maya.call("posting/revise", id=ids[-1], seen=original, typed=typed))
    found = {"have_lines_moved": True, "no_longer_says": [], "now_says": []}
    assert maya.call("reading/open", id=ids[-1])["comparison"]["differences"] == found
    last_times["comparing moved lines"] = last_times.pop("reading/open")

for label, seconds in last_times.items():
    print(f"{label}: {seconds * 1000:.0f} ms")
