#!/usr/bin/env python3
# Sends the built server a post and an edit that name one team 50,000 times, which is close to the
# largest request that it takes. Both have to be refused, and leave the board as it was.
import http.client
import json
import os
import subprocess
import uuid

login = {"email": "admin@example.com", "password": "a-long-password"}
headers = {"content-type": "application/json", "origin": os.environ["URL"].rstrip("/")}


def call(name, status=200, /, **arguments):
    connection = http.client.HTTPConnection("127.0.0.1", int(os.environ["PORT"]), timeout=60)
    key = {"idempotency-key": str(uuid.uuid4())}
    connection.request("POST", f"/_calls/{name}", json.dumps(arguments), headers | key)
    reply = connection.getresponse()
    body = reply.read()
    assert reply.status == status, (name, reply.status, body[:200])
    if cookie := reply.getheader("set-cookie"):
        headers["cookie"] = cookie.split(";")[0]
    return json.loads(body)


def notice(team_ids):
    choices = [{"id": 1, "text": "In the sink"}, {"id": 2, "text": "On the rack"}]
    wording = {"title": "Knives", "body": "Rack them.", "prompt": "Where?", "choices": choices}
    return {"wording": wording, "right_choice": 2, "addressing": {"team_ids": team_ids, "due": None}}


settings = {"ADMIN_EMAIL": login["email"], "ADMIN_PASSWORD": login["password"]}
server = subprocess.Popen([os.environ["PROGRAM"]], env=os.environ | settings, stdout=subprocess.PIPE)
try:
    assert server.stdout.readline().startswith(b"ready")
    call("account/sign_in", **login)
    kitchen = call("teams/add", name="Kitchen")
    once, repeated = notice([kitchen]), notice([kitchen] * 50_000)
    notice_id = call("posting/post", typed=once)
    board = call("board/mine")
    for refusal in [
        call("posting/post", 400, typed=repeated),
        call("posting/update", 400, id=notice_id, change={"was": once, "now": repeated}),
    ]:
        assert "listed more than once" in refusal["message"], refusal
    assert call("board/mine") == board
finally:
    server.terminate()
    server.wait()
