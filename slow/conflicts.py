#!/usr/bin/env python3
"""Times the built server on the largest event, under the hardest patterns of conflicts.

Declaring that many conflicts takes minutes. Usage: slow/conflicts.py PROGRAM [PORT]
"""
import http.client
import json
import os
import random
import subprocess
import sys
import tempfile
import threading
import time
from concurrent.futures import ThreadPoolExecutor

PROJECTS, JUDGES, PANEL_SIZE = 1000, 300, 10
ORGANIZER = "a-token-for-this-test-only"
PORT = int(sys.argv[2]) if len(sys.argv) > 2 else 8080

# Each says whether a judge has a conflict with a project.
PATTERNS = {
    "nested": lambda project, judge: judge >= 11 + project**3 * (JUDGES - 9) // PROJECTS**3,
    "band": lambda project, judge: not 0 <= judge - project**2 * 286 // PROJECTS**2 < 16,
    "too few": lambda project, judge: judge < JUDGES - 9,
    "random": lambda project, judge: judge > 10 and random.random() < judge / JUDGES,
}

local = threading.local()


def call(token, method, path, body=None):
    if not hasattr(local, "connection"):
        local.connection = http.client.HTTPConnection("127.0.0.1", PORT, timeout=60)
    headers = {"authorization": f"Bearer {token}", "content-type": "application/json"}
    local.connection.request(method, path, json.dumps(body or {}) if method == "POST" else None, headers)
    reply = local.connection.getresponse()
    text = reply.read()
    assert reply.status < 300 or b"not_enough_judges" in text, (method, path, reply.status, text[:300])
    return json.loads(text) if text else None


def timed(name, *request):
    began = time.monotonic()
    reply = call(*request)
    print(f"  {name}: {time.monotonic() - began:.3f} s", flush=True)
    return reply


def try_pattern(has_conflict):
    event = "/events/" + call(ORGANIZER, "POST", "/events", {"name": "Fair"})["id"]
    project = {"title": "P", "entrants": "E"}
    projects = [call(ORGANIZER, "POST", f"{event}/projects", project)["id"] for _ in range(PROJECTS)]
    judges = [call(ORGANIZER, "POST", f"{event}/judges", {"name": f"J{n}"}) for n in range(JUDGES)]
    tokens = [call(judge["invitation"], "POST", "/me/token")["token"] for judge in judges]

    def declare(judge):
        for at, project_id in enumerate(projects):
            if has_conflict(at, judge):
                call(tokens[judge], "POST", f"/me/projects/{project_id}/conflict", {"reason": "r" * 200})

    with ThreadPoolExecutor(16) as pool:
        list(pool.map(declare, range(JUDGES)))

    assignment = (ORGANIZER, "POST", f"{event}/assignment", {"panel_size": PANEL_SIZE})
    reply = timed("assignment", *assignment)
    if "short_projects" in reply:
        assert has_conflict is PATTERNS["too few"] and len(reply["short_projects"]) == PROJECTS
        return

    assert "id" in timed("dropout", ORGANIZER, "POST", f"{event}/judges/{judges[0]['id']}/dropout")
    assert "id" in timed("assignment again", *assignment)
    judge, seat = next(
        (token, seat["project_id"])
        for token in tokens[1:]
        for seat in call(token, "GET", "/me/assignments")["assignments"]
    )
    timed("late conflict", judge, "POST", f"/me/projects/{seat}/conflict")
    timed("standings", ORGANIZER, "GET", f"{event}/standings")
    progress = timed("progress", ORGANIZER, "GET", f"{event}/progress")
    assert progress["waiting"] + progress["empty"] == PROJECTS * PANEL_SIZE


random.seed(1)
with tempfile.TemporaryDirectory() as data:
    settings = {"DATA": data, "PORT": str(PORT), "ORGANIZER_TOKENS": f"ann:{ORGANIZER}"}
    server = subprocess.Popen(
        [sys.argv[1]], env=os.environ | settings, stdout=subprocess.PIPE, stderr=subprocess.DEVNULL
    )
    try:
        server.stdout.readline()
        for name, has_conflict in PATTERNS.items():
            print(name, flush=True)
            try_pattern(has_conflict)
    finally:
        server.terminate()
        server.wait()
