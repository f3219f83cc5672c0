#!/usr/bin/env python3
"""Times the built server on the largest event, under the hardest patterns of conflicts.

The events with late judges are then given categories, and timed again.
Declaring that many conflicts takes minutes. Usage: slow/conflicts.py PROGRAM [PORT]
"""
import http.client
import json
import os
import random
import subprocess
import sys
import tempfile
import threading
import time
from concurrent.futures import ThreadPoolExecutor

PROJECTS, JUDGES, CATEGORIES, PANEL_SIZE = 1000, 300, 50, 10
ORGANIZER = "a-token-for-this-test-only"
PORT = int(sys.argv[2]) if len(sys.argv) > 2 else 8080

# Each says whether a judge has a conflict with a project. Here and below, a `judge` is a number.
PATTERNS = {
    "nested": lambda project, judge: judge >= 11 + project**3 * (JUDGES - 9) // PROJECTS**3,
    "band": lambda project, judge: not 0 <= judge - project**2 * 286 // PROJECTS**2 < 16,
    "too few": lambda project, judge: judge < JUDGES - 9,
    "random": lambda project, judge: judge > 10 and random.random() < judge / JUDGES,
}

# Each says whether a judge knows a category.
EXPERTISE = {
    "scarce": lambda category, judge: random.random() < 0.02,
    "nested": lambda category, judge: judge // 6 >= category,
    "nearly all": lambda category, judge: judge % CATEGORIES != category,
}

local = threading.local()


def call(token, method, path, body=None):
    if not hasattr(local, "connection"):
        local.connection = http.client.HTTPConnection("127.0.0.1", PORT, timeout=60)
    headers = {"authorization": f"Bearer {token}", "content-type": "application/json"}
    local.connection.request(method, path, json.dumps(body or {}) if method == "POST" else None, headers)
    reply = local.connection.getresponse()
    text = reply.read()
    assert reply.status < 300 or b"not_enough_judges" in text, (method, path, reply.status, text[:300])
    return json.loads(text) if text else None


def timed(name, *request):
    began = time.monotonic()
    reply = call(*request)
    seconds = time.monotonic() - began
    print(f"  {name}: {seconds:.3f} s", flush=True)
    assert seconds <= 3
    return reply


def add_event():
    return "/events/" + call(ORGANIZER, "POST", "/events", {"name": "Fair"})["id"]


def add_projects(event, count, prefix="P"):
    projects = [{"title": f"{prefix}{n}", "entrants": "E"} for n in range(count)]
    return [call(ORGANIZER, "POST", f"{event}/projects", project)["id"] for project in projects]


def add_judges(event, numbers):
    """Returns each judge's token, under their number."""
    invitations = [call(ORGANIZER, "POST", f"{event}/judges", {"name": f"J{n}"})["invitation"] for n in numbers]
    tokens = [call(invitation, "POST", "/me/token")["token"] for invitation in invitations]
    return dict(zip(numbers, tokens))


def id_of(token):
    return call(token, "GET", "/me")["id"]


def declare_conflicts(projects, tokens, has_conflict):
    def declare(judge):
        for at, project_id in enumerate(projects):
            if has_conflict(at, judge):
                call(tokens[judge], "POST", f"/me/projects/{project_id}/conflict", {"reason": "r" * 200})

    with ThreadPoolExecutor(16) as pool:
        list(pool.map(declare, tokens))

    # This thread's connection has been idle all that while, and the server closes one after five
    # minutes. Once it's closed here too, the next call opens another.
    local.connection.close()


def seats_of(tokens):
    return {
        (judge, seat["project_id"])
        for judge, token in tokens.items()
        for seat in call(token, "GET", "/me/assignments")["assignments"]
    }


def assign_again(event, panel_size, tokens):
    """Returns how many seats moved."""
    before = seats_of(tokens)
    assert "id" in timed("assignment again", ORGANIZER, "POST", f"{event}/assignment", {"panel_size": panel_size})
    return len(before - seats_of(tokens))


def time_late_changes(event, projects, panel_size, tokens):
    """Times a conflict, a dropout and a withdrawal in an assigned event, and then the reports."""
    judge, project_id = min(seats_of(tokens))
    timed("late conflict", tokens[judge], "POST", f"/me/projects/{project_id}/conflict")
    timed("dropout", ORGANIZER, "POST", f"{event}/judges/{id_of(tokens[judge])}/dropout")
    assert timed("withdrawal", ORGANIZER, "POST", f"{event}/projects/{projects[0]}/withdrawal")["panel"] == []
    timed("standings", ORGANIZER, "GET", f"{event}/standings")
    timed("judges", ORGANIZER, "GET", f"{event}/judges")
    progress = timed("progress", ORGANIZER, "GET", f"{event}/progress")
    assert progress["waiting"] + progress["empty"] == (len(projects) - 1) * panel_size


def try_categories(event, projects, panel_size, tokens):
    """Gives categories with the longest names to an event that's been assigned without any."""
    names = [f"{'🌋' * 198}{n:02}" for n in range(CATEGORIES)]
    for name in names:
        call(ORGANIZER, "POST", f"{event}/categories", {"name": name})
    for at, project_id in enumerate(projects):
        name = names[at * CATEGORIES // len(projects)]
        call(ORGANIZER, "POST", f"{event}/projects/{project_id}/category", {"category": name})

    def workloads():
        return sorted(row["waiting"] for row in timed("progress", ORGANIZER, "GET", f"{event}/progress")["judges"])

    even = workloads()
    ids = {judge: id_of(token) for judge, token in tokens.items()}
    for expertise, knows in EXPERTISE.items():
        print(f" with {expertise} experts", flush=True)
        for judge, judge_id in ids.items():
            known = [name for category, name in enumerate(names) if knows(category, judge)]
            call(ORGANIZER, "POST", f"{event}/judges/{judge_id}/categories", {"categories": known})
        assign_again(event, panel_size, tokens)
        assert workloads() == even
        assert assign_again(event, panel_size, tokens) == 0

    time_late_changes(event, projects, panel_size, tokens)


def try_late_judges(has_conflict):
    """Ten judges have all the work, and then the others arrive with their conflicts."""
    event = add_event()
    projects = add_projects(event, PROJECTS)
    early = add_judges(event, range(PANEL_SIZE))
    call(ORGANIZER, "POST", f"{event}/assignment", {"panel_size": PANEL_SIZE})
    late = add_judges(event, range(PANEL_SIZE, JUDGES))
    declare_conflicts(projects, late, has_conflict)
    assert assign_again(event, PANEL_SIZE, early | late) == len(seats_of(late))
    assert assign_again(event, PANEL_SIZE, early | late) == 0
    try_categories(event, projects, PANEL_SIZE, early | late)


def try_chain():
    """Each judge has three projects, which only the next could take. So the first judge's fourth
    has to be passed on by nearly everyone, which is the longest path that the planner can meet."""
    event = add_event()
    projects = add_projects(event, 3 * (JUDGES - 1))
    early = add_judges(event, range(JUDGES - 1))
    has_conflict = lambda project, judge: judge - project // 3 not in (0, 1)
    declare_conflicts(projects, early, has_conflict)
    call(ORGANIZER, "POST", f"{event}/assignment", {"panel_size": 1})
    fourth = add_projects(event, 1, "Late")
    late = add_judges(event, [JUDGES - 1])
    declare_conflicts(projects, late, has_conflict)
    declare_conflicts(fourth, early | late, lambda _, judge: judge != 0)

    # Each judge takes one seat from the one before, and the last takes a second.
    assert assign_again(event, 1, early | late) == JUDGES
    try_categories(event, projects + fourth, 1, early | late)


def try_pattern(has_conflict):
    event = add_event()
    projects = add_projects(event, PROJECTS)
    tokens = add_judges(event, range(JUDGES))
    declare_conflicts(projects, tokens, has_conflict)

    reply = timed("assignment", ORGANIZER, "POST", f"{event}/assignment", {"panel_size": PANEL_SIZE})
    if "short_projects" in reply:
        assert has_conflict is PATTERNS["too few"] and len(reply["short_projects"]) == PROJECTS
        return

    dropout_id = id_of(tokens.pop(0))
    assert "id" in timed("dropout", ORGANIZER, "POST", f"{event}/judges/{dropout_id}/dropout")
    assign_again(event, PANEL_SIZE, tokens)
    time_late_changes(event, projects, PANEL_SIZE, tokens)


random.seed(1)
with tempfile.TemporaryDirectory() as data:
    settings = {"DATA": data, "PORT": str(PORT), "ORGANIZER_TOKENS": f"ann:{ORGANIZER}"}
    server = subprocess.Popen(
        [sys.argv[1]], env=os.environ | settings, stdout=subprocess.PIPE, stderr=subprocess.DEVNULL
    )
    try:
        server.stdout.readline()
        for name, has_conflict in PATTERNS.items():
            print(name, flush=True)
            try_pattern(has_conflict)
            print(f"{name}, with late judges", flush=True)
            try_late_judges(has_conflict)
        print("chain", flush=True)
        try_chain()
    finally:
        server.terminate()
        server.wait()
