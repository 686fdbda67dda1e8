#!/usr/bin/env python3
"""Runs the built server on real sockets, files and time. PROGRAM, PORT and URL say where it is."""
import json
import os
import subprocess
import time
import urllib.error
import urllib.request
from concurrent.futures import ThreadPoolExecutor
from datetime import datetime, timezone

MOST_STEPS, MOST_OPTIONS, MOST_PASSES, MOST_SATELLITES = 500, 50, 2000, 1000
MOST_SHIFTS, LONGEST_LABEL = 1000, 200
token = ""


def start():
    server = subprocess.Popen([os.environ["PROGRAM"]], stdout=subprocess.PIPE)
    assert server.stdout.readline(), "the server didn't start"
    return server


def call(method, path, body=None, status=200):
    headers = {"content-type": "application/json"}
    if token:
        headers["authorization"] = f"Bearer {token}"
    data = None if body is None else json.dumps(body, separators=(",", ":")).encode()
    request = urllib.request.Request(os.environ["URL"] + path, data, headers, method=method)
    try:
        reply = urllib.request.urlopen(request, timeout=60)
    except urllib.error.HTTPError as refusal:
        reply = refusal
    text = reply.read()
    assert reply.status == status, (method, path, reply.status, text[:300])
    return json.loads(text) if text else None


def timestamp(seconds):
    return datetime.fromtimestamp(int(seconds), timezone.utc).isoformat()


def seconds_of(text):
    return datetime.fromisoformat(text.replace("Z", "+00:00")).timestamp()


def timetable(spans):
    return {"passes": [{"station": "Troll", "start": timestamp(a), "end": timestamp(b)} for a, b in spans]}


def roll_out(steps, satellites):
    procedure = call("POST", "/procedures", {"title": "Test", "steps": steps}, 201)
    return call("POST", "/rollouts", {"procedure": procedure["id"], "satellites": satellites}, 201)


def begin_after_a_real_wait():
    """Returns the path of a run whose second step has begun."""
    call("POST", "/satellites", {"name": "aurora"}, 201)
    call("PUT", "/satellites/aurora/passes", timetable([(time.time() - 5, time.time() + 3600)]))
    steps = [
        {"name": "heat", "instruction": "Heat.", "duration_seconds": 5},
        {"name": "open", "instruction": "Open.", "duration_seconds": 5, "wait_before_seconds": 2},
    ]
    run = "/runs/" + roll_out(steps, ["aurora"])["runs"][0]["id"]
    call("POST", run + "/begin", {"step": "heat"})
    held = call("POST", run + "/confirm", {"step": "heat"})
    until = seconds_of(held["advice"]["until"])
    assert round(until - seconds_of(held["as_of"]), 3) == 2
    time.sleep(max(until - time.time(), 0) + 0.01)
    call("POST", run + "/begin", {"step": "open"})
    return run


def carry_a_contact_by_the_most_passes():
    """Every pass is in progress, over its own station with the longest name."""
    def upload(start, end):
        passes = timetable([(start, end)] * MOST_PASSES)
        for i, listed in enumerate(passes["passes"]):
            listed["station"] = str(i).rjust(LONGEST_LABEL, "x")
        call("PUT", "/satellites/boreal/passes", passes)

    call("POST", "/satellites", {"name": "boreal"}, 201)
    upload(time.time(), time.time() + 600)
    steps = [{"name": "open", "instruction": "Open.", "duration_seconds": 5}]
    run = "/runs/" + roll_out(steps, ["boreal"])["runs"][0]["id"]
    call("POST", run + "/begin", {"step": "open"})
    time.sleep(1)  # so that the new passes start after the step began
    now = int(time.time())
    upload(now, now + 900)
    assert seconds_of(call("GET", run)["advice"]["contact_ends"]) == now + 900
    call("POST", run + "/confirm", {"step": "open"})

    # The others carry the contact when one is lost, even through a new timetable.
    run = "/runs/" + roll_out(steps, ["boreal"])["runs"][0]["id"]
    call("POST", run + "/begin", {"step": "open"})
    _, took = timed("POST", "/satellites/boreal/contact/lost", {"station": "0".rjust(LONGEST_LABEL, "x")})
    print(f"losing one of the most stations took {took:.2f} s")
    upload(now, now + 800)
    assert seconds_of(call("GET", run)["advice"]["confirm_before"]) == now + 800
    call("POST", run + "/confirm", {"step": "open"})


def set_shifts(spans, seats):
    shifts = [{"start": timestamp(a), "end": timestamp(b), "seats": seats} for a, b in spans]
    call("PUT", "/roster", {"shifts": shifts})


def timed(method, path, body=None):
    asked = time.monotonic()
    return call(method, path, body), time.monotonic() - asked


def plan_a_constellation():
    """Each satellite has 250 passes and 40 stretches, and there are 20 seats in each of the most shifts."""
    now, hours = int(time.time()), 8 * 3600
    set_shifts([(now + hours * i, now + hours * (i + 1)) for i in range(MOST_SHIFTS)], 20)
    names = [f"planned-{i}" for i in range(MOST_SATELLITES)]
    for i, name in enumerate(names):
        starts = [now + 5 * i + 5700 * orbit for orbit in range(250)]
        call("POST", "/satellites", {"name": name}, 201)
        call("PUT", f"/satellites/{name}/passes", timetable([(a, a + 600) for a in starts]))
    steps = [{"name": f"s{i}", "instruction": "Patch.", "duration_seconds": 120, "safe_before": True} for i in range(40)]
    runs = ["/runs/" + run["id"] for run in roll_out(steps, names)["runs"]]

    plan, took = timed("GET", "/plan?limit=1000")
    print(f"the constellation's plan took {took:.2f} s")
    assert took < 5
    assert plan["total"] == 40 * MOST_SATELLITES and len(plan["stretches"]) == 1000
    assert seconds_of(plan["rollouts"][0]["finish"]) >= now + plan["total"] * 120 / 20

    for run in runs:
        call("POST", run + "/cancel", {"reason": "It was only for the plan."})
    call("DELETE", "/roster", status=204)


def forecast_the_largest_rollout():
    """Every step has the most branches, and only each satellite's last pass is long enough."""
    steps = []
    for i in range(MOST_STEPS):
        targets = [f"s{to}" if to < MOST_STEPS else "end" for to in range(i + 1, i + 1 + MOST_OPTIONS)]
        options = [{"value": f"v{n}", "next": target} for n, target in enumerate(targets)]
        steps.append({
            "name": f"s{i}",
            "instruction": "x" * 2000,
            "duration_seconds": 60,
            "safe_before": True,
            "reading": {"type": "choice", "options": options},
        })

    first = int(time.time()) + 3600
    spans = [(first + 100 * i, first + 100 * i + 30) for i in range(MOST_PASSES - 1)]
    last = first + 100 * MOST_PASSES
    spans.append((last, last + 86400))
    passes = timetable(spans)
    names = [f"satellite-{i}" for i in range(MOST_SATELLITES)]
    for name in names:
        call("POST", "/satellites", {"name": name}, 201)
        call("PUT", f"/satellites/{name}/passes", passes)

    path = "/rollouts/" + roll_out(steps, names)["id"]
    asked = time.monotonic()
    rollout = call("GET", path)
    print(f"the largest forecast took {time.monotonic() - asked:.2f} s")
    assert len(rollout["runs"]) == MOST_SATELLITES
    assert seconds_of(rollout["forecast"]["earliest"]) == last + 60 * MOST_STEPS // MOST_OPTIONS
    assert seconds_of(rollout["forecast"]["latest"]) == last + 60 * MOST_STEPS
    assert len(call("GET", "/satellites?limit=200")["items"]) == 200
    assert len(call("GET", "/satellites/satellite-0/passes")["passes"]) == MOST_PASSES
    return last


def plan_the_largest_rollout(last):
    """Its satellites share one usable pass from `last`, and only the last shift covers that. Returns its id."""
    spans = [(last - 100 * (i + 1), last - 100 * i) for i in range(MOST_SHIFTS - 2)]
    set_shifts(spans + [(0, time.time() + 600), (last, last + 86400)], MOST_SATELLITES // 2)

    # Another satellite is taken through a step while the plan is being worked out.
    with ThreadPoolExecutor() as pool:
        planning = pool.submit(timed, "GET", "/plan")
        time.sleep(1)
        steps = [{"name": "open", "instruction": "Open.", "duration_seconds": 5}]
        run = "/runs/" + roll_out(steps, ["aurora"])["runs"][0]["id"]
        for action in ["/begin", "/confirm"]:
            call("POST", run + action, {"step": "open"})
        assert not planning.done()
        plan, took = planning.result()

    print(f"the largest plan took {took:.2f} s")
    assert plan["total"] == MOST_STEPS * MOST_SATELLITES
    assert seconds_of(plan["rollouts"][0]["finish"]) == last + 2 * 60 * MOST_STEPS
    return plan["rollouts"][0]["id"]


def pause_the_largest_rollout(rollout):
    path = "/rollouts/" + rollout
    _, took = timed("POST", path + "/pause")
    print(f"the largest pause took {took:.2f} s")
    held = {"action": "hold", "reason": "paused", "until": None}
    assert [run["advice"] for run in call("GET", path)["runs"]] == [held] * MOST_SATELLITES
    plan = call("GET", "/plan")
    assert plan["total"] == 0 and plan["rollouts"] == [{"id": rollout, "finish": None}]

    call("POST", path + "/resume")
    assert all(run["advice"]["reason"] == "no_contact" for run in call("GET", path)["runs"])


os.environ.update(ADMIN_NAME="ann", ADMIN_PASSWORD="a long password")
server = start()
try:
    token = call("POST", "/login", {"name": "ann", "password": "a long password"})["token"]
    run = begin_after_a_real_wait()

    # The run's place is really on the disk.
    server.kill()
    server.wait()
    server = start()
    assert call("POST", run + "/confirm", {"step": "open"})["advice"]["action"] == "finished"

    carry_a_contact_by_the_most_passes()
    plan_a_constellation()
    last_pass = forecast_the_largest_rollout()
    largest = plan_the_largest_rollout(last_pass)
    pause_the_largest_rollout(largest)

    server.terminate()
    assert server.wait(10) == 0, "the server didn't stop cleanly"
finally:
    server.kill()
