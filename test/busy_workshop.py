#!/usr/bin/env python3
"""Runs the built server with 2,000 boards of one stock and ten jobs of the largest size.

It checks one whole plan against a plain version of the rule, and then cuts its first board. It
makes the cut that has the most pieces that any can. Last, it opens a plan that has 2,000 more
boards to try releasing.
"""
import http.cookiejar
import json
import os
import random
import subprocess
import time
import urllib.request

OAK = {"wood": "Oak", "thickness": 32, "width": 280}
KERF = 3
FOREMAN = {"email": "foreman@example.com", "password": "a-long-password"}
browser = urllib.request.build_opener(
    urllib.request.ProxyHandler({}), urllib.request.HTTPCookieProcessor(http.cookiejar.CookieJar())
)


def call(export, **arguments):
    request = urllib.request.Request(
        f"{os.environ['URL']}/_calls/{export}",
        json.dumps(arguments).encode(),
        {"content-type": "application/json", "origin": os.environ["URL"]},
    )
    with browser.open(request, timeout=60) as reply:
        return json.loads(reply.read() or "null")


def wait_for_server():
    for _ in range(300):
        try:
            return browser.open(f"{os.environ['URL']}/healthz").close()
        except OSError:
            time.sleep(0.1)
    raise SystemExit("The server didn't start.")


def fill_rack(chance):
    rack = {}
    for _ in range(20):
        lengths = [chance.randint(300, 6000) for _ in range(100)]
        tally = " ".join(map(str, lengths))
        delivery = {"stock": OAK, "lengths": tally, "place": "", "is_reserved": False}
        rack.update(zip(call("rack/add", delivery=delivery), lengths))
    return rack


def add_job(chance):
    job = call("jobs/add", details={"name": "Cathedral", "due": None})
    lengths = [chance.randint(100, 4000) for _ in range(8)]
    for length in lengths:
        order = {"name": "Rail", "stock": OAK, "length": length, "quantity": 250, "is_seat": False}
        call("parts/add", job=job, order=order)
    return job, lengths * 250


def plain_plan(rack, pieces):
    left, plan = dict(rack), {}
    for piece in sorted(pieces, reverse=True):
        fitting = [(length, number) for number, length in left.items() if length >= piece]
        if fitting:
            length, number = min(fitting)
            left[number] = max(0, length - piece - KERF)
            plan.setdefault(number, []).append(piece)
    return plan


def check_workshop():
    call("account/sign_in", **FOREMAN)
    chance = random.Random(1)
    rack = fill_rack(chance)
    job, pieces = [add_job(chance) for _ in range(10)][0]

    started = time.monotonic()
    cuts = [planned["cut"] for planned in call("plans/of_job", job=job)["cuts"]]
    print(f"A plan of {len(cuts)} boards took {time.monotonic() - started:.2f} s.")
    plan = {cut["board"]: [piece["length"] for piece in cut["pieces"]] for cut in cuts}
    assert plan == plain_plan(rack, pieces)

    call("sawing/take_board", seen=cuts[0])
    call("sawing/confirm", ticket_id=call("sawing/mine")["id"])
    assert call("boards/one", number=cuts[0]["board"])["board"]["length"] == cuts[0]["leftover"]


def check_largest_cut():
    saw = call("workshop/settings")
    call("workshop/update", change={"was": saw, "now": {**saw, "kerf": 0}})
    ash = {**OAK, "wood": "Ash"}
    call("rack/add", delivery={"stock": ash, "lengths": "15000", "place": "", "is_reserved": False})
    job = call("jobs/add", details={"name": "Blocks", "due": None})
    for _ in range(30):
        order = {"name": "Block", "stock": ash, "length": 20, "quantity": 25, "is_seat": False}
        call("parts/add", job=job, order=order)
    call("sawing/take_board", seen=call("plans/of_job", job=job)["cuts"][0]["cut"])
    ticket = call("sawing/mine")

    started = time.monotonic()
    call("sawing/confirm", ticket_id=ticket["id"])
    print(f"Confirming 750 pieces took {time.monotonic() - started:.3f} s.")
    assert [part["cut_count"] for part in call("parts/of_job", job=job)] == [25] * 30


def check_advice():
    elm = {**OAK, "wood": "Elm"}
    delivery = {"stock": elm, "lengths": "100x4000", "place": "", "is_reserved": True}
    boards = [number for _ in range(20) for number in call("rack/add", delivery=delivery)]
    job = call("jobs/add", details={"name": "Minster", "due": None})
    for length, quantity in [(1500, 500)] * 3 + [(3900, 250), (2450, 250)]:
        order = {"name": "Part", "stock": elm, "length": length, "quantity": quantity}
        call("parts/add", job=job, order={**order, "is_seat": length == 1500})

    # The seats fill 750 boards. A 3900 would take any other, so each is tried in vain for a 2450.
    started = time.monotonic()
    reasons = [line["obstacle"] for line in call("plans/of_job", job=job)["shortages"]]
    print(f"A plan that tried all the releases it may took {time.monotonic() - started:.2f} s.")
    assert reasons == [{"reserved": {"board": boards[750], "count": 1}}, "only_reserved"]


settings = {"ADMIN_EMAIL": FOREMAN["email"], "ADMIN_PASSWORD": FOREMAN["password"]}
server = subprocess.Popen([os.environ["PROGRAM"]], env={**os.environ, **settings})
try:
    wait_for_server()
    check_workshop()
    check_largest_cut()
    check_advice()
finally:
    server.terminate()
    server.wait()
