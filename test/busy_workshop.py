#!/usr/bin/env python3
"""Runs the built server on the largest workshops that README.md gives limits for.

It asks what to buy for 1,000 boards and 20 jobs of 200 pieces, and lists that. Then, with 2,000
boards of one stock and ten jobs of the largest size, it checks their plans against a plain version
of the rule, and cuts the first board. A joiner makes and undoes the cut that has the most pieces
that any can. It opens a plan that has 2,000 more boards to try releasing. Last, it asks for a board
when every other cut that may be tried would cost a piece too.
"""
import random
import time

from workshop import FOREMAN, OAK, add_joiner, call, running_server, sign_in

KERF = 3
SHORTEST_OFFCUT = 300
JOINER = {"email": "tom@example.com", "password": "another-password"}


def timed(what, export, **arguments):
    started = time.monotonic()
    reply = call(export, **arguments)
    print(f"{what} took {time.monotonic() - started:.2f} s.")
    return reply


def list_boards(stock, lengths, is_reserved=False):
    numbers = []
    for first in range(0, len(lengths), 100):
        tally = " ".join(map(str, lengths[first : first + 100]))
        delivery = {"stock": stock, "lengths": tally, "place": "", "is_reserved": is_reserved}
        numbers += call("rack/add", delivery=delivery)
    return dict(zip(numbers, lengths))


def add_job(stock, lengths, quantity, seat_count=0):
    job = call("jobs/add", details={"name": "Cathedral", "due": None})
    for i, length in enumerate(lengths):
        order = {"name": "Part", "stock": stock, "length": length, "quantity": quantity}
        call("parts/add", job=job, order={**order, "is_seat": i < seat_count})
    return job, lengths * quantity


def sell(lengths):
    typed = {"lengths": " ".join(map(str, lengths))}
    call("workshop/set_sold", change={"was": call("workshop/sold"), "now": typed})


def set_kerf(kerf):
    saw = call("workshop/settings")
    call("workshop/update", change={"was": saw, "now": {**saw, "kerf": kerf}})


def close_jobs():
    for job in call("jobs/list"):
        call("jobs/set_closed", seen=job["heading"], is_closed=True)


def check_buying(chance):
    pine = {**OAK, "wood": "Pine"}
    for count, is_reserved in [(800, False), (200, True)]:
        list_boards(pine, [chance.randint(2000, 12000) for _ in range(count)], is_reserved)
    for _ in range(20):
        add_job(pine, [chance.randint(100, 4800) for _ in range(20)], 10, seat_count=5)
    sell(range(2400, 5101, 300))

    [purchase] = timed("To buy", "buying/list")
    [best] = [choice for choice in purchase["choices"] if choice["is_best"]]
    list_boards(pine, [best["length"]] * (best["count"] - 1))
    assert call("buying/list") != []
    list_boards(pine, [best["length"]])
    assert call("buying/list") == []
    close_jobs()


def check_slowest_buying(chance):
    # No short length will do, and each trial only finds that out at the very last pieces.
    yew = {**OAK, "wood": "Yew"}
    list_boards(yew, [7000] * 998 + [7600, 15000])
    for _ in range(19):
        add_job(yew, [chance.randint(1010, 1300) for _ in range(20)], 10)
    add_job(yew, [1100] * 197 + [7450, 7600, 7600], 1)
    sell([*range(2000, 2009), 15000])

    [purchase] = timed("To buy, with all the retries that it may make,", "buying/list")
    assert purchase["choices"] == [{"length": 15000, "count": 1, "is_best": True}]
    close_jobs()


def plain_plan(rack, pieces):
    """Returns the pieces for each board, and leaves the rack as the next job will find it."""
    plan = {}
    for piece in sorted(pieces, reverse=True):
        fitting = [(length, number) for number, length in rack.items() if length >= piece]
        if fitting:
            length, number = min(fitting)
            rack[number] = max(0, length - piece - KERF)
            plan.setdefault(number, []).append(piece)
    for number in plan:
        if rack[number] < SHORTEST_OFFCUT:
            del rack[number]
    return plan


def check_workshop(chance):
    rack = list_boards(OAK, [chance.randint(300, 6000) for _ in range(2000)])
    jobs = [add_job(OAK, [chance.randint(100, 4000) for _ in range(8)], 250) for _ in range(10)]
    for job, pieces in jobs:
        cuts = [planned["cut"] for planned in timed("A plan", "plans/of_job", job=job)["cuts"]]
        plan = {cut["board"]: [piece["length"] for piece in cut["pieces"]] for cut in cuts}
        assert plan == plain_plan(rack, pieces)
    assert timed("To buy, past its limit,", "buying/list")[0].get("choices") is None

    cut = call("plans/of_job", job=jobs[0][0])["cuts"][0]["cut"]
    if question := timed("Taking a board", "sawing/take_board", seen=cut):
        assert call("sawing/take_board", seen=cut, accepted=question["cost"]) is None
    call("sawing/confirm", ticket_id=call("sawing/mine")["id"])
    assert call("boards/one", number=cut["board"])["board"]["length"] == cut["leftover"]


def check_largest_cut():
    set_kerf(0)
    ash = {**OAK, "wood": "Ash"}
    call("rack/add", delivery={"stock": ash, "lengths": "15000", "place": "", "is_reserved": False})
    job = call("jobs/add", details={"name": "Blocks", "due": None})
    for _ in range(30):
        order = {"name": "Block", "stock": ash, "length": 20, "quantity": 25, "is_seat": False}
        call("parts/add", job=job, order=order)
    add_joiner("Tom", JOINER)
    sign_in(JOINER)
    call("sawing/take_board", seen=call("plans/of_job", job=job)["cuts"][0]["cut"])
    ticket = call("sawing/mine")

    started = time.monotonic()
    call("sawing/confirm", ticket_id=ticket["id"])
    print(f"Confirming 750 pieces took {time.monotonic() - started:.3f} s.")
    assert [part["cut_count"] for part in call("parts/of_job", job=job)] == [25] * 30

    board = ticket["cut"]["board"]
    cut_id = timed("Finding the cut to undo", "history/cut_to_undo", board=board)
    timed("Undoing 750 pieces", "history/undo", board=board, cut_id=cut_id)
    assert [part["cut_count"] for part in call("parts/of_job", job=job)] == [0] * 30
    assert call("boards/one", number=board)["board"]["length"] == 15000
    sign_in(FOREMAN)


def check_advice():
    elm = {**OAK, "wood": "Elm"}
    delivery = {"stock": elm, "lengths": "100x4000", "place": "", "is_reserved": True}
    boards = [number for _ in range(20) for number in call("rack/add", delivery=delivery)]
    job = call("jobs/add", details={"name": "Minster", "due": None})
    for length, quantity in [(1500, 500)] * 3 + [(3900, 250), (2450, 250)]:
        order = {"name": "Part", "stock": elm, "length": length, "quantity": quantity}
        call("parts/add", job=job, order={**order, "is_seat": length == 1500})

    # The seats fill 750 boards. A 3900 would take any other, so each is tried in vain for a 2450.
    started = time.monotonic()
    reasons = [line["obstacle"] for line in call("plans/of_job", job=job)["shortages"]]
    print(f"A plan that tried all the releases it may took {time.monotonic() - started:.2f} s.")
    assert reasons == [{"reserved": {"board": boards[750], "count": 1}}, "only_reserved"]


def check_slowest_question(chance):
    close_jobs()
    set_kerf(KERF)

    # In each of 100 sections, taking the 3600 first costs the second job its 900. Those have the
    # lower numbers, so the tries run out before any 2700 is reached.
    sections = [{**OAK, "wood": "Lime", "width": 100 + i} for i in range(100)]
    longs = [number for stock in sections for number in list_boards(stock, [3600])]
    for stock in sections:
        list_boards(stock, [2700])
    (first, _), (second, _) = add_job(OAK, [], 1), add_job(OAK, [], 1)
    for stock in sections:
        for job, length in [(first, 1500), (first, 1200), (second, 1800), (second, 900)]:
            order = {"name": "Part", "stock": stock, "length": length, "quantity": 1}
            call("parts/add", job=job, order={**order, "is_seat": False})
    for _ in range(18):
        add_job(OAK, [chance.randint(100, 1500) for _ in range(20)], 10)

    cuts = [planned["cut"] for planned in call("plans/of_job", job=first)["cuts"]]
    [cut] = [cut for cut in cuts if cut["board"] == longs[0]]
    question = timed("A question that tried all the cuts it may", "sawing/take_board", seen=cut)
    [loss] = question["cost"].values()
    assert (loss["job"]["number"], loss["length"], loss["count"]) == (second, 900, 1)
    assert question.get("cut_first") is None and call("sawing/mine") is None
    assert timed("Going on", "sawing/take_board", seen=cut, accepted=question["cost"]) is None
    assert call("sawing/mine")["cut"] == cut


with running_server():
    check_buying(random.Random(1))
    check_slowest_buying(random.Random(1))
    check_workshop(random.Random(1))
    check_largest_cut()
    check_advice()
    check_slowest_question(random.Random(1))
