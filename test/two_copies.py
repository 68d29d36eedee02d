#!/usr/bin/env python3
"""Races orders between two copies of the built server that share a database, and then orders,
reopens and lists the largest sails that it allows."""
import os
import threading
import time
from collections import Counter
from concurrent.futures import ThreadPoolExecutor

from built_server import ADMIN, PORT, call, send, servers_on

ROUNDS = int(os.environ.get("ROUNDS", 20))
PORTS = [PORT, PORT + 1]
SPACE = {"luff_mm": 8000, "leech_mm": 8544, "foot_mm": 3000}
SAIL = {
    "name": "sail", "price_cents": 50_000, "cloth_gsm": 280, "edges": SPACE, "reinforced_areas": [],
    "fittings": {"head": "ring", "tack": "ring", "clew": "ring", "luff": "slides", "foot": "plain"},
}


def race(requests):
    """Sends them at once, to each copy in turn. Returns each one's status, or the code of a 409."""
    start = threading.Barrier(len(requests))

    def run(at):
        start.wait()
        status, reply = send(*requests[at], port=PORTS[at % 2])
        return reply["code"] if status == 409 else status

    with ThreadPoolExecutor(len(requests)) as pool:
        return list(pool.map(run, range(len(requests))))


class Customer:
    def __init__(self, name="Ann", **boat):
        self.id = call(ADMIN, "POST", "/accounts", {"name": name, "role": "customer"})["id"]
        self.token = call(ADMIN, "POST", f"/accounts/{self.id}/token")["token"]
        self.boat_id = call(self.token, "POST", "/boats", {"name": name, "space": SPACE, **boat})["id"]

    def order(self, sail_id, total=50_000, **seen):
        body = {"boat_id": self.boat_id, "sail_id": sail_id, "total_cents": total, **seen}
        return self.token, "POST", "/orders", body

    def placed(self):
        return call(self.token, "GET", "/orders?status=placed")["items"]


def add_sail(**changes):
    return call(ADMIN, "POST", "/sails", {**SAIL, **changes})["id"]


def check_one_sail_for_ten_customers():
    customers, sail_id = [Customer() for _ in range(10)], add_sail()
    outcomes = race([customer.order(sail_id) for customer in customers])
    assert Counter(outcomes) == {201: 1, "sail_taken": 9}, outcomes
    assert [len(customer.placed()) for customer in customers] == [got == 201 for got in outcomes]


def check_ten_sails_for_one_customer():
    customer = Customer()
    outcomes = race([customer.order(add_sail()) for _ in range(10)])
    assert Counter(outcomes) == {201: 5, "too_many_orders": 5} and len(customer.placed()) == 5, outcomes


def check_a_sail_each():
    outcomes = race([Customer().order(add_sail()) for _ in range(20)])
    assert set(outcomes) == {201}, outcomes


def check_order_against_staff():
    customer = Customer(sail_type="main")
    for method, body, if_staff_are_first in [
        ("PUT", {**SAIL, "price_cents": 60_000}, ["quote_changed", 200]),
        ("PUT", {**SAIL, "cloth_gsm": 150}, ["quote_changed", 200]),
        ("PUT", {**SAIL, "sail_type": "jib"}, ["no_match", 200]),
        ("DELETE", None, [404, 204]),
    ]:
        sail_id = add_sail()
        outcomes = race([customer.order(sail_id, cloth_gsm=280), (ADMIN, method, f"/sails/{sail_id}", body)])
        assert outcomes in ([201, "sail_taken"], if_staff_are_first), outcomes


def check_order_against_collection():
    sail_id = add_sail()
    path = f"/orders/{call(*Customer().order(sail_id))['id']}"
    for step in "start", "finish":
        call(ADMIN, "POST", f"{path}/{step}")
    outcomes = race([Customer().order(sail_id), (ADMIN, "POST", f"{path}/collect")])
    assert outcomes in (["sail_taken", 200], [404, 200]), outcomes


def check_cancelling_against_starting():
    customer, sail_id = Customer(), add_sail()
    path = f"/orders/{call(*customer.order(sail_id))['id']}"
    outcomes = race([(customer.token, "POST", f"{path}/cancel"), (ADMIN, "POST", f"{path}/start")])
    assert outcomes in ([200, "wrong_status"], ["wrong_status", 200]), outcomes
    assert call(ADMIN, "GET", f"/sails/{sail_id}")["available"] == (outcomes[0] == 200)


def cancelled_order(customer, sail_id):
    """Returns the request that reopens it."""
    path = f"/orders/{call(*customer.order(sail_id))['id']}"
    call(customer.token, "POST", f"{path}/cancel")
    return ADMIN, "POST", f"{path}/reopen"


def check_reopening_several_for_one_sail():
    customer, sail_id = Customer(), add_sail()
    outcomes = race([cancelled_order(customer, sail_id) for _ in range(6)])
    assert Counter(outcomes) == {200: 1, "sail_taken": 5} and len(customer.placed()) == 1, outcomes

    outcomes = race([cancelled_order(customer, add_sail())] * 4)
    assert Counter(outcomes) == {200: 1, "wrong_status": 3}, outcomes


def check_reopening_against_others():
    customer, rival = Customer(), Customer()
    for rival_request, if_it_is_first in [
        (rival.order, ["sail_taken", 201]),
        (lambda id: (ADMIN, "PUT", f"/sails/{id}", {**SAIL, "cloth_gsm": 300}), ["sail_changed", 200]),
        (lambda id: (ADMIN, "DELETE", f"/sails/{id}"), ["sail_gone", 204]),
    ]:
        sail_id = add_sail()
        outcomes = race([cancelled_order(customer, sail_id), rival_request(sail_id)])
        assert outcomes in ([200, "sail_taken"], if_it_is_first), outcomes
        assert (sail_id in [order["sail"]["id"] for order in customer.placed()]) == (outcomes[0] == 200)


def check_largest_orders():
    """A full page of orders, with the longest names, the most areas and the highest prices."""
    name, highest = "\N{WATER WAVE}" * 100, 100_000_000
    call(ADMIN, "PUT", "/rates", dict.fromkeys(call(ADMIN, "GET", "/rates"), highest))
    customer = Customer(name, space={"luff_mm": 80_000, "leech_mm": 85_440, "foot_mm": 30_000},
                        fittings={"luff": "hanks", "foot": "slides", "tack": "webbing_loop"})
    areas = [
        {"name": name, "uncuttable": True,
         "outline": [{"x_mm": 10_000 + 20 * n, "y_mm": 10_000 + 500 * at + n * n} for n in range(16)]}
        for at in range(32)
    ]

    expected = []
    for at in range(101):
        sail_id = add_sail(name=name, sail_type="main", price_cents=highest, reinforced_areas=areas,
                           edges={"luff_mm": 93_000, "leech_mm": 100_000, "foot_mm": 36_756})
        sail = call(customer.token, "GET", f"/sails/{sail_id}")
        offer = call(customer.token, "GET", f"/boats/{customer.boat_id}/matches/{sail_id}")["offer"]
        seen = {part: offer[part] for part in ("edges", "cloth_gsm", "fittings")}
        order = call(*customer.order(sail_id, offer["quote"]["total_cents"], **seen))
        assert sail.pop("available") and (order["sail"], order["offer"]) == (sail, offer)

        call(ADMIN, "POST", f"/orders/{order['id']}/cancel")
        assert call(ADMIN, "POST", f"/orders/{order['id']}/reopen") == order

        last_step, status = ("collect", "collected") if at % 2 else ("cancel", "cancelled")
        for step in "start", "finish", last_step:
            call(ADMIN, "POST", f"/orders/{order['id']}/{step}")
        expected.append({**order, "status": status})

    started = time.monotonic()
    page = call(customer.token, "GET", "/orders")
    print(f"A page of the largest orders took {time.monotonic() - started:.2f} s")
    assert page["items"] == expected[:100]
    assert call(customer.token, "GET", f"/orders?after={page['next']}") == {"items": expected[100:]}


with servers_on(*PORTS):
    for _ in range(ROUNDS):
        check_one_sail_for_ten_customers()
        check_ten_sails_for_one_customer()
        check_a_sail_each()
        check_order_against_staff()
        check_order_against_collection()
        check_cancelling_against_starting()
        check_reopening_several_for_one_sail()
        check_reopening_against_others()
    check_largest_orders()
