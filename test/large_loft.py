#!/usr/bin/env python3
"""Stocks the built server with many sails, some as large and detailed as it allows, and checks
every match against geometry that's worked out here, in floats, from the edge lengths alone."""
import itertools
import math
import os
import random
import time
from concurrent.futures import ThreadPoolExecutor

from built_server import ADMIN, PORT, call, servers_on

ORDINARY_SAILS = int(os.environ.get("ORDINARY_SAILS", 1000))
LARGEST_SAILS = int(os.environ.get("LARGEST_SAILS", 100))
CROWDED_SAILS = int(os.environ.get("CROWDED_SAILS", 600))
ENDS = {"luff": ("tack", "head"), "leech": ("head", "clew"), "foot": ("tack", "clew")}
rng = random.Random(1)


def corners(edges):
    luff, leech, foot = edges["luff_mm"], edges["leech_mm"], edges["foot_mm"]
    y = (luff**2 + foot**2 - leech**2) / (2 * luff)
    return {"tack": 0j, "head": luff * 1j, "clew": complex(math.sqrt(foot**2 - y**2), y)}


def distance_left(start, end, point):
    return ((point - start) / (end - start)).imag * abs(end - start)


def random_edges(luff):
    foot = int(luff * rng.uniform(0.3, 0.45))
    leech = abs(luff - foot * 1j ** rng.uniform(0.85, 1.03))
    return {"luff_mm": luff, "leech_mm": round(leech), "foot_mm": foot}


def random_area(edges, point_count):
    shape, weights = corners(edges), [rng.uniform(0.1, 1) for _ in range(3)]
    centre = sum(corner * weight for corner, weight in zip(shape.values(), weights)) / sum(weights)
    ring = [centre + edges["foot_mm"] / 50 * 1j ** (4 * n / point_count) for n in range(point_count)]
    return uncuttable(ring)


def uncuttable(points):
    outline = [{"x_mm": round(point.real), "y_mm": round(point.imag)} for point in points]
    return {"name": "patch", "uncuttable": True, "outline": outline}


def bands(edges, corner, count):
    """Overlapping bands right across the sail, from the corner to the edge opposite it."""
    shape = corners(edges)
    near = shape.pop(corner)
    start, end = (far - near for far in shape.values())
    across = [start + (end - start) * n / 7 for n in range(8)]
    depths = [(0.02 + 0.95 * n / count, 0.025 + 0.95 * (n + 1) / count) for n in range(count)]
    return [
        uncuttable([near + low * way for way in across] + [near + high * way for way in across[::-1]])
        for low, high in depths
    ]


def chain(edges, corner, count):
    """Narrow patches end to end, from the corner toward some place on the edge opposite it."""
    shape = corners(edges)
    near = shape.pop(corner)
    start, end = (far - near for far in shape.values())
    step = (start + (end - start) * rng.uniform(0.3, 0.7)) * 0.9 / count
    oval = [complex(point.real / 2, point.imag / 100) for point in (1j ** (n / 4) for n in range(16))]
    return [uncuttable([near + step * (n + 0.7 + point) for point in oval]) for n in range(count)]


def add_random_sail(luff, area_count, point_count):
    edges = random_edges(luff)
    return add_sail(edges, [random_area(edges, point_count) for _ in range(area_count)])


def add_sail(edges, areas):
    return call(ADMIN, "POST", "/sails", {
        "name": "sail", "price_cents": rng.randrange(100_000_001), "cloth_gsm": 280, "edges": edges,
        "fittings": {"head": "ring", "tack": "ring", "clew": "ring", "luff": "slides", "foot": "plain"},
        "reinforced_areas": areas,
    })


def check_cut(cut, finished, sail, space):
    shape, marks = corners(sail["edges"]), []
    kept = shape[cut["kept_corner"]]
    for mark in cut["from"], cut["to"]:
        (far,) = [shape[end] for end in ENDS[mark["edge"]] if end != cut["kept_corner"]]
        along, whole = mark["from_kept_corner_mm"], sail["edges"][mark["edge"] + "_mm"]
        assert 0 < along <= whole and finished[mark["edge"] + "_mm"] == along
        marks.append(kept + (far - kept) * along / whole)

    assert abs(abs(marks[0] - marks[1]) - finished[cut["new_edge"] + "_mm"]) <= 0.5001

    # The cloth that's really left has an edge that isn't rounded, which adds a little to the 3.5 mm.
    cloth = corners({**finished, cut["new_edge"] + "_mm": abs(marks[0] - marks[1])})
    assert cloth["head"].imag <= space["head"].imag + 0.5001
    assert distance_left(space["tack"], space["clew"], cloth["clew"]) > -4
    assert distance_left(space["clew"], space["head"], cloth["clew"]) > -4

    for area in sail["reinforced_areas"]:
        gaps = [distance_left(*marks, complex(p["x_mm"], p["y_mm"])) for p in area["outline"]]
        assert min(gaps) > 4 or max(gaps) < -4, (cut, area)


def cost_of(line, rates):
    if line["work"] == "corner_fitting":
        return rates[line["fitting"] + "_cents"]
    if line["work"] == "edge_fitting":
        return rates[line["fitting"] + "_cents_per_metre"] * line["length_mm"] / 1000
    return rates["cut_cents"] + rates["cut_cents_per_metre"] * line["length_mm"] / 1000


def area_m2(edges):
    half = sum(edges.values()) / 2
    return math.sqrt(half * math.prod(half - length for length in edges.values())) / 1e6


def raises_that_fit(edges, space_edges):
    """Those that bring the uncut sail right inside the space, with no allowance."""
    clew, space = corners(edges)["clew"], corners(space_edges)
    return [
        mm for mm in range(min(100, space_edges["luff_mm"] - edges["luff_mm"]) + 1)
        if distance_left(space["tack"], space["clew"], clew + mm * 1j) >= 0
        and distance_left(space["clew"], space["head"], clew + mm * 1j) >= 0
    ]


def check_match(match, sail, boat, rates):
    quote, space, finished = match["quote"], corners(boat["space"]), corners(match["edges"])
    costs = [line["cost_cents"] for line in quote["alterations"]]
    assert quote["total_cents"] == sail["price_cents"] + sum(costs)
    assert all(abs(line["cost_cents"] - cost_of(line, rates)) <= 0.5 for line in quote["alterations"])
    assert match["fittings"] == {**sail["fittings"], "luff": "hanks"}
    assert match["kind"] == ("recut" if "cut" in match else "new_fittings")

    # Rounding a clew by half a millimetre changes an area by a quarter of the luff.
    area, room = area_m2(match["edges"]), area_m2(boat["space"])
    area_error, room_error = (edges["luff_mm"] / 4e6 for edges in (match["edges"], boat["space"]))
    assert abs(match["area_m2"] - area) <= 0.005 + area_error
    assert match["fill_percent"] <= 100 * (area + area_error) / (room - room_error)
    assert match["fill_percent"] + 1 > 100 * (area - area_error) / (room + room_error)

    # The server allows 2 mm, between two clews that it has rounded.
    raised = match.get("raised_mm", 0)
    clew = finished["clew"] + raised * 1j
    assert match["edges"]["luff_mm"] + raised <= boat["space"]["luff_mm"]
    assert distance_left(space["tack"], space["clew"], clew) > -3.5
    assert distance_left(space["clew"], space["head"], clew) > -3.5

    enough = raises_that_fit(sail["edges"], boat["space"])
    if match["kind"] == "recut":
        assert "raised_mm" not in match and not enough
        check_cut(match["cut"], match["edges"], sail, space)
    else:
        assert match["edges"] == sail["edges"] and raised <= min(enough, default=100)


def check_boat(luff, stock):
    boat = call(ADMIN, "POST", "/boats", {
        "name": "boat", "space": random_edges(luff), "min_fill_percent": 1, "fittings": {"luff": "hanks"},
    })
    path = f"/boats/{boat['id']}/matches?limit=200"
    started = time.monotonic()
    total = call(ADMIN, "GET", path)["total"]
    print(f"A {luff} mm luff has {total} matches, found in {time.monotonic() - started:.2f} s")

    with ThreadPoolExecutor(6) as pool:
        pages = pool.map(lambda at: call(ADMIN, "GET", f"{path}&offset={at}"), range(0, total, 200))
    matches = [match for page in pages for match in page["items"]]
    totals = [match["quote"]["total_cents"] for match in matches]
    assert len({match["sail_id"] for match in matches}) == total and totals == sorted(totals)
    assert any(match["kind"] == "recut" for match in matches)
    rates = call(ADMIN, "GET", "/rates")
    for match in matches:
        check_match(match, stock[match["sail_id"]], boat, rates)
    return matches


def seconds_to_match(boat, sail):
    """The fastest of several tries, which a busy machine affects least."""
    times = []
    for _ in range(7):
        started = time.monotonic()
        call(ADMIN, "GET", f"/boats/{boat['id']}/matches/{sail['id']}")
        times.append(time.monotonic() - started)
    call(ADMIN, "DELETE", f"/sails/{sail['id']}")
    return min(times)


def check_time_grows_with_areas():
    """Eight times the areas take at most about eight times as long, in any layout and any order."""
    orders = [list, lambda areas: areas[::-1], lambda areas: rng.sample(areas, len(areas))]
    for layout, corner, order in itertools.product([bands, chain], ["tack", "head", "clew"], orders):
        edges = random_edges(rng.randrange(9000, 16_000))
        space = random_edges(rng.randrange(7000, 8500))
        boat = call(ADMIN, "POST", "/boats", {"name": "boat", "space": space, "min_fill_percent": 1})
        few, many = (seconds_to_match(boat, add_sail(edges, order(layout(edges, corner, count))))
                     for count in (4, 32))
        assert many <= 12 * few, f"{layout.__name__} from the {corner}: {many / few:.0f} times as long"


def check_crowded_stock():
    """Sails that can't be cut anywhere don't keep a customer from the ones that can."""
    boat = call(ADMIN, "POST", "/boats", {"name": "boat", "space": random_edges(8000)})
    path = f"/boats/{boat['id']}/matches"
    before = call(ADMIN, "GET", path)
    for _ in range(CROWDED_SAILS):
        edges = random_edges(12_000)
        add_sail(edges, bands(edges, "tack", 32))

    started = time.monotonic()
    assert call(ADMIN, "GET", path) == before and before["total"] > 0
    print(f"With {CROWDED_SAILS} crowded sails too, it took {time.monotonic() - started:.2f} s")


with servers_on(PORT):
    sails = [add_random_sail(rng.randrange(5000, 16_000), 6, 4) for _ in range(ORDINARY_SAILS)]
    sails += [add_random_sail(88_000, 32, 16) for _ in range(LARGEST_SAILS)]
    stock = {sail["id"]: sail for sail in sails}
    matches = check_boat(8000, stock) + check_boat(70_000, stock)
    assert any("raised_mm" in match for match in matches)
    check_time_grows_with_areas()
    check_crowded_stock()
