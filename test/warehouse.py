#!/usr/bin/env python3
"""Runs two copies of the built server on one database, with a warehouse of 6,000 items.

Technicians plan orders on both at once, including one of the largest size. Each packing list is
then checked against what was recorded, and so is the wishlist's promise to a donor. Last, they
try three orders' desks at once, and ship those.
"""
import json
import os
import random
import subprocess
import time
import urllib.error
import urllib.request
from concurrent.futures import ThreadPoolExecutor

TOKEN = "a token for this script alone"
PORTS = [int(os.environ["PORT"]), int(os.environ["PORT"]) + 1]
RESOLUTIONS = ["1024x768", "1280x1024", "1366x768", "1920x1080", "2560x1440"]
OUTPUTS = ["vga", "hdmi", "displayport", "dvi_d", "dvi_i", "usb_c", "mini_displayport", "dms_59"]
INPUTS = ["vga", "dvi_d", "hdmi", "displayport"]
RARE = ["mini_hdmi", "micro_hdmi", "mini_vga", "mini_dvi"]
rng = random.Random(1)


def call(method, path, body=None, copy=0):
    request = urllib.request.Request(
        f"http://127.0.0.1:{PORTS[copy]}{path}",
        method=method,
        data=None if body is None else json.dumps(body).encode(),
        headers={"authorization": f"Bearer {TOKEN}", "content-type": "application/json"},
    )
    with urllib.request.urlopen(request, timeout=60) as reply:
        return None if reply.status == 204 else json.load(reply)


def wait_until_listening(copy):
    for _ in range(600):
        try:
            return call("GET", "/orders", copy=copy)
        except OSError:
            time.sleep(0.1)
    raise SystemExit("the server didn't start")


def end(connector, gender, direction):
    return {"connector": connector, "gender": gender, "direction": direction}


def random_item(kind):
    needs_power = kind != "adapter"
    if kind != "adapter" and rng.random() < 0.2:  # Oddities make for hundreds of different models.
        direction = "output" if kind == "computer" else "input"
        ends = [end(c, "socket", direction) for c in rng.sample(OUTPUTS + RARE, rng.randint(1, 3))]
    elif kind == "computer":
        ends = [end(c, "socket", "output") for c in rng.sample(OUTPUTS, rng.randint(1, 3))]
    elif kind == "screen":
        ends = [end(c, "socket", "input") for c in rng.sample(INPUTS, rng.randint(1, 2))]
    elif rng.random() < 0.6:
        gender = rng.choice(["plug", "plug", "plug", "socket"])
        ends = [end(rng.choice(INPUTS), gender, "both") for _ in range(2)]
    else:
        ends = [end(rng.choice(OUTPUTS), "plug", "input"), end(rng.choice(INPUTS), "socket", "output")]
        needs_power = rng.random() < 0.3
    resolution = rng.choice(RESOLUTIONS)
    return {"kind": kind, "label": kind, "ends": ends, "resolution": resolution, "needs_power": needs_power}


def sides(resolution):
    return [int(side) for side in resolution.split("x")]


def pixels(resolution):
    width, height = sides(resolution)
    return width * height


def has_end(item, name, direction):
    return any(
        f"{e['connector']} {e['gender']}" == name and e["direction"] in (direction, "both")
        for e in item["ends"]
    )


def check_desk(desk, order, items):
    lines = desk["pieces"]
    parts = [items[line["item_id"]] for line in lines]
    assert [part["kind"] for part in parts] == ["computer"] + ["adapter"] * (len(parts) - 2) + ["screen"]
    for at in range(1, len(lines)):
        near, far = lines[at - 1]["joins_next_by"], lines[at]["joins_previous_by"]
        assert has_end(parts[at - 1], near, "output") and has_end(parts[at], far, "input")
        is_one_kind = near.split()[0] == far.split()[0] and near != far
        assert is_one_kind or {near, far} == {"dvi_d plug", "dvi_i socket"}
    assert [line["resolution"] for line in lines] == [part["resolution"] for part in parts]
    weakest = min(pixels(part["resolution"]) for part in parts)
    assert pixels(desk["resolution"]) == weakest
    for part in parts:
        assert all(has >= asked for has, asked in zip(sides(part["resolution"]), sides(order["min_resolution"])))
    assert desk["outlets"] == sum(part["needs_power"] for part in parts)
    assert order["outlets_per_desk"] is None or desk["outlets"] <= order["outlets_per_desk"]


def ids_of(desk):
    return [line["item_id"] for line in desk["pieces"]] if desk else []


def try_on_bench(order, desk, items):
    """Fails a desk until it has no dead item or is taken apart, and returns the ids that passed."""
    path, copy = f"/orders/{order['id']}/desks/{desk['number']}", desk["number"] % 2
    while desk:
        had = set(ids_of(desk))
        dead = {id for id in had if id % 7 == 0}
        if not dead:
            return ids_of(call("POST", f"{path}/pass", {"items": list(had)}, copy))
        repair = call("POST", f"{path}/fail", {"broken": list(dead)}, copy)
        desk = repair["desk"]
        assert not dead & set(ids_of(desk))
        assert repair["take_from_bin"] == sorted(set(ids_of(desk)) - had)
        assert repair["return_to_bin"] == sorted(had - dead - set(ids_of(desk)))
        if desk:
            check_desk(desk, order, items)
    return []


def run(pool):
    def record(bodies):
        return {item["id"]: item for item in pool.map(lambda body: call("POST", "/items", body), bodies)}

    def place(desks):
        body = {
            "school": "A school",
            "desks_wanted": desks,
            "min_resolution": rng.choice(RESOLUTIONS[:4]),
            "outlets_per_desk": rng.randint(2, 3),
        }
        return call("POST", "/orders", body)

    def plan(order):
        return call("POST", f"/orders/{order['id']}/plan", copy=order["id"] % 2)["desks_added"]

    kinds = ["computer"] * 2500 + ["screen"] * 2500 + ["adapter"] * 1000
    items = record([random_item(kind) for kind in kinds])
    orders = [place(40) for _ in range(7)] + [place(1000)]
    added = sum(pool.map(plan, orders))
    assert added > 280

    orders += [place(40) for _ in range(12)]
    wishlist = call("GET", "/wishlist")
    added += sum(map(plan, orders))
    assert wishlist["desks_missing"] == sum(order["desks_wanted"] for order in orders) - added

    assert wishlist["is_complete"]
    wish = wishlist["wishes"][0]
    gift = {name: wish[name] for name in ["ends", "resolution", "needs_power"]}
    items |= record([{"kind": "adapter", "label": "A gift", **gift}] * wish["quantity"])
    assert sum(map(plan, orders)) == wish["desks"]

    packed, desk_count = [], 0
    for order in orders:
        desks = call("GET", f"/orders/{order['id']}/packing-list")["desks"]
        assert len(desks) <= order["desks_wanted"]
        desk_count += len(desks)
        for desk in desks:
            check_desk(desk, order, items)
            packed += [line["item_id"] for line in desk["pieces"]]
    assert desk_count == added + wish["desks"] and len(packed) == len(set(packed))
    print(f"{desk_count} desks from {len(packed)} items")

    def desks_of(order):
        return call("GET", f"/orders/{order['id']}/packing-list")["desks"]

    leaving = [order for order in orders if 0 < len(desks_of(order)) <= 40][:3]
    bench = [(order, desk, items) for order in leaving for desk in desks_of(order)]
    passed = [ids for ids in pool.map(lambda job: try_on_bench(*job), bench) if ids]
    shipped = [call("POST", f"/orders/{order['id']}/ship") for order in leaving]
    assert [ids_of(desk) for order in leaving for desk in desks_of(order)] == passed
    assert sum(order["desks_passed"] for order in shipped) == len(passed)
    print(f"{len(passed)} of {len(bench)} desks passed")


def main(run):
    servers = [
        subprocess.Popen(
            [os.environ["PROGRAM"]],
            env={**os.environ, "PORT": str(port), "ADMIN_TOKEN": TOKEN},
            stderr=open(f"server-{port}.log", "w"),
        )
        for port in PORTS
    ]
    try:
        for copy in range(len(servers)):
            wait_until_listening(copy)
        with ThreadPoolExecutor(8) as pool:
            run(pool)
    except urllib.error.HTTPError as error:
        raise SystemExit(f"{error.url}: {error.code} {error.read().decode()}")
    finally:
        for server in servers:
            server.terminate()
            server.wait()


if __name__ == "__main__":
    main(run)
