#!/usr/bin/env python3
"""Asks the built server for the wishlist of 10,000 items of every kind, with 50 orders waiting.

It has 10 s to answer, and what it says has to come true.
"""
from harness import INPUTS, OUTPUTS, RARE, call, donate, end, place, record, rng, timed, with_servers

CONNECTORS = sorted(set(INPUTS + OUTPUTS + RARE))
COMMON = "1024x768 1280x720 1280x800 1280x1024 1366x768 1440x900 1600x900 1680x1050 1920x1080".split()


def varied_item(kind):
    if kind == "adapter":
        directions = rng.choice([["both", "both"], ["input", "output"]])
        ends = [end(rng.choice(CONNECTORS), rng.choice(["plug", "socket"]), way) for way in directions]
    else:
        direction = "output" if kind == "computer" else "input"
        ends = [end(rng.choice(CONNECTORS), "socket", direction) for _ in range(rng.randint(1, 2))]
    needs_power = kind != "adapter" or rng.random() < 0.15
    return {"kind": kind, "label": kind, "ends": ends, "resolution": rng.choice(COMMON), "needs_power": needs_power}


def random_order(resolution):
    return place(outlets=rng.choice([2, 3, None]), desks=rng.randint(20, 120), resolution=resolution)


def plan_all(orders):
    return [call("POST", f"/orders/{order['id']}/plan") for order in orders]


def check_wishlist(pool, resolutions, donated):
    """Places an order for each resolution, and donates the wish at this position. It leaves the bin as it was."""
    orders = [random_order(resolution) for resolution in resolutions]
    seconds, wishlist = timed("GET", "/wishlist")
    wishes = wishlist["wishes"]
    print(f"a wishlist of {len(wishes)} wishes took {seconds:.2f} s, and is_complete is {wishlist['is_complete']}")
    assert seconds < 10 and (wishlist["is_complete"] or seconds > 8)
    assert [wish["desks"] for wish in wishes] == sorted((wish["desks"] for wish in wishes), reverse=True)
    assert sum(plan["desks_missing"] for plan in plan_all(orders)) == wishlist["desks_missing"]

    wish = wishes[donated]
    gifts = donate(pool, wish)
    assert sum(plan["desks_added"] for plan in plan_all(orders)) == wish["desks"]

    for order in orders:
        call("DELETE", f"/orders/{order['id']}")
    list(pool.map(lambda id: call("DELETE", f"/items/{id}"), gifts))


def run(pool):
    bodies = [varied_item(kind) for kind in ["computer"] * 3000 + ["screen"] * 3000 + ["adapter"] * 4000]
    record(pool, bodies)
    check_wishlist(pool, [rng.choice(COMMON) for _ in range(50)], donated=0)

    # No order is as wide and as tall as another, so each adapter has hundreds of resolutions to try.
    # However fast a plan gets, that's more work than there's time for.
    check_wishlist(pool, [f"{1024 + 8 * at}x{900 - 3 * at}" for at in range(50)], donated=-1)


with_servers(run)
