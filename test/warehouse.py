#!/usr/bin/env python3
"""Runs two copies of the built server on one database, with a warehouse of 6,000 items.

Technicians plan orders on both at once, including one of the largest size. Each packing list is
then checked against what was recorded, and so is the wishlist's promise to a donor. Last, they
try three orders' desks at once, and ship those.
"""
from harness import RESOLUTIONS, call, check_desk, desks_of, donate, place, random_item, record, rng, with_servers


def random_order(desks):
    return place(desks, rng.choice(RESOLUTIONS[:4]), outlets=rng.randint(2, 3))


def ids_of(desk):
    return [line["item_id"] for line in desk["pieces"]] if desk else []


def try_on_bench(order, desk, items):
    """Fails a desk until it has no dead item or is taken apart, and returns the ids that passed."""
    path, copy = f"/orders/{order['id']}/desks/{desk['number']}", desk["number"] % 2
    while desk:
        had = set(ids_of(desk))
        dead = {id for id in had if id % 7 == 0}
        if not dead:
            return ids_of(call("POST", f"{path}/pass", {"items": list(had)}, copy))
        repair = call("POST", f"{path}/fail", {"broken": list(dead)}, copy)
        desk = repair["desk"]
        assert not dead & set(ids_of(desk))
        assert repair["take_from_bin"] == sorted(set(ids_of(desk)) - had)
        assert repair["return_to_bin"] == sorted(had - dead - set(ids_of(desk)))
        if desk:
            check_desk(desk, order, items)
    return []


def run(pool):
    def plan(order):
        return call("POST", f"/orders/{order['id']}/plan", copy=order["id"] % 2)["desks_added"]

    kinds = ["computer"] * 2500 + ["screen"] * 2500 + ["adapter"] * 1000
    items = record(pool, [random_item(kind) for kind in kinds])
    orders = [random_order(40) for _ in range(7)] + [random_order(1000)]
    added = sum(pool.map(plan, orders))
    assert added > 280

    orders += [random_order(40) for _ in range(12)]
    wishlist = call("GET", "/wishlist")
    added += sum(map(plan, orders))
    assert wishlist["desks_missing"] == sum(order["desks_wanted"] for order in orders) - added

    assert wishlist["is_complete"]
    wish = wishlist["wishes"][0]
    items |= donate(pool, wish)
    assert sum(map(plan, orders)) == wish["desks"]

    packed, desk_count = [], 0
    for order in orders:
        desks = desks_of(order)
        assert len(desks) <= order["desks_wanted"]
        desk_count += len(desks)
        for desk in desks:
            check_desk(desk, order, items)
            packed += [line["item_id"] for line in desk["pieces"]]
    assert desk_count == added + wish["desks"] and len(packed) == len(set(packed))
    print(f"{desk_count} desks from {len(packed)} items")

    leaving = [order for order in orders if 0 < len(desks_of(order)) <= 40][:3]
    bench = [(order, desk, items) for order in leaving for desk in desks_of(order)]
    passed = [ids for ids in pool.map(lambda job: try_on_bench(*job), bench) if ids]
    shipped = [call("POST", f"/orders/{order['id']}/ship") for order in leaving]
    assert [ids_of(desk) for order in leaving for desk in desks_of(order)] == passed
    assert sum(order["desks_passed"] for order in shipped) == len(passed)
    print(f"{len(passed)} of {len(bench)} desks passed")


with_servers(run)
