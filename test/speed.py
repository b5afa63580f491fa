#!/usr/bin/env python3
"""Times the built server on 10,000 items: a plan, a correction and a repair have 1 s, and the wishlist 3 s."""
from harness import RESOLUTIONS, call, check_desk, desks_of, place, random_item, record, rng, timed, with_servers

# Three corrections to time. Each raises the width or the height, since only a raised side has to be
# compared with the pieces. None is above 1024x768, the weakest item's resolution, so none is refused.
RISING = ["900x600", "900x700", "1024x768"]


def run(pool):
    kinds = ["computer"] * 4000 + ["screen"] * 4000 + ["adapter"] * 2000
    items = record(pool, [random_item(kind) for kind in kinds])

    # Each time is the best of three, since other tests share the machine.
    for outlets in [None, 3]:
        times = []
        for _ in range(3):
            order = place(1000, "1366x768", outlets)
            seconds, planned = timed("POST", f"/orders/{order['id']}/plan")
            times.append(seconds)
            desks = desks_of(order)
            assert len(desks) == planned["desks_added"] > 500
            for desk in desks:
                check_desk(desk, order, items)
            call("DELETE", f"/orders/{order['id']}")
        print(f"a plan of {len(desks)} desks took {min(times):.2f} s")
        assert min(times) < 1

    # Each correction has to look at every desk of the largest order.
    order = place(1000, "800x600", None)
    path = f"/orders/{order['id']}"
    call("POST", f"{path}/plan")
    desks = desks_of(order)
    body = {
        "school": "x" * 200,
        "desks_wanted": len(desks),
        "outlets_per_desk": max(desk["outlets"] for desk in desks),
    }
    seconds = min(timed("PUT", path, {**body, "min_resolution": asked})[0] for asked in RISING)
    after = call("GET", f"{path}/packing-list")
    assert after["desks"] == desks and body.items() <= after["order"].items()
    assert after["order"]["min_resolution"] == RISING[-1]
    print(f"a correction with {len(desks)} desks took {seconds:.2f} s")
    assert len(desks) > 500 and seconds < 1
    call("DELETE", path)

    # The computer has to be replaced, so every one in the bin is ranked.
    order = place(6, "1024x768", 3)
    call("POST", f"/orders/{order['id']}/plan")
    desks = desks_of(order)
    for count, tries in [(1, desks[:3]), (None, desks[3:])]:
        times = []
        for desk in tries:
            broken = [line["item_id"] for line in desk["pieces"][:count]]
            path = f"/orders/{order['id']}/desks/{desk['number']}/fail"
            seconds, repair = timed("POST", path, {"broken": broken})
            times.append(seconds)
            check_desk(repair["desk"], order, items)
        print(f"a repair for {len(broken)} broken took {min(times):.2f} s")
        assert min(times) < 1
    call("DELETE", f"/orders/{order['id']}")

    for _ in range(20):
        place(150, rng.choice(RESOLUTIONS[:4]), rng.choice([None, 2, 3]))
    seconds, wishlist = min((timed("GET", "/wishlist") for _ in range(3)), key=lambda pair: pair[0])
    print(f"a wishlist of {len(wishlist['wishes'])} wishes took {seconds:.2f} s")
    assert wishlist["wishes"] and wishlist["is_complete"] and seconds < 3

    # Donors who ask at once share the time, and each gets a true list.
    for seconds, each in pool.map(lambda _: timed("GET", "/wishlist"), range(24)):
        assert each == wishlist or (seconds > 8 and not each["is_complete"])
        assert each["desks_missing"] == wishlist["desks_missing"]
        assert all(wish in wishlist["wishes"] for wish in each["wishes"])


with_servers(run)
