"""What the scripts share: running the built server, calling it, drawing items and checking desks.

It has no #! line, so it isn't run as a script itself.
"""
import json
import os
import random
import subprocess
import time
import urllib.error
import urllib.request
from concurrent.futures import ThreadPoolExecutor

TOKEN = "a token for this script alone"
PORTS = [int(os.environ["PORT"]), int(os.environ["PORT"]) + 1]
RESOLUTIONS = ["1024x768", "1280x1024", "1366x768", "1920x1080", "2560x1440"]
OUTPUTS = ["vga", "hdmi", "displayport", "dvi_d", "dvi_i", "usb_c", "mini_displayport", "dms_59"]
INPUTS = ["vga", "dvi_d", "hdmi", "displayport"]
RARE = ["mini_hdmi", "micro_hdmi", "mini_vga", "mini_dvi"]
rng = random.Random(1)


def call(method, path, body=None, copy=0):
    request = urllib.request.Request(
        f"http://127.0.0.1:{PORTS[copy]}{path}",
        method=method,
        data=None if body is None else json.dumps(body).encode(),
        headers={"authorization": f"Bearer {TOKEN}", "content-type": "application/json"},
    )
    with urllib.request.urlopen(request, timeout=60) as reply:
        return None if reply.status == 204 else json.load(reply)


def timed(method, path, body=None):
    start = time.monotonic()
    reply = call(method, path, body)
    return time.monotonic() - start, reply


def record(pool, bodies):
    """Returns the items by their ids."""
    return {item["id"]: item for item in pool.map(lambda body: call("POST", "/items", body), bodies)}


def donate(pool, wish):
    """Records just what a wish asks for, and returns those items by their ids."""
    asked = {name: wish[name] for name in ["ends", "resolution", "needs_power"]}
    return record(pool, [{"kind": "adapter", "label": "A gift", **asked}] * wish["quantity"])


def place(desks, resolution, outlets):
    body = {"desks_wanted": desks, "min_resolution": resolution, "outlets_per_desk": outlets}
    return call("POST", "/orders", {"school": "A school", **body})


def desks_of(order):
    return call("GET", f"/orders/{order['id']}/packing-list")["desks"]


def end(connector, gender, direction):
    return {"connector": connector, "gender": gender, "direction": direction}


def random_item(kind):
    needs_power = kind != "adapter"
    if kind != "adapter" and rng.random() < 0.2:  # Oddities make for hundreds of different models.
        direction = "output" if kind == "computer" else "input"
        ends = [end(c, "socket", direction) for c in rng.sample(OUTPUTS + RARE, rng.randint(1, 3))]
    elif kind == "computer":
        ends = [end(c, "socket", "output") for c in rng.sample(OUTPUTS, rng.randint(1, 3))]
    elif kind == "screen":
        ends = [end(c, "socket", "input") for c in rng.sample(INPUTS, rng.randint(1, 2))]
    elif rng.random() < 0.6:
        gender = rng.choice(["plug", "plug", "plug", "socket"])
        ends = [end(rng.choice(INPUTS), gender, "both") for _ in range(2)]
    else:
        ends = [end(rng.choice(OUTPUTS), "plug", "input"), end(rng.choice(INPUTS), "socket", "output")]
        needs_power = rng.random() < 0.3
    resolution = rng.choice(RESOLUTIONS)
    return {"kind": kind, "label": kind, "ends": ends, "resolution": resolution, "needs_power": needs_power}


def sides(resolution):
    return [int(side) for side in resolution.split("x")]


def pixels(resolution):
    width, height = sides(resolution)
    return width * height


def has_end(item, name, direction):
    return any(
        f"{e['connector']} {e['gender']}" == name and e["direction"] in (direction, "both")
        for e in item["ends"]
    )


def check_desk(desk, order, items):
    lines = desk["pieces"]
    parts = [items[line["item_id"]] for line in lines]
    assert [part["kind"] for part in parts] == ["computer"] + ["adapter"] * (len(parts) - 2) + ["screen"]
    for at in range(1, len(lines)):
        near, far = lines[at - 1]["joins_next_by"], lines[at]["joins_previous_by"]
        assert has_end(parts[at - 1], near, "output") and has_end(parts[at], far, "input")
        is_one_kind = near.split()[0] == far.split()[0] and near != far
        assert is_one_kind or {near, far} == {"dvi_d plug", "dvi_i socket"}
    assert [line["resolution"] for line in lines] == [part["resolution"] for part in parts]
    weakest = min(pixels(part["resolution"]) for part in parts)
    assert pixels(desk["resolution"]) == weakest
    for part in parts:
        assert all(has >= asked for has, asked in zip(sides(part["resolution"]), sides(order["min_resolution"])))
    assert desk["outlets"] == sum(part["needs_power"] for part in parts)
    assert order["outlets_per_desk"] is None or desk["outlets"] <= order["outlets_per_desk"]


def wait_until_listening(copy):
    for _ in range(600):
        try:
            return call("GET", "/orders", copy=copy)
        except OSError:
            time.sleep(0.1)
    raise SystemExit("the server didn't start")


def with_servers(run):
    """Starts two copies of the server on one database, and calls `run` with a pool of threads."""
    servers = [
        subprocess.Popen(
            [os.environ["PROGRAM"]],
            env={**os.environ, "PORT": str(port), "ADMIN_TOKEN": TOKEN},
            stderr=open(f"server-{port}.log", "w"),
        )
        for port in PORTS
    ]
    try:
        for copy in range(len(servers)):
            wait_until_listening(copy)
        with ThreadPoolExecutor(8) as pool:
            run(pool)
    except urllib.error.HTTPError as error:
        raise SystemExit(f"{error.url}: {error.code} {error.read().decode()}")
    finally:
        for server in servers:
            server.terminate()
            server.wait()
