#!/usr/bin/env python3
"""Runs the built server with as many tanks, orders and deliveries as it allows, and several operators at once."""
import collections, concurrent.futures, datetime, json, os, random, subprocess, sys, tempfile, time
import urllib.error, urllib.request
from decimal import Decimal

TOKEN = "a token for the test script"
TANKS, ORDERS, DELIVERIES = 200, 100, 100
CHANGES = int(os.environ.get("CHANGES", 60))  # A whole day's would be a thousand or so.
rng = random.Random(1)


def call(method, path, body=None):
    # A Decimal of up to ten digits is written exactly as a float.
    data = None if body is None else json.dumps(body, default=float).encode()
    headers = {"authorization": f"Bearer {TOKEN}", "content-type": "application/json"}
    request = urllib.request.Request(os.environ["URL"] + path, data, headers, method=method)
    try:
        reply = urllib.request.urlopen(request, timeout=60)
    except urllib.error.HTTPError as refusal:
        reply = refusal
    return reply.status, json.loads(reply.read(), parse_float=Decimal)


def ok(method, path, body=None):
    status, reply = call(method, path, body)
    assert status in (200, 201), (method, path, status, reply)
    return reply


def wait_until_up():
    for _ in range(600):
        try:
            return urllib.request.urlopen(os.environ["URL"] + "/healthz", timeout=5)
        except OSError:
            time.sleep(0.1)
    raise SystemExit("the server didn't start")


def add_tank(name, kind, capacity_kg):
    return ok("POST", "/tanks", {"name": name, "kind": kind, "capacity_kg": capacity_kg})["id"]


def fill(tank, kg):
    collection = ok("POST", "/collections", {"farm": "Hill Farm", "kg": kg})["id"]
    analysis = {"fat_percent": rng.randint(3000, 6000) / 1000, "protein_percent": 3.3}
    ok("POST", f"/collections/{collection}/test", analysis)
    ok("POST", f"/collections/{collection}/unload", {"tank_id": tank})


def timed(title, *request):
    began = time.monotonic()
    status, reply = call(*request)
    print(f"{title}: {status} in {time.monotonic() - began:.2f} s")
    return status, reply


def timed_plan(title, day, orders, separator):
    return timed(title, "PUT", f"/plans/{day}", {"orders": orders, "separator": separator})


def read_at_once(title, day, readers):
    with concurrent.futures.ThreadPoolExecutor(readers) as pool:
        replies = list(pool.map(lambda _: timed(title, "GET", f"/plans/{day}"), range(readers)))
    assert all(reply == (200, replies[0][1]) for reply in replies), [status for status, _ in replies]
    return replies[0][1]


def plan_both_days(today, tomorrow, products, separator):
    """Takes two good plans to where every search runs to its end, and fails."""
    def set_targets(fat_percent):
        for i, product in enumerate(products):
            ok("PUT", f"/products/{product}", {"name": f"Product {i}", "fat_percent": fat_percent(i)})

    set_targets(lambda i: 4.5)
    orders = [{"product_id": product, "kg": 400_000} for product in products]
    for day in (tomorrow, today):
        status, plan = timed_plan("A plan of whole milk", day, orders, separator)
        assert status == 200, plan
    assert plan["tomorrow_shortfalls"] == [], plan["tomorrow_shortfalls"]

    drawn = plan["steps"][-1]["batch"]["draws"][0]["tank_id"]
    ok("POST", "/discards", {"tank_id": drawn, "kg": 1, "note": "A sample"})
    assert read_at_once("A read that keeps both days' steps", tomorrow, 8)["shortfalls"] == []

    set_targets(lambda i: round(0.1 + i / 40 if i % 2 == 0 else 10 + i * 0.29, 3))
    for day in (today, tomorrow):
        assert read_at_once("A read that comes out short", day, 2)["shortfalls"]
    assert timed_plan("A refusal after a short day", tomorrow, orders, separator)[0] == 409

    small = [{"product_id": product, "kg": 6_000} for product in products]
    status, plan = timed_plan("A plan that leaves tomorrow's short", today, small, separator)
    assert status == 200, plan
    assert plan["tomorrow_shortfalls"] == ok("GET", f"/plans/{tomorrow}")["shortfalls"] != []


def plan_on_deliveries(today, tomorrow, silos, separator):
    """Finding `more_milk_kg` takes twenty searches, and a small skim tank makes each one long."""
    for tank in ok("GET", "/tanks")["items"]:
        if tank["contents"]["kg"] > 0:
            kg = rng.randint(1_000, 4_000) if tank["id"] in silos else 0
            ok("POST", f"/tanks/{tank['id']}/reading", {"kg": kg})
    ok("PUT", f"/tanks/{separator['skim_tank_id']}", {"name": "Skim", "kind": "skim", "capacity_kg": 25_000})

    listed = {
        day: [
            {"farm": f"Farm {i}", "kg": rng.randint(500, 1_500), "fat_percent": rng.randint(3000, 6000) / 1000,
             "tank_id": silos[i]}
            for i in range(DELIVERIES)
        ]
        for day in (today, tomorrow)
    }
    for day in listed:
        ok("PUT", f"/deliveries/{day}", {"deliveries": listed[day]})

    targets = [round(10 + i * 0.29 if i % 10 == 1 else 0.1 + i / 40, 3) for i in range(ORDERS)]
    products = [ok("POST", "/products", {"name": f"Late {i}", "fat_percent": fat})["id"] for i, fat in enumerate(targets)]
    def orders(kg):
        return [{"product_id": id, "kg": kg if fat < 5 else kg // 10} for id, fat in zip(products, targets)]

    assert timed_plan("A plan that doesn't wait", today, orders(100), separator)[0] == 200
    status, refusal = timed_plan("A refusal that says how much more", tomorrow, orders(8_000), separator)
    assert status == 409 and refusal["more_milk_kg"] > 1, refusal

    for kg, expected in ((refusal["more_milk_kg"] - 1, 409), (1, 200)):
        listed[tomorrow][-1]["kg"] += kg
        ok("PUT", f"/deliveries/{tomorrow}", {"deliveries": listed[tomorrow]})
        status, plan = timed_plan(f"The same with {kg} kg more", tomorrow, orders(8_000), separator)
        assert status == expected, plan
    assert sum("delivery" in step for step in plan["steps"]) == 2 * DELIVERIES
    assert read_at_once("A read that waits for both days' loads", tomorrow, 4) == plan
    return orders


def fill_by_allowance(today, tomorrow, orders, separator):
    """Every order has a last small batch, which tomorrow's steps start from, and is then let off it."""
    status, plan = timed_plan("A plan to pack with losses", today, orders(1_000), separator)
    assert status == 200, plan
    for step in plan["steps"]:
        if "batch" in step:
            step["batch"]["packed_kg"] = round(sum(draw["kg"] for draw in step["batch"]["draws"]) * Decimal("0.99"), 3)
        ok("POST", "/batches" if "batch" in step else "/separations", step.get("batch") or step["separation"])
    assert timed_plan("A plan after the last few kilograms", tomorrow, orders(6_500), separator)[0] == 200
    assert sum("batch" in step for step in ok("GET", f"/plans/{today}")["steps"]) >= ORDERS

    for order in plan["orders"]:
        recipe = {"name": f"Allowed {order['product_id']}", "fat_percent": order["fat_percent"]}
        ok("PUT", f"/products/{order['product_id']}", {**recipe, "packing_allowance_percent": 5})
    plan = read_at_once("A read that drops every order's last batch", today, 4)
    assert all(order["filled"] for order in plan["orders"]) and plan["steps"] == plan["shortfalls"] == [], plan
    assert read_at_once("A read of the day after that", tomorrow, 4)["shortfalls"] == []


def change_all_day(today, tomorrow, silos, separator):
    """Every change has both days find new steps, and the first list is still good at the end."""
    ok("PUT", f"/tanks/{separator['skim_tank_id']}", {"name": "Skim", "kind": "skim", "capacity_kg": 1_000_000})
    for silo in silos:
        fill(silo, 5_000)
    products = [ok("POST", "/products", {"name": f"Daily {i}", "fat_percent": (390 + i) / 100})["id"] for i in range(ORDERS)]
    for day in (today, tomorrow):
        ok("PUT", f"/deliveries/{day}", {"deliveries": []})
        ok("PUT", f"/plans/{day}", {"orders": [{"product_id": id, "kg": 3_000} for id in products], "separator": separator})

    def change_and_read():
        plan = ok("GET", f"/plans/{today}")
        drawn = rng.choice([step["batch"] for step in plan["steps"] if "batch" in step])["draws"][0]
        movement = ok("POST", "/discards", {"tank_id": drawn["tank_id"], "kg": 0.1, "note": "A sample"})
        plans = [ok("GET", f"/plans/{day}") for day in (today, tomorrow)]
        assert plans[0]["shortfalls"] == plans[1]["shortfalls"] == [], plans
        return movement["id"], plans

    _, first = change_and_read()
    mistakes = [change_and_read()[0] for _ in range(CHANGES)]
    ok("POST", f"/movements/{mistakes.pop()}/undo", {"note": "A mistake"})
    assert read_at_once(f"A read after {CHANGES} changes", tomorrow, 4)["shortfalls"] == []
    for id in reversed(mistakes):
        ok("POST", f"/movements/{id}/undo", {"note": "A mistake"})
    assert [read_at_once("A read once they're all undone", day, 2) for day in (today, tomorrow)] == first


def move_at_once(silos):
    """Eight operators share three tanks, and move milk both ways between each two of them."""
    def transfer(i):
        source, target = silos[i % 3], silos[(i + 1 + i % 2) % 3]
        body = {"from_tank_id": source, "to_tank_id": target, "kg": 10.001, "arrived_kg": 10}
        return call("POST", "/transfers", body)[0]

    with concurrent.futures.ThreadPoolExecutor(8) as pool:
        statuses = collections.Counter(pool.map(transfer, range(240)))
    assert statuses == {201: 240}, statuses


def follow(plan):
    for step in plan["steps"]:
        if "separation" in step:
            ok("POST", "/separations", step["separation"])
        else:
            batch = ok("GET", f"/batches/{ok('POST', '/batches', step['batch'])['id']}")
            assert abs(batch["surplus_fat_grams"]) <= len(step["batch"]["draws"]), batch


def check_balance(first_day):
    report = ok("GET", f"/report?from={first_day}")
    lines, tanks = report["balance"], ok("GET", "/tanks")["items"]
    for figure in ("kg", "fat_grams", "protein_grams"):
        came = lines["opening"][figure] + lines["received"][figure]
        assert came == sum(lines[line][figure] for line in ("products", "closing", "losses")), lines
        assert lines["closing"][figure] == sum(tank["contents"][figure] for tank in tanks), lines
    return report


def run():
    wait_until_up()
    today = ok("GET", "/report")["to"]
    tomorrow = datetime.date.fromisoformat(today) + datetime.timedelta(days=1)

    skim, cream = add_tank("Skim", "skim", 1_000_000), add_tank("Cream", "cream", 1_000_000)
    silos = [add_tank(f"Silo {i}", "milk", 1_000_000) for i in range(TANKS - 2)]
    assert call("POST", "/tanks", {"name": "Extra", "kind": "milk", "capacity_kg": 1})[0] == 409
    for silo in silos:
        fill(silo, rng.randint(100_000, 900_000))
    move_at_once(silos)

    products = [
        ok("POST", "/products", {"name": f"Product {i}", "fat_percent": round(0.05 + i * i / 250, 3)})["id"]
        for i in range(ORDERS)
    ]
    separator = {"skim_tank_id": skim, "skim_fat_percent": 0.05, "cream_tank_id": cream, "cream_fat_percent": 40}

    # The search does the most work when it fills the separator's tanks in every round, and fails.
    orders = [{"product_id": product, "kg": 1_000_000} for product in products]
    status, refusal = timed_plan("The largest plan", tomorrow, orders, separator)
    assert status == 409 and refusal["shortfalls"], refusal

    orders = [{"product_id": product, "kg": 5_000} for product in products]
    status, plan = timed_plan("A plan within reach", tomorrow, orders, separator)
    assert status == 200, plan
    assert ok("GET", f"/plans/{tomorrow}") == plan
    follow(plan)

    everything = ok("POST", "/batches", {"product_id": products[0], "draws": [
        {"tank_id": tank["id"], "kg": min(tank["contents"]["kg"], 5_000)}
        for tank in ok("GET", "/tanks")["items"] if tank["contents"]["kg"] > 0
    ]})
    ok("POST", f"/movements/{everything['id']}/undo", {"note": "x" * 1_000})

    report = check_balance(today)
    assert report["balance"]["products"]["kg"] == 5_000 * ORDERS, report["balance"]
    assert report["balance"]["losses"]["kg"] == Decimal("0.240"), report["balance"]

    plan_both_days(today, tomorrow, products, separator)
    orders = plan_on_deliveries(today, tomorrow, silos, separator)
    fill_by_allowance(today, tomorrow, orders, separator)
    change_all_day(today, tomorrow, silos, separator)


# At noon, so that the day can't change during the run. Etc/GMT+1 is an hour behind UTC.
zone = f"Etc/GMT{time.gmtime().tm_hour - 12:+d}"
environment = {**os.environ, "ADMIN_TOKEN": TOKEN, "TIME_ZONE": zone}
with tempfile.TemporaryFile("w+") as log:
    server = subprocess.Popen([os.environ["PROGRAM"]], env=environment, stdout=log, stderr=log)
    try:
        run()
    finally:
        server.terminate()
        server.wait()
        log.seek(0)
        lines = log.readlines()
        sys.stderr.writelines(lines)

# A request that loses a deadlock is tried again, so its status seldom shows it.
deadlocks = [line for line in lines if "40P01" in line]
assert not deadlocks, f"{len(deadlocks)} deadlocks, the first: {deadlocks[0]}"
