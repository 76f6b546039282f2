#!/usr/bin/env python3
"""Runs the built program, $PROGRAM, on a year of six-minute tides and thousands of ships."""
import datetime, json, math, os, random, subprocess, time

YEAR = 365 * 24 * 60


def at(minute):
    moment = datetime.datetime(2027, 1, 1) + datetime.timedelta(minutes=minute)
    return moment.strftime("%Y-%m-%dT%H:%M:%SZ")


def height(minute):
    """The moon's and the sun's tides, which together give springs and neaps."""
    turn = 2 * math.pi * minute
    return round(2.6 + 1.9 * math.cos(turn / 745.2) + 0.6 * math.cos(turn / 720), 3)


def vessel(rng, earliest):
    length, work = rng.randint(80, 320), rng.randint(240, 2400)
    loads = [rng.randint(0, 50000) for _ in range(5)]
    deepest = 3 + length / 26 + rng.random() * 2
    return {
        "length": length, "stern_clearance": 15, "bow_clearance": 15,
        "earliest_arrival": at(earliest),
        "cargo": [{"minute": work * i // 4, "tonnes": load} for i, load in enumerate(loads)],
        "drafts": [
            {"tonnes": 5000 * i, "draft": round(deepest * (0.5 + i / 20), 2)} for i in range(11)
        ],
    }


def scenario(ships, tide_minutes, arrival_minutes):
    rng = random.Random(1)
    return {
        "quay": [
            {"from": 10 * i, "to": 10 * i + 10, "depth": round(8 + i / 50 + rng.random() / 2, 2)}
            for i in range(300)
        ],
        "margin": 0.5,
        "tide": [{"time": at(m), "height": height(m)} for m in range(0, tide_minutes, 6)],
        "vessels": {f"ship {i}": vessel(rng, rng.randrange(arrival_minutes)) for i in range(ships)},
    }


def save(name, value):
    with open(name, "w") as file:
        json.dump(value, file)


def run(*arguments, exit_code):
    started = time.monotonic()
    done = subprocess.run([os.environ["PROGRAM"], *arguments], capture_output=True, text=True)
    print(f"{' '.join(arguments)}: {time.monotonic() - started:.2f} s")
    assert done.returncode == exit_code, done.stdout[-500:] + done.stderr[-500:]
    return done.stdout


def exercise(name, port):
    save(name, port)
    plan = json.loads(run("plan", name, exit_code=1))
    print(f"  {len(plan['bookings'])} booked, {len(plan['refused'])} refused")
    assert plan["bookings"]
    save("plan", plan)
    run("check", name, "plan", exit_code=0)

    save("delays", [
        {"type": "stoppage", "vessel": ship, "at_minute": 60, "minutes": 300}
        for ship in list(plan["bookings"])[100::10]
    ])
    mended = run("replan", name, "plan", "--delays", "delays", "--now", at(0), exit_code=1)
    save("mended", json.loads(mended))
    run("check", name, "mended", "--delays", "delays", exit_code=0)


exercise("steady", scenario(4000, YEAR, YEAR))
exercise("queue", scenario(1000, YEAR, 1))
exercise("overbooked", scenario(1000, YEAR // 12, YEAR // 12))
