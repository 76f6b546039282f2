#!/usr/bin/env python3
"""Runs the built program, $PROGRAM, on a year of six-minute tides and thousands of ships."""
import bisect, datetime, json, math, os, random, subprocess, time

YEAR = 365 * 24 * 60


def at(minute):
    moment = datetime.datetime(2027, 1, 1) + datetime.timedelta(minutes=minute)
    return moment.strftime("%Y-%m-%dT%H:%M:%SZ")


def height(minute):
    """The moon's and the sun's tides, which together give springs and neaps."""
    turn = 2 * math.pi * minute
    return round(2.6 + 1.9 * math.cos(turn / 745.2) + 0.6 * math.cos(turn / 720), 3)


def vessel(rng, earliest):
    length, work = rng.randint(80, 320), rng.randint(240, 2400)
    loads = [rng.randint(0, 50000) for _ in range(5)]
    deepest = 3 + length / 26 + rng.random() * 2
    return {
        "length": length, "stern_clearance": 15, "bow_clearance": 15,
        "earliest_arrival": at(earliest),
        "cargo": [{"minute": work * i // 4, "tonnes": load} for i, load in enumerate(loads)],
        "drafts": [
            {"tonnes": 5000 * i, "draft": round(deepest * (0.5 + i / 20), 2)} for i in range(11)
        ],
    }


def scenario(ships, tide_minutes, arrival_minutes):
    rng = random.Random(1)
    return {
        "quay": [
            {"from": 10 * i, "to": 10 * i + 10, "depth": round(8 + i / 50 + rng.random() / 2, 2)}
            for i in range(300)
        ],
        "margin": 0.5,
        "tide": [{"time": at(m), "height": height(m)} for m in range(0, tide_minutes, 6)],
        "vessels": {f"ship {i}": vessel(rng, rng.randrange(arrival_minutes)) for i in range(ships)},
    }


def with_regulars(port):
    """Gives each ship a usual position. Some are too shallow for it, or run off the quay."""
    rng = random.Random(2)
    for ship in port["vessels"].values():
        ship["usual_position"] = rng.randrange(6000) / 2
    return port


def save(name, value):
    with open(name, "w") as file:
        file.write(json.dumps(value))


def run(*arguments, exit_code):
    started = time.monotonic()
    done = subprocess.run([os.environ["PROGRAM"], *arguments], capture_output=True, text=True)
    print(f"{' '.join(arguments)}: {time.monotonic() - started:.2f} s")
    assert done.returncode == exit_code, done.stdout[-500:] + done.stderr[-500:]
    return done.stdout


def minute_of(text):
    moment = datetime.datetime.fromisoformat(text.removesuffix("Z"))
    return (moment - datetime.datetime(2027, 1, 1)) // datetime.timedelta(minutes=1)


def along(rows, x_name, y_name):
    """Joins the rows by straight lines, and stays level after the last."""
    xs, ys = [row[x_name] for row in rows], [row[y_name] for row in rows]

    def value(x):
        i = bisect.bisect_right(xs, x)
        if i == len(xs):
            return ys[-1]
        return ys[i - 1] + (ys[i] - ys[i - 1]) * (x - xs[i - 1]) / (xs[i] - xs[i - 1])

    return value


def audit(port, delays, plan, afloat):
    """Judges the printed plan from the files alone, since the proofs don't cover reading them.

    `afloat` has the stays whose water was checked in an earlier plan, which needn't be again.
    """
    assert sorted([*plan["bookings"], *plan["refused"]]) == sorted(port["vessels"])
    tide = along([{**row, "time": minute_of(row["time"])} for row in port["tide"]], "time", "height")
    present = []
    for name, booking in sorted(plan["bookings"].items(), key=lambda item: item[1]["arrival"]):
        ship = port["vessels"][name]
        arrival, departure = minute_of(booking["arrival"]), minute_of(booking["departure"])
        stern, bow = float(booking["position"]), float(booking["position"]) + ship["length"]
        start, end = stern - ship["stern_clearance"], bow + ship["bow_clearance"]
        present = [other for other in present if other[0] >= arrival]
        assert all(end <= other[1] or other[2] <= start for other in present), name
        present.append((departure, start, end))

        stoppages = [delay for delay in reversed(delays) if delay["vessel"] == name]
        work = ship["cargo"][-1]["minute"]
        for stop in reversed(stoppages):
            work = max(work, stop["at_minute"]) + stop["minutes"]
        assert arrival >= minute_of(ship["earliest_arrival"]) and departure == arrival + work, name

        stay = (name, stern, arrival, departure, len(stoppages))
        if stay in afloat:
            continue
        afloat.add(stay)

        depth = min(s["depth"] for s in port["quay"] if s["from"] < bow and stern < s["to"])
        weight = along(ship["cargo"], "minute", "tonnes")
        draft = along(ship["drafts"], "tonnes", "draft")
        for minute in [arrival, *range(arrival + -arrival % 6, departure, 6), departure]:
            worked = minute - arrival
            for stop in stoppages:
                worked -= min(max(worked - stop["at_minute"], 0), stop["minutes"])
            spare = depth + tide(minute) - draft(weight(worked)) - port["margin"]
            assert spare > -1e-9, f"{name} lacks {-spare} m at {at(minute)}"  # Floats aren't exact.


def push(name, port, delays, plan, now, afloat):
    """Replans with a limit that never binds, so that a push can run through the whole plan."""
    options = ["--delays", "delays", "--now", at(now), "--push", str(YEAR)]
    pushed = json.loads(run("replan", name, "plan", *options, exit_code=1))
    audit(port, delays, pushed, afloat)
    save("pushed", pushed)
    lines = run("changes", "plan", "pushed", exit_code=1).splitlines()
    assert [line.split(":")[0] for line in lines] == sorted(
        ship for ship in port["vessels"]
        if any(plan[part].get(ship) != pushed[part].get(ship) for part in plan)
    )


def exercise(name, port):
    save(name, port)
    plan = json.loads(run("plan", name, exit_code=1))
    print(f"  {len(plan['bookings'])} booked, {len(plan['refused'])} refused")
    assert plan["bookings"]
    save("plan", plan)
    run("check", name, "plan", exit_code=0)
    afloat = set()
    audit(port, [], plan, afloat)

    # The second replan starts from the first, when some of the ships have come.
    delays = []
    for now, at_minute in [(0, 60), (10 * 24 * 60, 377)]:
        coming = [ship for ship, booking in plan["bookings"].items() if booking["arrival"] > at(now)]
        delays += [
            {"type": "stoppage", "vessel": ship, "at_minute": at_minute, "minutes": 300}
            for ship in coming[100::10]
        ]
        save("delays", delays)
        if now > 0:
            push(name, port, delays, plan, now, afloat)
        mended = run("replan", name, "plan", "--delays", "delays", "--now", at(now), exit_code=1)
        mended = json.loads(mended)
        save("plan", mended)
        run("check", name, "plan", "--delays", "delays", exit_code=0)
        audit(port, delays, mended, afloat)
        for ship in plan["bookings"].keys() - coming:
            assert mended["bookings"][ship] == plan["bookings"][ship], ship
        plan = mended

    # In the end every ship has tied up as it was booked to, which outranks its being late.
    for ship, booking in plan["bookings"].items():
        delays.append({"type": "arrived", "vessel": ship, "time": booking["arrival"]})
        delays.append({"type": "late", "vessel": ship, "until": at(YEAR)})
    save("delays", delays)
    last = run("replan", name, "plan", "--delays", "delays", "--now", at(YEAR), exit_code=1)
    assert json.loads(last)["bookings"] == plan["bookings"]
    run("check", name, "plan", "--delays", "delays", exit_code=0)


exercise("steady", scenario(4000, YEAR, YEAR))
exercise("queue", scenario(1000, YEAR, 1))
exercise("overbooked", scenario(1000, YEAR // 12, YEAR // 12))
exercise("regulars", with_regulars(scenario(1000, YEAR // 4, YEAR // 4)))
