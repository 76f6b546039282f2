# Tidal berth planner

This program is for port planners whose quay is one long wall. It gives each ship a place and a time,
and keeps the ships apart and afloat as the tide moves and their cargo changes. It also checks handmade
plans, replans around delays, and lists what changed. It's a library, with a command called `berth`.

## An example
examples/scenario.json describes a quay, two days of tides and five ships. Build the command in this
folder with `stet build -o tmp/berth`, and ask it for a plan:

```console
$ tmp/berth plan examples/scenario.json
{
  "bookings": {
    "Bittern": {
      "position": 10.000,
      "arrival": "2027-01-06T01:00:00Z",
      "departure": "2027-01-06T08:00:00Z"
    },
    "Aurora": {
      "position": 160.000,
      "arrival": "2027-01-06T02:46:00Z",
      "departure": "2027-01-06T11:46:00Z"
    },
    "Corvus": {
      "position": 160.000,
      "arrival": "2027-01-06T11:47:00Z",
      "departure": "2027-01-06T21:47:00Z"
    },
    "Dunlin": {
      "position": 355.000,
      "arrival": "2027-01-06T11:47:00Z",
      "departure": "2027-01-06T17:47:00Z"
    }
  },
  "refused": {
    "Goliath": "too_deep"
  }
}
berth: Goliath is refused: from when it can come until the tide data ends, no place keeps it afloat, even on an empty quay
```

A position is the mark on the quay, in metres, where the stern lies. The last line goes to standard
error. Now suppose that Aurora's loading stops for 90 minutes, and Dunlin can't come until 15:00, as
examples/delays.json says. Save the plan, replan at 06:00, and see what changed:

```console
$ tmp/berth plan examples/scenario.json > tmp/plan.json 2> /dev/null
$ tmp/berth replan examples/scenario.json tmp/plan.json --delays examples/delays.json --now 2027-01-06T06:00:00Z > tmp/new.json 2> /dev/null
$ tmp/berth changes tmp/plan.json tmp/new.json
Aurora: 160.000 m, 2027-01-06T02:46:00Z to 2027-01-06T11:46:00Z -> 160.000 m, 2027-01-06T02:46:00Z to 2027-01-06T13:16:00Z
Corvus: 160.000 m, 2027-01-06T11:47:00Z to 2027-01-06T21:47:00Z -> 160.000 m, 2027-01-06T13:17:00Z to 2027-01-06T23:17:00Z (+90 min)
Dunlin: 355.000 m, 2027-01-06T11:47:00Z to 2027-01-06T17:47:00Z -> 355.000 m, 2027-01-06T15:00:00Z to 2027-01-06T21:00:00Z (+193 min)
```

`check` lists what's wrong with a plan that was made by hand:

```console
$ tmp/berth check examples/scenario.json examples/handmade.json
Aurora first lacks water at 2027-01-06T07:24:00Z: it needs a depth of 10.513 m, and has 10.500 m
Dunlin overlaps Aurora, clearances included
Dunlin overlaps Bittern, clearances included
Dunlin overlaps Corvus, clearances included
```

Each of these commands exits with 1.

| Exit code | Meaning |
|-|-|
| 0 | Every ship has a berth, the checked plan is safe, or there are no changes. |
| 1 | A ship was refused, the checked plan has problems, or there are changes. |
| 2 | A file or an option is wrong, or `plan` was given a ship that has tied up. |
| 3 | Output was lost. |
| 4 | A ship that has already arrived isn't safe, so `replan` printed no plan. |

It's proved that the library's plans keep ships apart and afloat, and that its refusals are true.
Reading the files, and most choices between safe plans, are only tested. The last section says more,
and NOTES.md has the finest rules.

## The files
Lengths are in metres and weights in tonnes, each to three places and up to a million. Times are whole
minutes with a zone.

**A scenario** has four parts:
- `quay` lists sections that follow each other, each with its least `depth` below the tide's datum.
- `tide` lists predicted heights in order, at most 60 minutes apart, which are joined by straight lines.
- `margin` is the least water under any keel. It has to cover any dip of the real tide below those lines.
- `vessels` gives each ship's `length`, `stern_clearance`, `bow_clearance` and `earliest_arrival`. Its
  `cargo` is the weight aboard from minute 0 of its stay until the work is done, and `drafts` is its
  table from weight to draft. Both are joined by straight lines too.

**A plan** is shown above. Each bow points to the quay's higher marks. A ship is refused as `too_long`,
`draft_unknown`, `beyond_tide_data`, `too_deep` or `no_room`. **`check` takes refusals on trust,** so a
plan that passes may refuse a ship that would fit.

**Delays** are a list. A plan doesn't record them, so pass all the delays so far to each later command,
or it will judge the undelayed ships. There are three kinds:
- `late` says that a ship hasn't come, and can't `until` a time.
- `stoppage` halts its cargo work `at_minute` of its schedule, for some `minutes`. List a ship's
  stoppages in order and with no overlap, since each `at_minute` includes the stoppages before it.
- `arrived` says that it tied up at its booked position, whether early or late. That outranks its
  earliest arrival and every `late`, and its stoppages count from then:

      {"type": "arrived", "vessel": "Aurora", "time": "2027-01-06T03:00:00Z"}

## Planning
Ships are served in the order that they can arrive, and each gets its earliest safe minute. A ship that
finds no room may *jump the queue*: it takes the berth that it would have had if it went first, provided
that all the ships in its way can go elsewhere. That gives a good plan, but not always the fullest.

A vessel may have a `usual_position` for its stern. It then waits for the first safe and free minute
there, even if it could come sooner elsewhere. If there's no such minute, it's placed like any other
ship. The command names each ship with a new or changed booking elsewhere, on standard error:

    berth: A is booked at 10.000 m, away from its usual position at 1100.000 m

A year of six-minute tides and 4,000 ships takes about 3 seconds to plan, and replanning 400 stoppages
with a very large `--push` takes about 13. If every ship has a random usual position, each takes about
a minute.

## Replanning
A ship *has arrived* if it's reported `arrived`. So has one that's booked at or before `--now`, unless
it couldn't come by its booked time. A replan goes through these stages:
1. Each ship that has arrived stays where it is. One that came late keeps its booked departure, and any
   other its booked length of stay, unless its work takes longer.
2. Each other booking stands if it's still safe. Of two that clash, the earlier stands.
3. A booking that's too short for its work is lengthened where it is, if the ship can come by then, and
   that's safe and clear of the bookings that stand.
4. The ships that lost their bookings are placed again, and may jump the queue. **Such a ship may be
   booked earlier than before, even at `--now`.**
5. New ships are placed next, and may jump the queue too.
6. Ships that were refused before get any free room.

So a safe booking only moves for a push, or for a ship that would otherwise be refused. A ship that had
a booking never loses its berth to one that had none.

### If it exits with 4
A replan fails if a ship that has arrived isn't safe, even one that has since left. The danger may be
real, but these three causes are only in the files:
- **Old tide data was dropped,** so past stays aren't covered. Keep that data, or take the ships that
  have left out of the scenario.
- **A ship is only taken to have arrived,** and clashes with one that has overrun or tied up. If it
  hasn't come, report it `late`.
- **A ship never came,** and was taken out of the scenario during its booking. Take it out of the plan
  too.

### Mistakes in stoppages
Correcting a stoppage doesn't shorten a stay that a replan has already lengthened, so replan from the
older plan. A stoppage after the work's end also adds the time until it starts. So one of 10 minutes at
minute 1000, mistyped for 100, makes a four-hour stay last 1,010 minutes.

### Pushing
A ship that loses its booking takes the first free room, which may be a day later. With `--push MINUTES`,
the ships behind it may be put back that far, so that it can *keep its turn*. A vessel's `max_push`
applies if it's smaller. The ships that lost their bookings try in the order that they can arrive:
1. The ship takes its booked position, at the first safe minute that's clear of the ships ahead of it.
2. Each ship behind it that now clashes is pushed to the first later minute that's safe and clear, at
   the same position and for as long. That may mean waiting for the tide.
3. This stands only if each pushed ship is within its limit, and the pushes add fewer minutes in all
   than the ship gains over free room. If there's no free room, only the limits matter.
4. Otherwise nobody is pushed for it, and it's placed as it would be with no `--push`.

**Pushes can add up over several replans,** since the limits count from the plan that's passed in.
**A push may also take room that a ship with no berth would have had,** which then waits longer or is
refused. The limits don't bind the ships that are moved aside when another jumps the queue.

## The library
berths.stet lists what it offers. It does no input or output. In your own project, run
`stet add DIR port/berths`, where DIR is this folder, and then:

```stet
import json
import port/berths {
  Late, Scenario, Time, changes_between, check_plan, make_plan, replan, with_delays,
}

const port_file: Str = embed "scenario.json"

fn main() {
  port = json.decode_strict<Scenario>(port_file)
  plan = make_plan(port)

  noon = Time.read("2027-01-06T12:00:00Z") else panic("that's a time")
  delayed = with_delays(port, [:late(Late { vessel: "Dunlin", until: noon })])
  for finding in check_plan(delayed, plan) { Console.print("{finding}") }

  for name, booking in replan(delayed, plan, noon).bookings {
    Console.print("{name} lies at {booking.position} m from {booking.arrival}")
  }

  for change in changes_between(plan, replan(delayed, plan, noon, push: 30)) {
    if change.minutes_later() is some(minutes) { Console.print("{change.vessel}: {minutes} min") }
  }
}
```

`with_delays` records an arrival in the vessel's `arrived`, and `make_plan` then fails with an
`ArrivalError`. Each `Change` has the `vessel`, and its `Outcome` `before` and `after`.

## What is proved, and what is only tested
The proofs are of the library, for any scenario and for calls that return. They know only of the delays
that a call is given. The files in brackets, in src/berths/, define the rules.

**These are proved of each plan that the library makes or passes** (safety.stet):
- Two ships that are there at the same time never overlap, clearances included.
- Each ship has its draft plus the margin under its whole hull, at every moment of its stay, with
  the tide, the cargo and the draft following their straight lines.
- Each stay is within the tide data, each weight within the draft table, and each ship within the quay.
  No two neighbouring predictions are more than 60 minutes apart.
- A ship that's reported `arrived` is booked for exactly that time, and no other comes before it can.
- No ship leaves before its work is done, and each is either booked or refused.

**These are proved of refusals** (allowed.stet, refusals.stet). A booking is *allowed* if it keeps those
rules with its water judged a minute at a time, on the safe side.
- A ship is refused only if no allowed berth is left among the plan's bookings, and the reason is true.
  That counts only the time from its earliest arrival, and in a replan from `now`.
- The checker passes a plan if its bookings are allowed, it names just the scenario's ships, once each,
  and it refuses none that's reported `arrived`. It never finds a fault in the library's own plans.
- The search for one ship's berth finds the earliest allowed time at its usual position, or failing
  that, anywhere. That the finished plan has the ship there is only tested.
- `make_plan` fails if a ship is reported `arrived`, and for no other reason.

**These are proved of delays** (exact_delays.stet):
- A late ship's earliest arrival becomes the latest time that was given for it, if that's later.
- Stoppages never cut the work short, and never make a ship seem lighter or shallower than it will be.
  Each makes it seem at most a kilogram heavier.
- A list in which a ship's stoppages overlap or run backwards is never accepted, and no other is refused
  for its order.
- Each `arrived` is recorded, none is made up, and two different times for one ship are never accepted.
- Delays change nothing but a ship's earliest and reported arrivals, its schedule and, after a stoppage,
  its drafts.

**These are proved of a replan** (past.stet):
- Each ship that has arrived stays as stage 1 says. No other is sent into it, or booked in the past.
- A replan fails for an `arrived` that's after `now` or has no booking. Otherwise it fails only if no
  allowed plan could leave the ships that have arrived where they are, or one that's still alongside was
  taken out of the scenario.
- A ship keeps a berth, though it may be moved, if its booking is still allowed and clashes neither with
  a ship that has arrived, nor with a booking that begins as early.
- If no ship was added or taken out, and all the old bookings are still allowed, none changes. If they
  only need lengthening to be allowed, that's the only change to them.
- The step that pushes ships only puts them back, within their limits, at the same position and for as
  long. Its search finds the first allowed minute there. That the finished plan keeps to this is only
  tested.

**It's proved of changes** (changes.stet) that they name each ship that differs and no other, once each
and in order of name, with what each plan says of it. Comparing fails just if a plan both books and
refuses a ship.

**The rest is only tested:**
- Random ports test which of two clashing bookings stands, which are lengthened when not all can be,
  when a safe one is moved, and that a booked ship never loses its berth to one that had none.
- Plain models test who is pushed and how far, whether that's worth it, that a stoppage adds no more
  than it has to, and that the right units go into the straight lines.
- Examples and random ports test how whole plans use usual positions, that one never gets its own ship
  refused, and the lines that say when a ship is away from one.
- Examples test the order in which ships are served, jumping the queue, preferring shallow water, which
  problems the checker names, and the other reasons for refusing a delay.
- Examples also test the files, options, messages and exit codes, and scripts run the examples on this
  page. test/large.py audits plans for thousands of ships, and times them without setting a limit.
- That calls end, and don't panic, is only tested too.

The library's tests are in src/berths/, and the command's in src/main.tests and src/command/. Each file
is named for its subject.
