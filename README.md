# Tidal berth planner

A library that gives ships a place and a time along one long quay, keeping them apart and afloat as
the tide moves and their cargo changes. It also checks handmade plans, replans around delays, and
lists what changed. The command `berth` runs it on JSON files.

## The command

    stet build -o tmp/berth
    tmp/berth plan examples/scenario.json > tmp/plan.json
    tmp/berth check examples/scenario.json examples/handmade.json
    tmp/berth replan examples/scenario.json tmp/plan.json --delays examples/delays.json --now 2027-01-06T06:00:00Z > tmp/new.json
    tmp/berth changes tmp/plan.json tmp/new.json

All four exit with 1 here, since one ship is too deep for this port, the handmade plan has faults and
the two plans differ.

| Exit code | Meaning |
|-|-|
| 0 | Every ship has a berth, the checked plan is safe, or there are no changes |
| 1 | A plan was printed but a ship was refused, the checked plan has problems, or there are changes |
| 2 | A file or an option is wrong, or `plan` was given a ship that has tied up |
| 3 | Output was lost |
| 4 | A ship that has already arrived isn't safe, so `replan` printed no plan |

## The files
examples/ has one of each. Lengths are in metres and weights in tonnes, each to three places and up
to a million. Times are whole minutes with a zone, as in `2027-01-06T08:30:00Z`.

**A scenario** has:
- `quay`: sections that follow each other, each with its least `depth` below the tide's datum.
- `tide`: predicted heights, in order of time. The tide is taken to follow a straight line from each
  to the next, so two neighbours may be at most 60 minutes apart. A longer gap is bad input wherever
  it falls, and the command names the first. The real tide can still dip a little below the line
  between predictions, which the margin has to cover.
- `margin`: the least water under any keel.
- `vessels`, by name. Each has a `length`, a `stern_clearance`, a `bow_clearance` and an
  `earliest_arrival`. Its `cargo` is the weight aboard at some minutes after it arrives, from minute 0
  until the work is done, and `drafts` is its table from weight to draft. Both are joined by straight
  lines too. It may have a `usual_position` and a `max_push`, which are described below.

**A plan** has `bookings` by name, each with an `arrival`, a `departure` and the `position` of the
stern. The bow points to the quay's higher marks. `refused` gives each other ship's reason:
`too_long`, `draft_unknown`, `beyond_tide_data`, `too_deep` or `no_room`.

**Delays** are a list. A ship is `late` `until` a time, or has a `stoppage` of its cargo work, which
starts `at_minute` of its schedule and lasts some `minutes`. They aren't saved in the plan, so pass
all the delays so far, in one file, to each later command. `late` means that the ship hasn't come, so
a replan may give its place to another. Once it has tied up, add:

    {"type": "arrived", "vessel": "Aurora", "time": "2027-01-06T03:00:00Z"}

That says it tied up then, at the position of its booking, whether before or after the booked time.
It outranks the ship's earliest arrival and every `late` for it. Stoppages count from the real arrival.
- `replan` keeps the ship there from that time, and replans the others around it. If it came after its
  booked time, it keeps its booked departure, and otherwise its booked length of stay. Either way it
  stays on until its work is done. If it isn't safe there, the exit code is 4.
- `check` reports the ship unless it's booked to arrive at exactly that time.
- `plan` has no booking to keep, and exits with 2.
- Two different times for one ship are bad input. In a replan, so is a time after `now`, or a ship
  with no booking. The same `arrived` twice is harmless.

List each ship's stoppages in the order that they happen, since each one's `at_minute` includes the
stoppages before it. One that starts before an earlier one's end, which is `at_minute` plus `minutes`,
is bad input, and the command names the ship. Starting exactly then is fine, and stoppages of 0 minutes
are ignored. **Only stoppages in the same list are compared,** so the library doesn't notice one that's
repeated or out of order in a second call of `with_delays`.

If a ship hasn't arrived, and its booking is too short for its work, `replan` first tries the same
position and arrival until the work is done. That stands if it's safe, the ship can come by then, and
it's clear of the ships that have arrived and all the bookings that the replan keeps. Such ships are
tried in order of booked arrival, with ties as the plan lists them, before any ship is placed or pushed.
**Otherwise the ship loses its booking, and may then be booked earlier, even at `now`.**

## Usual positions
A vessel's `usual_position` is a mark for its stern, written like a booking's `position`, or `null` for
none. Wherever `plan` or `replan` chooses a position for that ship, it comes at the first minute that's
safe and free there, even if it could come sooner elsewhere.

**If there's no such minute, it's placed like any other ship,** since a ship is never refused while
there's a safe berth for it. That happens if the position is off the quay, or is too shallow or taken
until the tide data ends. It doesn't jump the queue while there's free room elsewhere. One that fails to
jump the queue at its usual position also gets the try that it would have with none.

For each ship that's booked away from its usual position, the command prints a line on standard error.
`replan` does so only for bookings that are new or changed, even if just in their times. These lines
change neither the plan nor the exit code.

    berth: A is booked at 10.000 m, away from its usual position at 1100.000 m

A usual position reserves nothing, and doesn't change the order in which ships are served. A booking
elsewhere is no fault, so `check` passes it and a replan keeps it. A ship that keeps its turn, is pushed
or has its booking lengthened does so at its booked position.

## Pushing
A ship that loses its booking in a replan takes the first free room, which may be a day later. With
`--push MINUTES`, the ships behind it may be put back that far, so that it can keep its turn. If a
vessel has a `max_push`, the smaller limit applies. Both are whole minutes, 0 or more. With no
`--push`, or 0, nobody is pushed.

**Pushes can add up over several replans,** since the limits count from each ship's arrival in the plan
that's passed in. Three replans with `--push 60` can put a ship back by three hours.

**A push may take room that a ship with no berth would have had,** such as a new one, or a delayed one
that's taken later. That ship can then wait longer than with no `--push`, or be refused.

One ship is *ahead* of another if it has arrived, or if the old plan has it arriving sooner, or at the
same minute and listed first. Ships that lost their bookings are taken in the order that they can
arrive, and each tries to keep its turn:
1. It takes its booked position for as long as its work, at the first safe minute that's clear of the
   ships ahead. That's never before its old arrival, its earliest arrival or `now`. This wait has no
   limit.
2. From first to last, each ship behind it that now clashes with one ahead is pushed. It keeps its
   position and its length of stay, and takes the first later minute that's safe and clear of those
   ahead, which may mean waiting for the tide.
3. This stands only if each pushed ship is within its limit, and it's worth it: either the ship has no
   berth in free room, or the pushes add fewer minutes in all than it gains over that berth. If it
   has a usual position, only free room there counts.
4. Otherwise nobody is pushed for it, and it's placed as it would be with no `--push`.

Nobody is pushed for a new ship, or one that was refused before. A ship that would still be refused
may then jump the queue, and the limits don't bind the ships that are moved for that.

## Changes
`berth changes OLD NEW` prints a line for each ship that differs between two plans, in order of name by
character code, or else `No changes.`

    B: 10.000 m, 2027-01-06T06:01:00Z to 2027-01-06T10:01:00Z -> 10.000 m, 2027-01-06T06:31:00Z to 2027-01-06T10:31:00Z (+30 min)
    E: absent -> refused (too_long)

A plan that both books and refuses a ship is bad input, and so is `--delays`.

## The library
berths.stet lists what it offers. It does no input or output. In your own project, run
`stet add DIR port/berths`, where DIR is this folder, and then:

```stet
import json
import port/berths {
  Late, Scenario, Time, changes_between, check_plan, make_plan, replan, with_delays,
}

const port_file: Str = embed "scenario.json"

fn main() {
  port = json.decode_strict<Scenario>(port_file)
  plan = make_plan(port)

  noon = Time.read("2027-01-06T12:00:00Z") else panic("that's a time")
  delayed = with_delays(port, [:late(Late { vessel: "Dunlin", until: noon })])
  for finding in check_plan(delayed, plan) { Console.print("{finding}") }

  for name, booking in replan(delayed, plan, noon).bookings {
    Console.print("{name} lies at {booking.position} m from {booking.arrival}")
  }

  for change in changes_between(plan, replan(delayed, plan, noon, push: 30)) {
    if change.minutes_later() is some(minutes) { Console.print("{change.vessel}: {minutes} min") }
  }
}
```

A `Scenario` can't hold a tide with a gap: reading one fails, `Tide.of` returns none, and building one
without asking panics. `first_gap` says where it is. `with_delays` records an `:arrived` delay in the
vessel's `arrived`. `make_plan` then fails with an `ArrivalError`, as `replan` does if the time is
after `now` or the ship has no booking. Each `Change` has the `vessel`, and its `Outcome` `before` and
`after`: `:booked(booking)`, `:refused(reason)` or `:absent`.

Ships are served in the order that they can arrive. Each gets its earliest safe minute, at its
`usual_position` or else in the shallowest of the spots tried that will do. One that would be refused
jumps the queue if all the ships in its way can go elsewhere. That's a good plan, but not always the
one that fits the most ships.

A year of six-minute tides and 4,000 ships takes about 3 seconds. Replanning 400 stoppages there with a
very large `--push` takes about 13. With a random usual position for every ship, some 400 no longer
fit, and each of those commands takes about a minute.

## How sure it is
The proofs are of the library, for any scenario and for calls that return. They know only of the
delays that a call is given. Each heading names the files in src/berths/ that define its rules.

**Proved of a plan that the checker passes,** and of each that `make_plan` or `replan` returns
(safety.stet):
- Two ships that are there at the same time never overlap, clearances included.
- Each ship has its draft plus the margin under its whole hull, on arrival, on departure and at every
  moment between. That's in exact fractions of a minute, for the straight lines described above.
- Each stay is within the tide data, each scheduled weight within the draft table, and each ship
  within the quay.
- No two neighbouring predictions are more than 60 minutes apart.
- A ship that's reported `arrived` is booked for exactly that time, and no other comes before it can.
- No ship leaves before its work is done.
- Each ship is either booked or refused.

**Proved of refusals** (allowed.stet, refusals.stet). A booking is *allowed* if it keeps those rules
with its water judged a minute at a time, on the safe side, as NOTES.md describes. So one that clears
by less than a minute's change may be safe, and not allowed.
- `make_plan` and `replan` refuse a ship only if no allowed berth is left for it among the plan's
  bookings, and the reason is true. That counts only the time from its earliest arrival, and in a
  replan from `now`. Some other plan might still have fitted it in.
- The checker passes a plan if its bookings are allowed, it names each of the scenario's ships once
  and no others, and it refuses none that's reported `arrived`. **It takes other refusals on trust,**
  so a plan that passes may refuse a ship that would fit.
- The checker is run on every plan that the library makes, and never finds a fault there.
- The search for one ship's berth finds the earliest allowed time at its usual position, clear of the
  ships placed so far. Failing that, it finds the earliest at any millimetre of the quay. That the
  finished plan has the ship there is only tested.
- A ship that's reported `arrived` is never given a fresh berth. `make_plan` fails if there is one,
  and for no other reason.

**Proved of delays** (exact_delays.stet):
- A late ship's earliest arrival becomes the latest time that was given for it, unless it was already
  later.
- After stoppages, the schedule's weight is at every moment no less than the exact one, and at most a
  kilogram more for each stoppage. The schedule doesn't end before the work does.
- A list in which one ship's stoppages overlap or run backwards is never accepted. If a list is refused
  for its order, the ship that's named has such stoppages.
- No delay makes a ship seem to have less draft than it will, whatever the shape of its draft table.
- Each `arrived` is recorded for its ship, wherever it is in the list, and none is made up. Two
  different times for one ship are never accepted.
- Delays change nothing but a ship's earliest and reported arrivals, its schedule and, after a
  stoppage, its drafts.

**Proved of a replan,** with any limit on pushing (past.stet). A ship *has arrived* if it's reported
`arrived`. So has one that the old plan books at or before `now`, unless it couldn't come by its booked
time.
- A ship that has arrived keeps its booked place, from its reported arrival or else its booked one. It
  stays until its booked departure if it tied up late, and otherwise for its booked length. Only its
  work holds it any longer. No other ship is sent into it, and no other is booked in the past.
- An `arrived` is rejected if it's after `now` or the ship has no booking, and for no other reason.
- Otherwise a replan fails only if no allowed plan could leave the ships that have arrived where they
  are, or if a ship that's still alongside was taken out of the scenario.
- A ship keeps a berth, though it may be moved, if its booking is still allowed and clashes neither
  with a ship that has arrived, nor with a booking that begins sooner or at the same minute.
- If all the old bookings are still allowed, and no ship was added or taken out, none of them changes.
- If they'd all be allowed once each lasted until its work was done, and no ship was added or taken
  out, that lengthening is the only change to them.

**Proved of pushing** (past.stet), for the step of a replan in which ships try to keep their turns.
That the finished plan keeps to these rules is only tested, and a ship that jumps the queue afterwards
can move others past any limit.
- Each ship that held a berth still does, at the same position and for as long. If its time changes,
  it's later, by no more than `--push` and its own `max_push`, counted from its arrival in the old plan.
- The search for a time at one position finds the first allowed minute, if there's any.

**Proved of changes** (changes.stet):
- They name each ship whose booking or refusal differs and no other, once each and in order of name,
  with what each plan says of it.
- Comparing fails if a plan both books and refuses a ship, and for no other reason.

**Only tested.**
- On random ports, most of them replanned several times over: which of two clashing bookings stands,
  which are lengthened when not all can be, that a safe one is moved only by a push or for a ship that
  would otherwise be refused, and that a ship with a booking never loses it to one that had none.
- On those ports, against a plain model of pushing: which ships are ahead, where and when the delayed
  one goes, who is pushed and how far, whether it's worth it, and that a limit of 0 pushes nobody.
- By examples and on random ports: that whole plans and replans use usual positions, how a push is
  weighed against one, that one never gets its own ship refused, and that one changes none of the
  checker's findings.
- By examples and on random ports: that the command names each new or changed booking away from a
  usual position, and no other.
- Against a plain model: that a stoppage adds no more time, weight or draft than it has to, and that
  weights, times and heights go into the straight lines in the right units.
- By examples: the order in which ships are served, jumping the queue, preferring shallow water,
  which problems the checker names, and which delays are refused for other reasons than their order.
- Reading and writing the files, the options, the wording of reasons and changes, which gap in the
  tide data is named, and the exit codes.
  test/large.py also audits the built program's plans for thousands of ships from the files alone.
- That another project can add the library and run the example above.
- That calls end, and don't panic. Speed is measured by test/large.py, which sets no limit on it.
