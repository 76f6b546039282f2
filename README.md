# Tidal berth planner

A library that gives ships a place and a time along one long quay, keeping them apart and afloat as
the tide moves and their cargo changes. It also checks handmade plans, and replans around delays.
The command `berth` runs it on JSON files.

## The command

    stet build -o tmp/berth
    tmp/berth plan examples/scenario.json > tmp/plan.json
    tmp/berth check examples/scenario.json examples/handmade.json
    tmp/berth replan examples/scenario.json tmp/plan.json --delays examples/delays.json --now 2027-01-06T06:00:00Z

All three exit with 1 here, since one ship is too deep for this port and the handmade plan has faults.

| Exit code | Meaning |
|-|-|
| 0 | Every ship has a berth, or the checked plan is safe |
| 1 | A plan was printed but a ship was refused, or the checked plan has problems |
| 2 | A file or an option is wrong |
| 3 | Output was lost |
| 4 | A ship that has already arrived isn't safe, so `replan` printed no plan |

## The files
examples/ has one of each. Lengths are in metres and weights in tonnes, each to three places and up
to a million. Times are whole minutes with a zone, as in `2027-01-06T08:30:00Z`.

**A scenario** has:
- `quay`: sections that follow each other, each with its least `depth` below the tide's datum.
- `tide`: predicted heights, in order of time. The tide is taken to follow a straight line from each
  to the next, so two neighbours may be at most 60 minutes apart. A longer gap is bad input wherever
  it falls, and the command names the first. The real tide can still dip a little below the line
  between predictions, which the margin has to cover.
- `margin`: the least water under any keel.
- `vessels`, by name. Each has a `length`, a `stern_clearance`, a `bow_clearance` and an
  `earliest_arrival`. Its `cargo` is the weight aboard at some minutes after it arrives, from minute 0
  until the work is done, and `drafts` is its table from weight to draft. Both are joined by straight
  lines too.

**A plan** has `bookings` by name, each with an `arrival`, a `departure` and the `position` of the
stern. The bow points to the quay's higher marks. `refused` gives each other ship's reason:
`too_long`, `draft_unknown`, `beyond_tide_data`, `too_deep` or `no_room`.

**Delays** are a list. A ship is `late` `until` a time, or has a `stoppage` of its cargo work, which
starts `at_minute` of its schedule and lasts some `minutes`. They aren't saved in the plan, so pass
all the delays so far, in one file, to each later command. `late` means that the ship hasn't come, so
a replan may give its place to another. Once it has tied up, put its real arrival in the plan, and
take out any `late` that runs past that.

## The library
berths.stet lists what it offers. It does no input or output. In your own project, run
`stet add DIR port/berths`, where DIR is this folder, and then:

```stet
import json
import port/berths { Late, Scenario, Time, check_plan, make_plan, replan, with_delays }

const port_file: Str = embed "scenario.json"

fn main() {
  port = json.decode_strict<Scenario>(port_file)
  plan = make_plan(port)

  noon = Time.read("2027-01-06T12:00:00Z") else panic("that's a time")
  delayed = with_delays(port, [:late(Late { vessel: "Dunlin", until: noon })])
  for finding in check_plan(delayed, plan) { Console.print("{finding}") }

  for name, booking in replan(delayed, plan, noon).bookings {
    Console.print("{name} lies at {booking.position} m from {booking.arrival}")
  }
}
```

A `Scenario` can't hold a tide with a gap: reading one fails, `Tide.of` returns none, and building one
without asking panics. `first_gap` says where it is.

Ships are served in the order that they can arrive. Each gets its earliest safe minute, in the
shallowest of the spots tried that will do. One that would be refused jumps the queue if all the ships in its way can
go elsewhere. That's a good plan, but not always the one that fits the most ships. A year of six-minute
tides and 4,000 ships takes about 3 seconds.

## How sure it is
The proofs are of the library, for any scenario and for calls that return. Each names its
definitions, which are in src/berths/.

**Proved of a plan that the checker passes,** and of each that `make_plan` or `replan` returns
(safety.stet):
- Two ships that are there at the same time never overlap, clearances included.
- Each ship has its draft plus the margin under its whole hull, on arrival, on departure and at every
  moment between. That's in exact fractions of a minute, for the straight lines described above.
- Each stay is within the tide data, each scheduled weight within the draft table, and each ship
  within the quay.
- No two neighbouring predictions are more than 60 minutes apart.
- No ship comes before it can, or leaves before its work is done.
- Each ship is either booked or refused.

**Proved of refusals** (allowed.stet, refusals.stet). A booking is *allowed* if it keeps those rules
with its water judged a minute at a time, on the safe side, as NOTES.md describes. So one that clears
by less than a minute's change may be safe, and not allowed.
- The checker passes each plan whose bookings are allowed, and that names just the scenario's ships,
  each once. The planner still runs it on every answer, and it never finds a fault there.
- The search for one ship's berth finds the earliest allowed one, at any millimetre of the quay.
- A ship is refused only if no allowed berth is left for it among the plan's bookings, and its reason
  is true. Both count only the time from its earliest arrival, and in a replan from `now`. Some
  other plan might still have fitted it in.

**Proved of delays** (exact_delays.stet):
- A late ship's earliest arrival becomes the latest time that was given for it.
- After stoppages, the schedule's weight is at every moment no less than the exact one, and at most a
  kilogram more for each stoppage. The schedule doesn't end before the work does.
- No delay makes a ship seem to have less draft than it will, whatever the shape of its draft table.
- Delays change nothing but a ship's earliest arrival, its schedule and, after a stoppage, its drafts.

**Proved of a replan** (past.stet). It has to take the old plan's word for which ships have arrived:
those booked until `now`, unless the scenario says that they couldn't come by then.
- Each of those keeps its place and arrival, and stays until it was to leave or its work is done. No
  other ship is sent into it, and none is booked in the past.
- It gives up only if no allowed plan could leave those ships where they are.
- A ship keeps a berth, though it may be moved, if its booking is still allowed and clashes with no
  other that begins as early. A ship that has arrived counts for as long as it stays on.
- If all the old bookings are still allowed and no ship is new, none of them changes.

**Only tested.**
- On random ports, most of them replanned several times over: which of two clashing bookings stands,
  that a safe one is moved only for a ship that would otherwise be refused, and that a ship with a
  booking never loses it to one that had none.
- Against a plain model: that a stoppage adds no more time, weight or draft than it has to, and that
  weights, times and heights go into the straight lines in the right units.
- By examples: the order in which ships are served, jumping the queue, preferring shallow water,
  which problems the checker names, and which delays are refused.
- Reading and writing the files, the options, the wording of reasons, which gap in the tide data is
  named, and the exit codes.
  test/large.py also audits the built program's plans for thousands of ships from the files alone.
- That another project can add the library and run the example above.
- That calls end, and don't panic. Speed is measured by test/large.py, which sets no limit on it.
