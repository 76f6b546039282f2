# Notes

## Open questions about the spec
None.

## Rules that must always hold
1. Two ships that are there at the same time never overlap, clearances included.
2. A ship always has its draft plus the margin of water under its whole hull: on arrival, on
   departure and at every moment between.
3. Nothing counts as safe without data: not a time beyond the tide predictions, a stay on predictions
   more than an hour apart, a weight beyond the draft table or a place beyond the quay.
4. No ship comes before it can, unless it's reported to have, or leaves before its cargo work is done.
5. No ship is forgotten. Each gets a berth, or is refused with a true reason, and only if there's
   no safe berth left for it.
6. A ship that has arrived, as README.md defines it, is never moved or given another arrival time, and
   no other ship is sent into it. Replanning never books any other ship in the past.
7. A ship that ties up late is never held past its booked departure, unless its work needs it.
8. No delay makes a ship seem to have less draft than it will.
9. A list in which one ship's stoppages overlap or run backwards is never accepted, and no other list
   is refused for its order.
10. Replanning a plan that nothing has disturbed changes no booking, with any `--push`. A refusal's
    reason can change, since it only counts the time from `now`.
11. Pushing never takes a ship past its limit, brings it earlier, moves it along the quay or costs it
    its berth.
12. A ship is never sent away from its usual position just so that it can come sooner, and is never
    refused if it would have been booked with none.
13. No ship gets a new or changed booking away from its usual position without the command saying so.
14. `changes` names every ship whose booking or refusal differs, and no other.

## Other rules

### Places and water
- The clearances that face each other add up, and all clearances stay within the quay.
- A place is free a minute after a departure.
- A draft table may fall as the weight rises.
- In each minute, a ship's deepest draft is set against the lowest tide, and both are rounded to the
  safe side. So a stay that clears by less than one minute's change may be rejected.
- Exactly the margin is enough. Depth counts under the hull, and not under the clearances.
- A planned stay is as long as the cargo schedule, which has to include any time for mooring. A
  handmade one may be longer, and the ship then keeps its last cargo.
- The way in from the sea isn't considered, and a ship never shifts along the quay during its stay.

### Planning
- Ships that can arrive at the same time are served in the order that they're listed. Those that lost
  their bookings in a replan go in the order of those bookings, and those that are moved aside for
  another ship go in the order that they were placed.
- Of the spots that are tried at a ship's earliest minute, it gets the shallowest that will do.
- A usual position reserves nothing, and doesn't change the order in which ships are served. A booking
  elsewhere is no fault, and isn't brought back if a later move frees the usual position.
- A ship that jumps the queue tries just one berth at its usual position, and then one with none. Each
  is the first that it could have with only the ships that have arrived in its way. One that's
  moved aside for it goes to its own usual position if any time is left there.

### Delays
- A stoppage may start exactly as the last one ends, and one of 0 minutes is ignored. Only those in the
  same list are compared, so a second call of `with_delays` doesn't notice a repeat.
- The weight during a stoppage is rounded up to a kilogram. If that changes it, and the ship's draft
  table falls anywhere as the weight rises, the table is deepened by its steepest fall per kilogram:
  1 mm for a real ship. The delay is refused if that takes a draft over 1,000 km.
- The same `arrived` twice is harmless. One that's bad input is reported before any ship that isn't safe.
- `arrived` has no position, so `check` and `replan` take the word of the plan that's passed in. If the
  ship lies elsewhere, replan from the plan that it followed.
- The command only takes arrivals from the delays, and not from a scenario file.

### Replanning
- A ship that has left stays in the plan until it's taken out of the scenario. Any ship that's taken out
  loses its booking.
- Bookings are kept, and then lengthened, in order of booked arrival, with ties as the plan lists them.
  One that has been lengthened counts as kept from then on. So a later one isn't lengthened into it, and
  it can be pushed or moved aside like any other.
- In pushing, one ship is ahead of another if it has arrived, or if the old plan has it arriving sooner,
  or at the same minute and listed first. Those behind are pushed from first to last.
- A ship that keeps its turn never comes before its old arrival, and its own wait has no limit. It stays
  for as long as its work, even if a handmade booking was longer.
- If that ship has a usual position, only free room there counts when its pushes are weighed. It takes
  room elsewhere only if it can't keep its turn.
- A ship that lost its booking and has been placed again can be pushed for one that's ahead of it. It
  keeps its new position, and its own wait counts toward its limit.
- A ship that finds no berth in its turn gets any room that later pushes open, before it jumps the
  queue.
- Nobody is pushed for a new ship, or one that was refused before.

### The command and the library
- The command refuses an option that's given twice, and `changes` refuses `--delays`.
- `--push` and `max_push` are whole minutes, 0 or more. A `usual_position` of `null` is none.
- A gap in the tide data is bad input wherever it falls, and the command names the first. In the
  library, `Tide.of` returns none for one, building a `Scenario` with one panics, and `first_gap` says
  where it is.
- The lines about usual positions don't change the exit code. A booking counts as changed even if only
  its times did.
- `changes` orders names by character code, and prints `No changes.` if there are none.
- `changes`, `check` and the lines on standard error replace control characters in a name, so each
  ship takes one line.
