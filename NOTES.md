# Notes

## Open questions about the spec
None.

## Rules that must always hold
1. Two ships that are there at the same time never overlap, clearances included.
2. A ship always has its draft plus the margin of water under its whole hull: on arrival, on
   departure and at every moment between.
3. Nothing counts as safe without data: not a time beyond the tide predictions, a stay on predictions
   more than an hour apart, a weight beyond the draft table or a place beyond the quay.
4. No ship comes before it can, unless it's reported to have, or leaves before its cargo work is done.
5. No ship is forgotten. Each gets a berth, or is refused with a true reason, and only if there's
   no safe berth left for it.
6. A ship that has arrived, as README.md defines it, is never moved or given another arrival time, and
   no other ship is sent into it. Replanning never books any other ship in the past.
7. A ship that ties up late is never held past its booked departure, unless its work needs it.
8. No delay makes a ship seem to have less draft than it will.
9. A list in which one ship's stoppages overlap or run backwards is never accepted, and no other list
   is refused for its order.
10. Replanning a plan that nothing has disturbed changes no booking, with any `--push`. A refusal's
    reason can change, since it only counts the time from `now`.
11. Pushing never takes a ship past its limit, brings it earlier, moves it along the quay or costs it
    its berth.
12. A ship is never sent away from its usual position just so that it can come sooner, and is never
    refused if it would have been booked with none.
13. No ship gets a new or changed booking away from its usual position without the command saying so.
14. `changes` names every ship whose booking or refusal differs, and no other.

## Other rules
- The clearances that face each other add up, and all clearances stay within the quay.
- A place is free a minute after a departure.
- A draft table may fall as the weight rises.
- In each minute, a ship's deepest draft is set against the lowest tide, and both are rounded to the
  safe side. So a stay that clears by less than one minute's change may be rejected.
- Exactly the margin is enough. Depth counts under the hull, and not under the clearances.
- A planned stay is as long as the cargo schedule, which has to include any time for mooring. A
  handmade one may be longer, and the ship then keeps its last cargo.
- The way in from the sea isn't considered, and a ship never shifts along the quay during its stay.
- Ships that can arrive at the same time are served in the order that they're listed. Those that lost
  their bookings in a replan go in the order of those bookings, and those that are moved aside for
  another ship go in the order that they were placed.
- The command refuses an option that's given twice.
- A replan fails if a ship that has arrived isn't safe, even one that has since left. If an `arrived`
  is bad input as well, that's what is reported.
- `arrived` has no position, so `check` and `replan` take the word of the plan that's passed in. If the
  ship lies elsewhere, replan from the plan that it followed.
- A replan fails if a ship that has tied up clashes with one that's only taken to have arrived, since
  the other may really be there. If it isn't, report it `late`.
- The command only takes arrivals from the delays, and not from a scenario file.
- A ship that has left stays in the plan until it's taken out of the scenario. A ship that's taken
  out loses its booking, but replanning fails if it's still alongside.
- A replan keeps each other booking that's still safe, and of two that clash, the earlier. Apart from
  pushing, it moves a safe one only for a delayed, displaced or new ship that would otherwise be
  refused. A ship that had a booking never loses it to one that had none, and one that was refused
  before only gets free room.
- A booking that a replan has lengthened counts as kept from then on. So a later one isn't lengthened
  into it, and it can be pushed or moved aside like any other.
- A ship that lost its booking and has been placed again can be pushed for one that's ahead of it. It
  keeps its new position, and its own wait counts toward its limit.
- A ship that finds no berth in its turn gets any room that later pushes open, before it jumps the
  queue.
- Each berth that a ship tries when it jumps the queue is the first that it could have with only the
  ships that have arrived in its way. It tries just one at its usual position, and one with none.
- A ship that was placed elsewhere isn't brought back if a later move frees its usual position.
- `changes`, `check` and the lines on standard error replace control characters in a name, so each
  ship takes one line.
- The weight during a stoppage is rounded up to a kilogram. If that changes it, and the ship's draft
  table falls anywhere as the weight rises, the table is deepened by its steepest fall per kilogram:
  1 mm for a real ship. The delay is refused if that takes a draft over 1,000 km.
