# Notes

## Open questions about the spec
- **May two ships share a clearance?** No. The gap between two hulls is at least the sum of the
  clearances that face each other.
- **May a clearance reach past the end of the quay?** No, since mooring lines need quay too.
- **May a ship arrive in the minute that another leaves the same place?** No. A ship is there both
  on arrival and on departure, so the next comes a minute later at the soonest.
- **What if a delay will ground a ship that's already alongside?** Replanning fails, and says when
  and by how much. A person has to change its cargo schedule, since the planner can't move it.
- **Can a ship be reported `late` after it has come?** No. `late` until after its booked arrival means
  that it hasn't come, so a replan books it afresh and may give its place away, even if `until` has
  passed. If it has come, put its real arrival in the plan, and take out any `late` that runs past
  that. The alternative is a new input that says which ships have tied up.
- **Should a ship that has left be able to stop a replan?** It does. Its stay is still checked, so
  replanning fails if newer tide data starts after its arrival, or shows that it lacked water. Take it
  out of the scenario and the delays. The alternative is to drop such ships from the plan unchecked.
- **Should a plan record the delays that it was made for?** It doesn't, so a later command that
  isn't given them judges the undelayed ships, and doesn't warn.
- **May a draft table fall as the weight rises?** Yes, since trim can do that. Rounding a stoppage's
  weight up isn't the safe side then, so the table is deepened a little. See the last rule below.

## Rules that must always hold
1. Two ships that are there at the same time never overlap, clearances included.
2. A ship always has its draft plus the margin of water under its whole hull: on arrival, on
   departure and at every moment between.
3. Nothing counts as safe without data: not a time beyond the tide predictions, a stay on predictions
   more than an hour apart, a weight beyond the draft table or a place beyond the quay.
4. No ship comes before it can, or leaves before its cargo work is done.
5. No ship is forgotten. Each gets a berth, or is refused with a true reason, and only if there's
   no safe berth left for it.
6. Replanning never moves a ship that has arrived, as defined below, and never books one in the past.
7. No delay makes a ship seem to have less draft than it will.

## Other rules
- In each minute, a ship's deepest draft is set against the lowest tide, and both are rounded to the
  safe side. So a stay that clears by less than one minute's change may be rejected.
- Exactly the margin is enough. Depth counts under the hull, and not under the clearances.
- A planned stay is as long as the cargo schedule, which has to include any time for mooring. A
  handmade one may be longer, and the ship then keeps its last cargo.
- The way in from the sea isn't considered, and a ship never shifts along the quay during its stay.
- Ships that can arrive at the same time are served in the order that they're listed. Those that lost
  their bookings in a replan go in the order of those bookings, and those that are moved aside for
  another ship go in the order that they were placed.
- The command refuses an option that's given twice.
- A check doesn't question the reason that a plan gives for refusing a ship.
- In a replan, a ship that's booked at or before `now` has arrived, unless its earliest arrival is
  now after that booking. It stays until it was to leave, or until its work is done if that's later.
- A ship that has left stays in the plan until it's taken out of the scenario. A ship that's taken
  out loses its booking, but replanning fails if it's still alongside.
- A replan keeps each other booking that's still safe, and of two that clash, the earlier. It moves a
  safe one only for a delayed, displaced or new ship that would otherwise be refused. A ship that had a
  booking never loses it to one that had none, and one that was refused before only gets free room.
- Stoppages apply in order, each to the schedule that the earlier ones left. The weight during one is
  rounded up to a kilogram. If that changes it, and the ship's draft table falls anywhere as the
  weight rises, the table is deepened by its steepest fall per kilogram: 1 mm for a real ship. The
  delay is refused if that takes a draft over 1,000 km.
