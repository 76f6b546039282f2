# Notes

## Open questions about the spec
Each has the safer answer for now.
- **May two ships share a clearance?** No. The gap between two hulls is at least the sum of the
  clearances that face each other.
- **May a clearance reach past the end of the quay?** No, since mooring lines need quay too.
- **May a ship arrive in the minute that another leaves the same place?** No. A ship is there both
  on arrival and on departure, so the next comes a minute later at the soonest.

## Rules that must always hold
1. Two ships that are there at the same time never overlap, clearances included.
2. A ship always has its draft plus the margin of water under its whole hull: on arrival, on
   departure and at every moment between.
3. Nothing counts as safe without data: not a time beyond the tide predictions, a weight beyond the
   draft table or a place beyond the quay.
4. No ship comes before it can, or leaves before its cargo work is done.
5. No ship is forgotten. Each gets a berth, or is refused with a true reason, and only if there's
   no safe berth left for it.
6. Replanning never moves a ship that's already alongside, and never books one in the past.
