# Reviews

## 6 January 2027, at b478f1a
**No bug was found.**

Tried, all through the built command:
- About 100 odd files and options: repeated names and fields, files that are cut short or doubled,
  odd ship names, numbers and times at and past their limits, and mistyped usual positions.
- 4,000 random small ports, each replanned up to three times with delays, new ships, usual positions
  and pushes. A separate model found no overlap, grounding or short stay in any plan, and `changes`
  named the right ships. Replanning with no new delay changed no booking.
- Up to 8,000 ships over a year, and one-minute tides, one-metre sections and 500-row draft tables.

### For the owner to decide
Each of these was seen. They follow README.md or NOTES.md, but could hurt a user. "The port" has a
quay of 200 m that's 10 m deep, a margin of 0.5 m, a level tide for 48 hours, and ships of 80 m with
clearances of 10 m that can come from 02:00 and work for 240 minutes. "The plan" has A at 10 m and B at
110 m from 02:00, and C at 10 m from 06:01.

1. **Stoppages that are listed out of order can make a grounding pass.** Each one's minute counts in the
   schedule that those listed before it left. In the port, let the tide be -2.4 m at 04:00. A can come
   from 00:00, unloads from a draft of 9 m to 5 m, and is booked from 00:00 to 08:00. It stops for 120
   minutes at minute 60, and again at minute 200. In that order, `check` says that it lacks water at
   03:45. With the two swapped, it says "The plan is safe". Should that order be refused, or sorted?
2. **So can forgetting the delays.** With an empty list, that same plan is "safe", since a plan doesn't
   record the delays that it was made for.
3. **A usual position that can't be had is dropped without a word.** With 1100 mistyped for 110, or with
   5, which leaves no room for the clearance, `plan` puts A at 10 m and exits with 0. If the tide data
   ends at 10:00, and A and B both have 10, B goes to 110 m. The ticket says that the planner always
   chooses the usual position. This is the first open question in NOTES.md, and a warning would help
   whichever way that goes.
4. **A ship that has left can block every replan.** Drop the predictions before 07:00, as someone who
   keeps the tide up to date might, and replan the plan at 07:00. It exits with 4, naming A and B, which
   left at 06:00, as well as C. The planner has to keep the old tide, or take out the ships that left.
5. **So can an overrun that's reported a little late.** Stop A for 60 minutes, and replan the plan at
   06:10. C is taken to have come at 06:01, so it exits with 4 and "C overlaps A". The message doesn't
   say that reporting C `late` is the way out.
6. **`max_push` doesn't bind a queue jump.** On a quay of 100 m, A has a `max_push` of 0 and is booked at
   02:00. A new ship that only floats from 02:00 to 06:00 takes its place, and A is put back by 241
   minutes, with no `--push`.
7. **A push can get another ship refused.** On a quay of 100 m with tide until 15:00, A is booked at 02:00
   but late until 03:00, B is booked at 06:01, and N is new. A replan at 01:00 books all three. With
   `--push 60`, it refuses N.
8. **`check` takes refusals on trust.** A plan that refuses all three ships as `too_long` gets "The plan
   is safe: 0 booked, 3 refused." and exit code 0.
9. **A stoppage after the work's end also adds the time until it starts.** One of 10 minutes at minute
   1000, mistyped for 100, makes A's stay 1,010 minutes long. A test asks for that, but neither README.md
   nor NOTES.md says so.
10. **A refusal's reason can change with no delay.** A ship that draws 12 m is `too_deep`. A replan three
    hours before the tide data ends makes that `beyond_tide_data`, and `changes` exits with 1. `no_room`
    can turn into `too_deep` in the same way. The new reason is true, as rule 5 of NOTES.md asks, but
    rule 10 says that an undisturbed plan comes back unchanged. Should it speak only of bookings?
11. **Usual positions make a crowded port over ten times slower,** and past README.md's "nearly a minute".
    These use the generators in test/large.py. `plan` for `scenario(4000, YEAR, 1)` takes 13 s, and
    101 s after `with_regulars`. For `scenario(6000, YEAR, YEAR)` it takes 9 s, and 137 s if each ship
    has one of seven usual positions. It isn't counted as a bug, since the first port has a year's ships
    waiting at once, and the second refuses a quarter of its ships.

## 6 January 2027, at f5fa612
**No bug was found.** This review looked where the one above didn't:
- The library, called from another project: a scenario built in code, delays applied in two calls,
  saving and reading back a delayed scenario, the largest push, and catching failures.
- What `check` says, word for word, against a separate model in exact fractions. They agreed on all
  12,520 findings for 3,000 random plans with bookings changed at random.
- Those ports with the dates, the quay's marks and the datum shifted, the ships renamed and the times
  in mixed zones. Plans and replans shifted to match. Replanning an empty plan gave the answer of
  `plan`, and taking out the refused ships changed none of its bookings.
- Pipes, links, a byte order mark, swapped files, a full disk, and odd ways to write a time or a number.
- Speed with stays of up to 120 days, 6,000 identical ships, and every ship of a year delayed at once.
  Each took under 5 s. The slowest case was `scenario(4000, YEAR, YEAR)` of test/large.py with the quay
  3 m shallower, where 689 ships are too deep: `plan` took 37 s, and a replan with no delay 29 s.

### For the owner to decide
Each of these was seen, and breaks no written rule. "The port" and "the plan" are as above, and the
numbers go on from there.

12. **A stoppage that's listed twice counts twice, and can make a grounding pass.** In the port, let the
    tide be -1 m at 05:00. A can come from 00:00, loads from a draft of 5 m to 9 m, is booked from 00:00
    to 08:00, and stops for 60 minutes at minute 60. `check` says that it lacks water at 04:45. With that
    entry twice, it says "The plan is safe". README.md's "The same entry twice is harmless" is about
    `arrived`, but could be taken for all delays. Should an exact repeat be refused?
13. **A delay can call a ship in 17 hours early, with no notice.** A is the only ship, and is booked by
    hand at 110 m from 20:00 to midnight. Give it a stoppage of one minute, and replan at 03:00. It's
    booked at 10 m from 03:00, with or without `--push 60`, though its own berth is free for that minute.
14. **A ship that a replan books at `now` counts at once as having arrived.** On a quay of 100 m, A alone
    is booked at 02:00 and late until 03:00. A replan at 05:00 books it from 05:00. Lower the tide at
    07:00 to -5 m, and replan that answer, still at 05:00. It exits with 4, though nobody has called A in.
    Replanning the first plan instead books it safely from 07:06.
15. **Preferring shallow water can get a ship refused.** A and B are the only ships, and the tide data
    ends at 10:00. The quay is 10.01 m deep up to 120 m, and 10 m deep beyond, and `plan` books both.
    Split the first section at 50 m, with no change of depth. Now A lies at 50 m, to save a centimetre,
    and B is refused as `no_room`. `check` still passes them at 10 m and 110 m.
16. **Correcting a stoppage doesn't shorten the stay.** Stop A for 600 minutes, mistyped for 60, and
    replan the plan at 03:00. A stays until 16:00. Correct it and replan that answer, and A still holds
    its berth until 16:00, though its work ends at 07:00. The planner has to go back to the older plan.
17. **Spare time in a handmade booking can block a replan.** Let the tide be -2 m at 11:00. A alone draws
    9 m, is safely booked from 02:00 to 10:00, and ties up at 02:30. Its stay then runs to 10:30, so
    `replan` exits with 4 and "no plan is safe", though its work is done at 06:30.
18. **A ship that never came can't be cancelled in one step.** Take A out of the scenario, and replan the
    plan at 03:00. It exits with 4, since A is taken to be alongside. Reporting it `late` as well exits
    with 2, since it isn't in the scenario. Neither message says to take it out of the plan too.
