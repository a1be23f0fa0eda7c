# Notes

## Open questions
None.

## Rules that must always hold
1. No pallet is loaded without cleared paperwork, and no part of an indivisible shipment leaves on
   paperwork that cleared before the rest was canceled.
2. No trailer carries more than its weight or its positions.
3. A shipment marked indivisible travels whole, on one trailer.
4. I'm never told to wait when that would make cleared freight late and an available trailer could
   take it now.
5. Every pallet that came in is on the floor until it leaves, and it leaves once.
6. A load list is in unloading order.
7. An entry is saved whole or not at all, and one that's refused changes nothing.
8. `undo` never takes back anything but the last entry that I made.
9. Every urgent shipment that's on the floor or expected is named in the plan.
10. I'm never told to send a trailer, or given a latest departure, at a time when it can't leave.
11. Loaded freight that isn't marked LATE arrives on time if it leaves when the plan says.
12. A load that isn't thin is never held for the least load.
13. Pallets that I don't list are numbered in their announced order.
14. No two loads on a lane would fit together on either one's trailer, or on an empty one.
15. A file that an earlier build saved still opens.

## Other rules
These add to SPEC.md and README.md, and use README.md's terms. Its "Known limits" are cited by number.

Hours
- A span has one day or a rising range within Mon to Sun, in any letter case, so `Mon-Mon` and
  `Sat-Mon` are refused. Its times are HH:MM. It ends after it starts, by 24:00, and includes both
  ends. Spans may share a day or overlap. `always`, in any letter case, has to stand alone.
- Spans go by what the clock shows. So a time that the clocks repeat is open both times, and one that
  they skip isn't open at all.
- A holiday leaves the dock no spans on that date. A span that ends at 24:00 the day before still
  includes that midnight, and so does `always`.
- Removing a date that isn't a holiday is refused. Replacing a lane keeps its hours.
- `setup` ends with the dock's hours, each lane's and the holidays, but not those that are `always` or
  `none`. Spans are shown as typed, and each holiday once, earliest first.

Deadlines
- Freight isn't late until its time to leave has passed, even with less time left than loading takes.
  "LATE by" is how late it would arrive, leaving at its first chance from now, with no time to load.
- Until then, it's urgent if the open time from the end of the trailer notice until its time to leave,
  if any, is no more than loading takes. The notice (`--trailer-notice`, 24 hours unless set) runs by
  the clock.
- A SEND AT load is listed by its first chance. It makes room on the floor at once, as a SEND NOW load
  does, even while its crossing is shut.

Trailers
- Any trailer can go anywhere, and each stop is on one lane. Axle weights, stacking, refrigeration and
  hazardous goods aren't considered.
- The larger of two trailers has more positions, or as many and a greater payload.
- A load starts on the largest trailer that it can get, and is judged thin or not there. For a joined
  load, that's the largest that holds it, of its two trailers and the empty ones.
- A load that's sent moves to the smallest idle trailer that holds it. But see known limit 7.
- Loads are joined before any has moved, if they can be, and then every load is judged afresh. If the
  join needs those moves, the loads that moved stay where they are.
- No trailer is held while urgent freight that it could carry has none, even if it's taken by other
  freight that is more urgent still. But none is kept for urgent freight that isn't ready yet. The plan
  only warns of it.

"Can't be loaded yet"
- It lists freight that's stuck on the floor, overdue, or not expected until after it must leave, and
  each urgent shipment with pallets still expected, cleared or not. What must leave soonest is first.
- An urgent shipment's last reason is as in `10 pallets expected Fri 8 Jan 09:00`, unless those
  pallets are "overdue since" or "not expected until".
- If a row is URGENT, and the plan has no empty trailer and no held one, the section ends with
  `This plan leaves no trailer for the URGENT freight above.` Any empty or held trailer silences that
  line, even one that's too small (known limit 10).

Waiting
- A wait is scored in percent of a trailer. It gains the extra freight that's expected, but see known
  limits 2 to 4. It costs 3, plus, in proportion to how full the trailer is, 1.5 an hour, up to 20 for
  the slack that it uses, and up to 100 as the floor goes from 70% to 100% full.
- Waits of 15 minutes to 48 hours are tried, and have to leave time to load (`--loading`). A load is
  held if one gains more than it costs. Slack, like a wait, is measured in open time.
- Loads are judged from the fullest down, thin or not, and each counts as on the floor until it's been
  judged to go.
- A latest departure is brought forward to the trailer's last chance to leave before the floor is
  expected to overflow.
- "Plan again by" is when the chosen wait ends, or sooner if freight on that lane that isn't ready yet
  would have to start loading before then. But see known limit 4.
- Usual traffic adds at most the whole pallets, of its average weight, that the load has room for as it
  stands. Within that, it gets the room that announced freight is expected to leave. So a load may be
  sent although a lighter pallet would have fit, or held for one that turns out too heavy.
- A hold for freight lists the usual traffic if that's half a pallet or more, or if it would list
  nothing else. The figure is what's expected on the lane, even if less of it would fit.
- Two trailers never wait for the same freight, but see known limit 1. Of the usual traffic, a hold sets
  aside only the pallets that it counts on adding. Each later trailer on the lane expects the rest,
  never below zero and at the same average weight, and prints that figure.

The least load
- `--least-load` is a whole percentage from 0 to 100, and 0 until it's set. The settings line gives it
  only while it's above 0.
- A thin load for which no wait is worth it, crowding included, is held for the longest wait that
  leaves time to load. That hold lists no expected freight, and sets none aside, so another trailer on
  its lane may wait for that freight.
- A thin load is still sent if it's late, if it has no time to wait, or if urgent or late freight that
  its trailer could carry has none. Crowding sends it only if the expected overflow leaves it no wait at
  all, but see known limit 11.
- A load that moves to a smaller trailer isn't held for being thin just on that one (known limit 13). A
  thin load that crowding sent keeps that reason when it moves, even if a join that needed the move
  has eased the floor.

Learning
- A shipper is judged on their last 30 announcements, pallet by pallet, and their last 30 clearances.
  A stranger is assumed 40% on time, 60% within an hour and 80% within four, which counts as two.
- Canceled pallets count as no-shows, and so do pallets or paperwork while over 24 hours overdue.
- Giving a later arrival time after one was missed doesn't excuse the lateness, and the shipper's record
  doesn't change. The *postponement* runs from the first time missed to the latest given. That
  shipment's chances of arriving, for a load and for the floor, count from the new time, with the
  postponement taken off each of the shipper's own past delays, down to zero. What's assumed of a
  stranger isn't shortened.
- A removed shipment's open announcement isn't held against its shipper. What was already learned
  from it stays.
- Usual traffic is expected only in open time, at the lane's rate per open hour over the last two
  weeks. It crowds the floor from when such freight has come, and adds to a load from when it has
  cleared.
- That rate counts all of the two weeks' freight, even what came while the dock was shut, but see known
  limit 14. It takes their open hours from the hours that are set now. If they had none, no usual
  traffic is expected.
- Shippers' delays and records go by the clock, and so does the notice that their freight usually
  gives.

Entries
- Every entry, even `depart`, is accepted at any hour, and arrivals are accepted on a full floor. A
  departure that breaks a loading rule is refused.
- Entries take effect in the order in which they're made, whatever their `--at`. So a `clear` that's
  entered after a `cancel` or a `block` clears, and rule 1 goes by that order.
- Names are kept in capitals, and can't have `:` or `=`. A shipment is forgotten once it has all left,
  and its id can then be used again.
- Paperwork can clear before the freight arrives. Only an announced shipment can arrive in parts.
- When `cancel` withdraws a clearance, it does so as `block` would at that time, and the reply says so.
  After `clear`, what has come travels as the whole shipment. A file doesn't show which shipments an
  earlier build left short, so those stay cleared until they're blocked.
- An `arrive` that lists no pallets takes the rest at their announced weights. Each pallet that came
  before stands for the announced one that's nearest in weight, or on a tie the lighter one, and among
  equal weights the first announced.
- A file keeps only the pallets that are still to come. So if an earlier build reordered them, on a
  shipment that has partly come, they stay that way. Listing them with `arrive` numbers them as typed.
- A pallet takes one position. Weights are whole kg. To catch slips, a weight or a number of positions
  is at most 1,000,000, a group at most 10,000 pallets, a travel time at most 30 days, and a year
  from 2000 to 2999.
- Times are to the minute, in the machine's time zone or TZ's, and so are due times at far stops. An
  hour that the clocks repeat means the earlier one, and one that they skip is refused.
- A time with no date is today's, even for `--at`. So just after midnight, an entry for 23:50 needs
  yesterday's date. An `--at` may be in the future, but see known limit 14.
- `undo` prints the reply of the entry that it takes back. A second `undo` is refused, and so is one
  right after `init`. A `set` with no options counts as an entry. Plans and commands that only show things
  don't, but undoing past a plan needs a new plan.
