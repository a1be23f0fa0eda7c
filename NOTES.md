# Notes

## Open questions
None.

## Rules that must always hold
1. No pallet is loaded without cleared paperwork.
2. No trailer carries more than its weight or its positions.
3. A shipment marked indivisible travels whole, on one trailer.
4. I'm never told to wait when that would make cleared freight late and an available trailer could
   take it now.
5. Every pallet that came in is on the floor until it leaves, and it leaves once.
6. A load list is in unloading order.
7. An entry is saved whole or not at all, and one that's refused changes nothing.
8. `undo` never takes back anything but the last entry that I made.
9. No part of an indivisible shipment leaves on paperwork that cleared before the rest was cancelled.
10. Every urgent shipment that's on the floor or expected is named in the plan.
11. I'm never told to send a trailer, or given a latest departure, at a time when it can't leave.
12. Loaded freight that isn't marked LATE arrives on time if it leaves when the plan says.
13. With no hours or holidays entered, every answer is what it was before there were hours, and a file
    from then still opens.
14. A load that isn't thin is never held for the least load.
15. With a least load of 0, every answer is what it was before there was one, and a file from then
    still opens.
16. Pallets that I don't list are numbered in their announced order.
17. No two loads on a lane would fit together on either one's trailer, or on an empty one.

The answers in rules 13 and 15 give way to rules 16 and 17, and to those below on the usual traffic
that a hold adds, lists and sets aside, and on a missed time that's moved later. Those apply with or
without hours or a least load.

## Other rules
Hours
- A trailer *can leave* when the dock and its lane are both open. *Open time* is time when the dock is
  open, and only that counts toward loading.
- A span has one day or a rising range within Mon to Sun, in any letter case, so `Mon-Mon` and
  `Sat-Mon` are refused. Its times are HH:MM. It ends after it starts, by 24:00, and includes both
  ends. Spans may share a day or overlap. `always`, in any letter case, has to stand alone.
- Spans go by what the clock shows. So a time that the clocks repeat is open both times, and one that
  they skip isn't open at all.
- A holiday leaves the dock no spans on that date. A span that ends at 24:00 the day before still
  includes that midnight, and so does `always`.
- Hours that leave some lane no minute of the week in common with the dock are refused, and so is
  removing a date that isn't a holiday. Replacing a lane keeps its hours.
- `setup` ends with the dock's hours, each lane's and the holidays, but not those that are `always` or
  `none`. Spans are shown as typed, and each holiday once, earliest first.

Deadlines and trailers
- Freight's time to leave is the last minute at which it can leave and still arrive when due.
- Freight is *late* only once its time to leave has passed, even with less time left than loading takes.
  "LATE by" is how late it would arrive, leaving at its first chance from now.
- Until then, it's *urgent* if the open time from the end of the trailer notice until its time to
  leave, if any, is no more than loading takes. The notice (`--trailer-notice`, 24 hours unless set)
  runs by the clock.
- A load to send that can't leave now is headed SEND AT, with its first chance, and is listed by that
  time.
- A first chance leaves no time to load, just as SEND NOW doesn't. So a plan made on Sunday can say
  SEND AT the minute that the dock opens, and "LATE by" counts from then.
- A SEND AT load makes room on the floor at once, as a SEND NOW load does, even while its crossing is
  shut.
- When trailers are short, urgent freight goes first, then late freight, then the rest.
- No trailer is held while urgent freight that it could carry has no trailer, even if it's taken by
  other freight that is more urgent still.
- No trailer is kept for urgent freight that isn't ready yet. The plan only warns of it.
- Any trailer can go anywhere, but it runs one lane on a trip, and each stop is on one lane. Axle
  weights, stacking, refrigeration and hazardous goods aren't considered.

"Can't be loaded yet"
- It lists freight that's stuck on the floor, overdue, or not expected until after it must leave, and
  each urgent shipment with pallets still expected, cleared or not. What must leave soonest is first.
- An urgent shipment's last reason is as in `10 pallets expected Fri 8 Jan 09:00`, unless those
  pallets are "overdue since" or "not expected until".
- If a row is URGENT, and the plan has no empty trailer and no held one, the section ends with
  `This plan leaves no trailer for the URGENT freight above.` Any empty or held trailer silences that
  line, even one that's too small, or held for another lane.

Waiting
- A wait is scored in percent of a trailer. It gains the extra freight that's expected. It costs 3,
  plus, in proportion to how full the trailer is, 1.5 an hour, up to 20 for the slack that it uses,
  and up to 100 as the floor goes from 70% to 100% full.
- Waits of 15 minutes to 48 hours are tried, and have to leave time to load (`--loading`). A load is
  held if one gains more than it costs. So with nothing to expect, a load is sent unless it's thin.
- Waits and slack are measured in open time, both for those limits and for their cost.
- A latest departure is brought forward to the trailer's last chance to leave before the floor is
  expected to overflow.
- "Plan again by" is when the chosen wait ends, or sooner if freight on that lane that isn't ready yet
  would have to start loading before then. It doesn't allow for other lanes. The dock is open then,
  and there's open time to load before the latest departure.
- Usual traffic adds at most the whole pallets, of its average weight, that the load has room for as it
  stands. Within that, it gets the room that announced freight is expected to leave.
- A hold for freight lists the usual traffic if that's half a pallet or more, or if it would list
  nothing else. The figure is what's expected on the lane, even if less of it would fit.
- Two trailers never wait for the same freight. The fuller one chooses first.
- A hold sets aside only as much of the lane's usual traffic as it counts on adding, in pallets. Each
  later trailer on the lane expects the usual traffic less all that's set aside, never below zero,
  and prints that figure. What's left has the same average weight.
- Trailers go to lanes by deadline, not by how much freight each has. A load that's sent moves to the
  smallest idle trailer that holds it.
- Two loads that are joined under rule 17 start on the largest trailer that holds them, of their own
  and the empty ones, and are then sent or held like any other load.
- Loads are joined before any has moved to a smaller trailer, if they can be, and then every load is
  judged afresh. If the join needs those moves, the loads that moved stay where they are, and a thin
  one that crowding sent keeps that reason.

The least load
- `--least-load` is a whole percentage from 0 to 100, and 0 until it's set. The settings line gives it
  only while it's above 0.
- A load is *thin* if it uses less than that share of its trailer's positions, and also less than that
  share of its weight. `depart` accepts a thin load.
- A thin load for which no wait is worth it, crowding included, is held for the longest wait that
  leaves time to load. That hold says `It's under the least load of 50%.`, and lists no expected
  freight. It sets none aside either, so another trailer on its lane may wait for that freight.
- A thin load is still sent if it's late, if it has no time to wait, or if urgent or late freight that
  its trailer could carry has none.
- Crowding sends a thin load only if the expected overflow leaves it no wait at all. Loads are judged
  from the fullest down, thin or not, and each counts as on the floor until it's been judged to go.
- A load is judged thin or not on the trailer that it would wait on, which is the largest that it can
  get. A thin one is held there, even if a wait would be worth it on a smaller one.
- A load that's sent still moves to a smaller trailer. It isn't held for being thin just on that one,
  and a thin load that crowding sent keeps that reason.

Learning
- A shipper is judged on their last 30 announcements, pallet by pallet, and their last 30 clearances.
  A stranger is assumed 40% on time, 60% within an hour and 80% within four, which counts as two.
- Canceled pallets count as no-shows, and so do pallets or paperwork while over 24 hours overdue.
  Moving an arrival time after it has passed doesn't excuse the lateness.
- When a missed time has been moved later, the *move* is from the first time missed to the latest
  given. That shipment's chances of arriving, for a load and for the floor, count from the new time,
  with the move taken off each of the shipper's own past delays, down to zero. What's assumed of a
  stranger isn't shortened, and the shipper's record doesn't change.
- A removed shipment's open announcement isn't held against its shipper. What was already learned
  from it stays.
- Freight that isn't announced yet is expected only in open time, at the lane's rate per open hour
  over the last two weeks. It crowds the floor from when such freight has come, and adds to a load
  from when it has cleared.
- That rate counts all of the two weeks' freight, even what came while the dock was shut, and takes
  their open hours from the hours that are set now. If they had none, no such freight is expected.
- Shippers' delays and records go by the clock, and so does the notice that their freight usually
  gives.

Entries
- Every entry, even `depart`, is accepted at any hour.
- Entries take effect in the order in which they're made, whatever their `--at`. So a `clear` that's
  entered after a `cancel` or a `block` clears, and rule 9 goes by that order.
- Names are kept in capitals, and can't have `:` or `=`. A shipment is forgotten once it has all left,
  and its id can then be used again.
- Paperwork can clear before the freight arrives. If more pallets come than were announced, it has to
  clear again.
- Only an announced shipment can arrive in parts.
- When `cancel` leaves part of an indivisible shipment on the floor, its clearance is withdrawn, as by
  `block` at that time, and the reply says so if it was cleared. After `clear`, what has come travels
  as the whole shipment. A file doesn't show which shipments an earlier build left short, so those
  stay cleared until they're blocked.
- An `arrive` that lists no pallets takes the rest at their announced weights. Each pallet that came
  before stands for the announced one that's nearest in weight, or on a tie the lighter one, and among
  equal weights the first announced.
- A file keeps only the pallets that are still to come. So if an earlier build reordered them, on a
  shipment that has partly come, they stay that way. Listing them with `arrive` numbers them as typed.
- Arrivals are accepted on a full floor. A departure that breaks a loading rule is refused.
- A pallet takes one position. Weights are whole kg. To catch slips, a weight or a number of positions
  is at most 1,000,000, a group at most 10,000 pallets, a travel time at most 30 days, and a year
  from 2000 to 2999.
- Times are to the minute, in the machine's time zone or TZ's, and so are due times at far stops. An
  hour that the clocks repeat means the earlier one, and one that they skip is refused.
- A time with no date is today's, even for `--at`, which may be in the future. So just after midnight,
  an entry for 23:50 needs yesterday's date.
- `undo` takes back the latest accepted entry, even one that changed nothing, such as a `set` with no
  options, and prints that entry's reply. A second `undo` is refused, and so is one right after `init`.
- Refused entries, plans and commands that only show things don't count for `undo`, but undoing past
  a plan needs a new plan.
