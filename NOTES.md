# Notes

## Open questions
- **When does waiting "make freight late" if the freight has no trailer at all?** That depends on
  when the next trailer comes, which the spec doesn't say. The dock has a setting for how long it
  takes to get one (`--trailer-notice`, 24 hours unless set). Freight that has to leave within that
  time, plus the time to load it, is *urgent*. No trailer is held while urgent freight that it could
  carry has no trailer, even if it's taken by other freight that is more urgent still.
- **Which goes first when trailers are short: freight that's already late, or freight that's about
  to be?** Urgent freight that can still be on time goes first, then late freight, then the rest.
- **Is freight already late when it has less time left than loading takes?** Here it isn't, since
  the crew may have begun. So it can take the last trailer from freight that could surely be on time.
  If it counted as late, a plan that's made during loading could give its trailer away.
- **Should a trailer be kept for urgent freight that isn't ready yet?** Here it isn't. The last one
  can leave with freight that's due next week, an hour before urgent freight comes or clears. A plan
  warns of such freight only if it's stuck on the floor, overdue, or expected too late.
- **May an indivisible shipment leave short?** After `cancel`, what has come is the whole shipment,
  and its paperwork stays cleared. The alternative is that it has to clear again.
- **Can any trailer go anywhere?** Here it can, but it runs one lane on a trip, and each stop is on
  one lane. Axle weights, stacking, refrigeration and hazardous goods aren't considered.

## Rules that must always hold
1. No pallet is loaded without cleared paperwork.
2. No trailer carries more than its weight or its positions.
3. A shipment marked indivisible travels whole, on one trailer.
4. I'm never told to wait when that would make cleared freight late and an available trailer could
   take it now.
5. Every pallet that came in is on the floor until it leaves, and it leaves once.
6. A load list is in unloading order.
7. An entry is saved whole or not at all, and one that's refused changes nothing.
8. `undo` never takes back anything but the last entry that I made.

## Other rules
Waiting
- Freight has to leave by its due time less its stop's travel time. The dock is taken to be open at
  all hours, so a latest departure can fall at night.
- A wait is scored in percent of a trailer. It gains the extra freight that's expected. It costs 3,
  plus, in proportion to how full the trailer is, 1.5 an hour, up to 20 for the slack that it uses,
  and up to 100 as the floor goes from 70% to 100% full.
- Waits of 15 minutes to 48 hours are tried, and have to leave time to load (`--loading`). A load is
  held if one gains more than it costs. So with nothing to expect, even a small load is sent.
- A latest departure is brought forward to before the floor is expected to overflow.
- "Plan again by" is when the best wait ends, or sooner if freight on that lane that isn't ready yet
  would have to start loading before then. It doesn't allow for other lanes.
- Two trailers never wait for the same freight. The fuller one chooses first.
- Trailers go to lanes by deadline, not by how much freight each has. A load that's sent moves to the
  smallest idle trailer that holds it.

Learning
- A shipper is judged on their last 30 announcements, pallet by pallet, and their last 30 clearances.
  A stranger is assumed 40% on time, 60% within an hour and 80% within four, which counts as two.
- Canceled pallets count as no-shows, and so do pallets or paperwork while over 24 hours overdue.
  Moving an arrival time after it has passed doesn't excuse the lateness.
- A removed shipment's open announcement isn't held against its shipper. What was already learned
  from it stays.
- Freight that isn't announced yet is expected at the lane's rate over the last two weeks. It
  crowds the floor from when such freight has come, and adds to a load from when it has cleared.

Entries
- Names are kept in capitals, and can't have `:` or `=`. A shipment is forgotten once it has all left,
  and its id can then be used again.
- Paperwork can clear before the freight arrives. If more pallets come than were announced, it has to
  clear again.
- Only an announced shipment can arrive in parts.
- An `arrive` that lists no pallets takes the rest at their announced weights. Each pallet that came
  before stands for the announced one that's nearest in weight, or on a tie the lighter one.
- Arrivals are accepted on a full floor. A departure that breaks a loading rule is refused.
- A pallet takes one position. Weights are whole kg. To catch slips, a weight or a number of positions
  is at most 1,000,000, a group at most 10,000 pallets, a travel time at most 30 days, and a year
  from 2000 to 2999.
- Times are to the minute, in the machine's time zone or TZ's, and so are due times at far stops. An
  hour that the clocks repeat means the earlier one, and one that they skip is refused.
- A time with no date is today's, even for `--at`, which may be in the future. So just after midnight,
  an entry for 23:50 needs yesterday's date.
- `undo` takes back the latest accepted entry, even one that changed nothing, such as a `set` with no
  options, and prints that entry's reply. A second `undo` is refused, and so is one right after `init`.
- Refused entries, plans and commands that only show things don't count for `undo`, but undoing past
  a plan needs a new plan.
