# Notes

## Open questions
- **When does waiting "make freight late" if the freight has no trailer at all?** That depends on
  when the next trailer comes, which the spec doesn't say. The dock has a setting for how long it
  takes to get one (`--trailer-notice`, 24 hours unless set). Freight that has to leave within that
  time is *urgent*. No trailer is held while urgent freight that it could carry has no trailer, even
  if it's taken by other freight that is more urgent still.
- **Which goes first when trailers are short: freight that's already late, or freight that's about
  to be?** Urgent freight that can still be on time goes first, then late freight, then the rest.
- **Can any trailer go anywhere?** Here it can, but it runs one lane on a trip, and each stop is on
  one lane. Axle weights, stacking, refrigeration and hazardous goods aren't considered.

## Rules that must always hold
1. No pallet is loaded without cleared paperwork.
2. No trailer carries more than its weight or its positions.
3. A shipment marked indivisible travels whole, on one trailer.
4. I'm never told to wait when that would make cleared freight late and an available trailer could
   take it now.
5. Every pallet that came in is on the floor until it leaves, and it leaves once.
6. A load list is in unloading order.
7. An entry is saved whole or not at all, and one that's refused changes nothing.
