# Reviews

## 9 January 2027, after the least load (9400344)

Three bugs. None of them breaks a rule that must always hold.

### What was tried
- 8,000 random docks through the built program, some over several plans, with mixed trailers, hours,
  least loads, and changes of the clocks in two border zones. Each printed plan was checked for
  paperwork, whole shipments, totals, unloading order, LATE marks, thin loads and an overfull floor,
  and each load to send was departed. They found bugs 1 and 3, and no panic.
- 1,000 docks of urgent freight, built from a known way to load all of it on 2 to 8 trailers.
- Odd percentages, times, lengths of time and names, and 20,000 pallets on 5 and on 100 trailers.
- A file that's empty, cut short, linked, piped in, or has two trailers of one name, 40 entries at
  once, a reply that can't be printed, and `undo` twice. Nothing was lost.

### Bugs
Every case starts with this, and every command has `TZ=UTC` and `--at 2027-01-08T08:00`.

```sh
dock init --floor 120
dock lane I35 Laredo=3h Dallas=10h
dock lane Gulf Houston=8h
```

**1. Two trailers are sent with freight that fits on one of them.**

```sh
dock trailer T1 --positions 26 --kg 20000
dock trailer T2 --positions 24 --kg 22000
dock arrive A 21x1000 --shipper Acme --to Dallas --due +12h
dock clear A
dock plan
```

- Right: send T2 with all 21 pallets, and leave T1 empty. `depart T2 A` accepts that load. No owner
  would pay for a second trailer north to carry one pallet that the first had room for.
- It did: `SEND NOW T1` with 20 pallets, and `SEND NOW T2` with 1. If urgent freight is announced for
  Houston, the plan also says that it leaves no trailer for it.
- A least load doesn't help. With 50% and `--due +48h`, T1 goes, and the one pallet is held on T2 and
  then sent alone.
- With trailers of 30/19000, 26/20000, 24/22000 and 12/9000 (positions/kg), and `15x1300`, it sends 14
  pallets on the third and 1 on the fourth. The third has room for all 15, and so has the idle second.

**2. Two trailers are held for the same freight.**

```sh
dock trailer T1 --positions 26 --kg 20000
dock trailer T2 --positions 26 --kg 20000
for i in $(seq 10); do   # a shipper whose freight seldom comes
  dock announce N 1x1 --shipper Flaky --to Dallas --eta +1h --due +48h; dock cancel N
done
dock arrive A 16x500 --shipper Acme --to Dallas --due +48h --indivisible
dock arrive B 15x500 --shipper Acme --to Dallas --due +48h --indivisible
dock announce D 10x400 --shipper Flaky --to Dallas --eta +1h --due +48h
dock announce E 10x400 --shipper Vidrio --to Dallas --eta +1h --due +48h
dock clear A B D E
dock plan
```

- Right: one is held for E, and the other is sent. NOTES.md says "Two trailers never wait for the same
  freight." D isn't worth a wait: without E both are sent, and without D only T1 is held.
- It did: held both, each with `10 pallets of E, 80% likely`. It promises T1 about 8.7 more pallets and
  T2 about 8.0, though D, at 13%, and E together come to 9.3.

**3. A load is sent on a large trailer while a smaller one that holds it stands empty.**

```sh
dock trailer T1 --positions 26 --kg 20000
dock trailer T2 --positions 24 --kg 22000
dock trailer T3 --positions 12 --kg 9000
dock arrive A 14x500 --shipper Acme --to Dallas --due +20h
dock arrive B 5x500 --shipper Acme --to Houston --due +30h
dock clear A B
dock plan
```

- Right: A on T2 and B on T3, with T1 kept. NOTES.md says "A load that's sent moves to the smallest idle
  trailer that holds it."
- It did: sent A on T1 and B on T3, and printed `Empty trailers: T2.` It's the same with a T1 of
  30/20000, a T2 of 26/20000, a T3 of 10/8000, and `20x500` for A.

### For the owner to decide
README.md or NOTES.md allows each of these, but each could cost a trailer or a deadline.

- **A thin hold hides the warning that urgent freight has no trailer.** With a least load of 50%, the
  only trailer is held for 1 pallet to Dallas, with "Plan again by" two days off. 20 cleared pallets for
  Houston are expected at 09:00 and must leave by 11:00. They're marked URGENT, but nothing says that
  they need that trailer. If they must leave in 26 hours, the plan doesn't name them at all, and "Plan
  again by" is 22 hours too late for them.
- **Crowding can send a thin load that would have had room.** The floor has 121 of 120, with a thin load
  of 12 pallets, a heavy one of 8, and 4 more expected for the heavy one's lane. Both are sent for
  crowding. After the heavy one departs, a new plan holds the thin one for two days. The ticket says
  that crowding sends it "only if the expected overflow leaves it no wait at all".
- **A least load can replace a hold that was worth it** (the open question in NOTES.md). 3 pallets, with 1
  more expected, are held until 13:00 on a trailer of 6 positions. At 50%, they're held for two days on
  one of 26. The ticket's "If a wait is worth it anyway, the hold is printed as now" reads the other way.
- **A load can leave under the least load, with days to spare.** At 70%, `11x1300` isn't thin on a
  trailer of 30/19000. It's sent on one of 24/22000, of which it uses 46% and 65%.
- **Trailers go to lanes by deadline, which can cost a trailer.** With trailers of 26, 12 and 12
  positions, 3 pallets due first take the large one, and 20 for another lane take both small ones.
  Three trailers go where two would do.
- **The search can leave urgent freight for which there's room.** It did on 5 of the 1,000 docks above,
  all of them nearly full. The smallest had 5 trailers and 21 shipments. An indivisible shipment of 8
  pallets stayed, while a trailer left with 12 of its 24 positions used.
- **SEND AT leaves no time to load.** On Sunday, freight that must leave when the dock opens at 06:00 on
  Monday gets `SEND AT Mon 11 Jan 06:00`, and isn't marked LATE. The ticket settled this.
