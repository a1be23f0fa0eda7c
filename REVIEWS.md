# Reviews

## 9 January 2027, a second look: learning and forecasts (5a2336b)

Six more bugs, all in what a plan expects to come. None of them breaks a rule that must always hold.
The code hasn't changed since the review below, so its three bugs are still there.

### What was tried
- 200 random docks of about 18 days each, with 7,400 plans. Half had hours and a holiday, some of
  them overnight. Freight came early, late, in parts or over its count, and was amended, canceled,
  removed and brought back by `undo`. `shippers` and the floor's total always matched a separate model.
- The same 77,000 commands on the build from before hours, or from before the least load, with the old
  build's file handed over now and then. Every answer was the same (rules 13 and 15).
- By hand: busy lanes with two loads, announced freight of mixed weights, exact fits, moved arrival
  times, a wrong `--at`, a shut crossing, stale load lists, huge settings, and names with accents,
  spaces, quotes or bad bytes. There was no panic.

### Bugs
Every case starts with this, in bash and an empty folder. `busy` gives I35 13 days of the same freight.

```sh
export TZ=UTC
AT=2027-01-08T08:00
dock() { command dock --at $AT "$@"; }
busy() {
  for day in 2026-12-{26..31} 2027-01-0{1..7}; do
    AT=${day}T09:00
    dock trailer X --positions 99 --kg 99000
    dock arrive H $1 --shipper Acme --to Dallas --due +48h; dock clear H; dock depart X H
  done
  AT=2027-01-08T08:00
}
dock init --floor 120
dock lane I35 Laredo=3h Dallas=10h
dock lane Gulf Houston=8h
dock trailer T1 --positions 26 --kg 20000
```

**1. A nearly empty trailer is sent on a busy lane, because a nearly full one is held.**

```sh
busy 26x500
dock trailer T2 --positions 26 --kg 20000
dock arrive A 22x500 --shipper Acme --to Dallas --due +72h --indivisible
dock arrive B 5x500 --shipper Acme --to Dallas --due +72h --indivisible
dock clear A B
dock plan
```

- Right: hold T2. The lane gets about a pallet an hour, B can wait 62 hours, and T1 has room for only 4
  of them. The rest isn't "the same freight" that T1 waits for.
- It did: held T1 for 4 pallets, and printed `SEND NOW T2` with 5 of 26 positions and `Nothing more
  that would fit is expected in time.` After `depart T1`, a plan in the same minute holds T2, with
  `Waiting should add about 21.0 pallets`.

**2. A trailer that can't take another pallet is held for part of one, for days.**

```sh
busy 28x1500
dock arrive A 13x1430 --shipper Acme --to Dallas --due +72h
dock clear A
dock plan
```

- Right: send it. It has 1,410 kg to spare, nothing is announced, and every pallet in the lane's usual
  traffic weighs 1,500 kg. No wait can add anything.
- It did: `HOLD T1`, with `Waiting should add about 0.9 pallets` of the lane's usual traffic. Planned
  again every hour, it's held until 3 hours before A must leave, 59 hours later.
- It also brings on bug 1, with no indivisible freight. Add a T2 like T1, and `2x1500` cleared for Dallas.
  The trailer that has no room is held, and T2 is sent with 2 pallets.

**3. Entering a shipper's new arrival time makes the plan stop waiting for the freight.**

```sh
for day in 2026-12-{22..31}; do   # Vidrio says 06:00, then says 16:00, and comes at 16:00
  AT=${day}T05:00; dock trailer X --positions 26 --kg 20000
  dock announce H 10x400 --shipper Vidrio --to Houston --eta 06:00 --due +48h; dock clear H
  AT=${day}T06:30; dock amend H --eta 16:00
  AT=${day}T16:00; dock arrive H; dock depart X H
done
AT=2027-01-08T05:00
dock announce D 10x400 --shipper Vidrio --to Dallas --eta 06:00 --due +48h; dock clear D
AT=2027-01-08T06:30; dock amend D --eta 16:00
AT=2027-01-08T15:00
dock arrive A 10x500 --shipper Acme --to Dallas --due +16h; dock clear A
dock plan
```

- Right: hold T1 an hour for D. Ten times out of ten, this shipper has come 10 hours after its first
  time, and exactly at its second. Either way that's 16:00, and A can wait until 21:00.
- It did: `SEND NOW T1` with 10 of 26 positions, as what may come is `too little, too far off or too
  unsure`. Without `amend D`, it holds T1 until 16:00 for `10 pallets of D, 96% likely`.

**4. One entry with the wrong month erases every lane's usual traffic, without a word.**

```sh
busy 26x500
dock arrive A 5x500 --shipper Acme --to Dallas --due +72h; dock clear A
dock arrive Z 1x500 --shipper Acme --to Houston --due +72h
AT=2027-02-08T08:00; dock clear Z   # 02 for 01
AT=2027-01-08T08:00; dock remove Z
dock plan
```

- Right: hold T1 for about 21 more pallets, as it does with the right month. NOTES.md allows an `--at` in
  the future, and says that the rate "counts all of the two weeks' freight".
- It did: `SEND NOW T1` with 5 pallets, and `Nothing more that would fit is expected in time.` The reply
  to `clear` doesn't show the date that was typed. Only an `undo` before the next entry brings the two
  weeks back.

**5. Announced pallets that would fit are overlooked if their shipment has heavy ones too.**

```sh
dock arrive A 16x1200 --shipper Acme --to Dallas --due +72h
dock announce D 8x100 12x1400 --shipper Vidrio --to Dallas --eta +1h --due +72h
dock clear A D
dock plan
```

- Right: hold T1 for D's 8 light pallets, as it does if just `8x100` is announced. D is divisible, and
  after `arrive D` the plan loads those 8 on T1.
- It did: `SEND NOW T1` with 16 of 26 positions, and `Nothing more that would fit is expected in time.`

**6. An indivisible shipment that would exactly fill the trailer's weight isn't waited for.**

```sh
dock arrive A 10x1000 --shipper Acme --to Dallas --due +72h
dock announce D 6x1500 1x1000 --shipper Vidrio --to Dallas --eta +1h --due +72h --indivisible
dock clear A D
dock plan
```

- Right: hold T1 for D, as it does if D is 1 kg lighter. After `arrive D`, the plan loads both, at 20,000
  of 20,000 kg.
- It did: `SEND NOW T1`, half empty, as what may come is `too little, too far off or too unsure`.

### For the owner to decide
- **A plan replaces the list of a trailer that has left but isn't entered yet.** T1 is sent with A. Before
  `depart T1` is typed, urgent B comes for another lane, and a new plan gives it T1. `depart T1` then
  records that B left, and keeps A on the floor. README.md says so, and only the reply shows it.
- **A wait is charged even while the crossing is shut.** On Friday at 16:30, with the crossing shut until
  Monday, 22 pallets get `SEND AT Mon 11 Jan 08:00`. The 4 that would fill the trailer are expected on
  Saturday at 09:00, while the dock is open, and are dismissed as `too little, too far off or too unsure`.
- **A hold can be for freight that would be late by then.** At 08:00, uncleared D must leave by 08:30, and
  loading takes 30 minutes. T1 is held for `10 pallets of D, 80% likely`, with "Plan again by" at 12:00.
  D is marked URGENT below, but the hold doesn't allow for it.
- **A hold can promise more than could fit.** With room for 18, and two indivisible shipments of 10
  expected, it says `Waiting should add about 16.1 pallets`. At most 10 can go on.
- **A pallet that turns up after the rest can't join its shipment.** `arrive` says that all of it has
  arrived. For an indivisible one, the only way to keep it whole is to `remove` it and enter it again.

## 9 January 2027, after the least load (9400344)

Three bugs. None of them breaks a rule that must always hold.

### What was tried
- 8,000 random docks through the built program, some over several plans, with mixed trailers, hours,
  least loads, and changes of the clocks in two border zones. Each printed plan was checked for
  paperwork, whole shipments, totals, unloading order, LATE marks, thin loads and an overfull floor,
  and each load to send was departed. They found bugs 1 and 3, and no panic.
- 1,000 docks of urgent freight, built from a known way to load all of it on 2 to 8 trailers.
- Odd percentages, times, lengths of time and names, and 20,000 pallets on 5 and on 100 trailers.
- A file that's empty, cut short, linked, piped in, or has two trailers of one name, 40 entries at
  once, a reply that can't be printed, and `undo` twice. Nothing was lost.

### Bugs
Every case starts with this, and every command has `TZ=UTC` and `--at 2027-01-08T08:00`.

```sh
dock init --floor 120
dock lane I35 Laredo=3h Dallas=10h
dock lane Gulf Houston=8h
```

**1. Two trailers are sent with freight that fits on one of them.**

```sh
dock trailer T1 --positions 26 --kg 20000
dock trailer T2 --positions 24 --kg 22000
dock arrive A 21x1000 --shipper Acme --to Dallas --due +12h
dock clear A
dock plan
```

- Right: send T2 with all 21 pallets, and leave T1 empty. `depart T2 A` accepts that load. No owner
  would pay for a second trailer north to carry one pallet that the first had room for.
- It did: `SEND NOW T1` with 20 pallets, and `SEND NOW T2` with 1. If urgent freight is announced for
  Houston, the plan also says that it leaves no trailer for it.
- A least load doesn't help. With 50% and `--due +48h`, T1 goes, and the one pallet is held on T2 and
  then sent alone.
- With trailers of 30/19000, 26/20000, 24/22000 and 12/9000 (positions/kg), and `15x1300`, it sends 14
  pallets on the third and 1 on the fourth. The third has room for all 15, and so has the idle second.

**2. Two trailers are held for the same freight.**

```sh
dock trailer T1 --positions 26 --kg 20000
dock trailer T2 --positions 26 --kg 20000
for i in $(seq 10); do   # a shipper whose freight seldom comes
  dock announce N 1x1 --shipper Flaky --to Dallas --eta +1h --due +48h; dock cancel N
done
dock arrive A 16x500 --shipper Acme --to Dallas --due +48h --indivisible
dock arrive B 15x500 --shipper Acme --to Dallas --due +48h --indivisible
dock announce D 10x400 --shipper Flaky --to Dallas --eta +1h --due +48h
dock announce E 10x400 --shipper Vidrio --to Dallas --eta +1h --due +48h
dock clear A B D E
dock plan
```

- Right: one is held for E, and the other is sent. NOTES.md says "Two trailers never wait for the same
  freight." D isn't worth a wait: without E both are sent, and without D only T1 is held.
- It did: held both, each with `10 pallets of E, 80% likely`. It promises T1 about 8.7 more pallets and
  T2 about 8.0, though D, at 13%, and E together come to 9.3.

**3. A load is sent on a large trailer while a smaller one that holds it stands empty.**

```sh
dock trailer T1 --positions 26 --kg 20000
dock trailer T2 --positions 24 --kg 22000
dock trailer T3 --positions 12 --kg 9000
dock arrive A 14x500 --shipper Acme --to Dallas --due +20h
dock arrive B 5x500 --shipper Acme --to Houston --due +30h
dock clear A B
dock plan
```

- Right: A on T2 and B on T3, with T1 kept. NOTES.md says "A load that's sent moves to the smallest idle
  trailer that holds it."
- It did: sent A on T1 and B on T3, and printed `Empty trailers: T2.` It's the same with a T1 of
  30/20000, a T2 of 26/20000, a T3 of 10/8000, and `20x500` for A.

### For the owner to decide
README.md or NOTES.md allows each of these, but each could cost a trailer or a deadline.

- **A thin hold hides the warning that urgent freight has no trailer.** With a least load of 50%, the
  only trailer is held for 1 pallet to Dallas, with "Plan again by" two days off. 20 cleared pallets for
  Houston are expected at 09:00 and must leave by 11:00. They're marked URGENT, but nothing says that
  they need that trailer. If they must leave in 26 hours, the plan doesn't name them at all, and "Plan
  again by" is 22 hours too late for them.
- **Crowding can send a thin load that would have had room.** The floor has 121 of 120, with a thin load
  of 12 pallets, a heavy one of 8, and 4 more expected for the heavy one's lane. Both are sent for
  crowding. After the heavy one departs, a new plan holds the thin one for two days. The ticket says
  that crowding sends it "only if the expected overflow leaves it no wait at all".
- **A least load can replace a hold that was worth it** (the open question in NOTES.md). 3 pallets, with 1
  more expected, are held until 13:00 on a trailer of 6 positions. At 50%, they're held for two days on
  one of 26. The ticket's "If a wait is worth it anyway, the hold is printed as now" reads the other way.
- **A load can leave under the least load, with days to spare.** At 70%, `11x1300` isn't thin on a
  trailer of 30/19000. It's sent on one of 24/22000, of which it uses 46% and 65%.
- **Trailers go to lanes by deadline, which can cost a trailer.** With trailers of 26, 12 and 12
  positions, 3 pallets due first take the large one, and 20 for another lane take both small ones.
  Three trailers go where two would do.
- **The search can leave urgent freight for which there's room.** It did on 5 of the 1,000 docks above,
  all of them nearly full. The smallest had 5 trailers and 21 shipments. An indivisible shipment of 8
  pallets stayed, while a trailer left with 12 of its 24 positions used.
- **SEND AT leaves no time to load.** On Sunday, freight that must leave when the dock opens at 06:00 on
  Monday gets `SEND AT Mon 11 Jan 06:00`, and isn't marked LATE. The ticket settled this.
