# Send the Trailer or Wait

`dock` is a command for the dispatcher of a cross-dock, where pallets come off local trucks and are
combined into trailers bound north. You tell it what has arrived, what has cleared its paperwork and
what has left. It tells you which partly filled trailers should leave now, which should wait for more,
and what to load on each. To decide, it weighs a fuller trailer against deadlines and floor space, and
it learns how reliably each shipper's announced freight turns up.

Build it with `stet build -o tmp/dock`, and put the folder `tmp` on your PATH. It keeps everything in
`dock.json` in the current folder, or in the file that `--file` names.

## A day on the dock

You can run this page's examples in order, starting in an empty folder.

First, say how many pallets the floor holds, and describe the lanes. A lane lists its stops in
unloading order, each with the time from the dock to that stop, border included.

```sh
dock init --floor 120
dock lane I35 Laredo=3h Austin=7h Dallas=10h
dock lane Gulf Houston=8h
```

Then enter things as they happen, and ask for a plan. `10x500` is ten pallets of 500 kg each. A time is
`2027-01-09T06:00`, `14:00` for today, or `+6h`. You need `--at` only to enter something after the
fact. It's here so that the example always gives the same plan.

```sh
dock trailer T1 --positions 26 --kg 20000
dock trailer T2 --positions 26 --kg 20000
dock --at 2027-01-08T07:00 arrive A 10x500 --shipper Acme --to Dallas --due 2027-01-09T06:00
dock --at 2027-01-08T07:00 arrive B 2x900 2x300 --shipper Acme --to Laredo --due +48h
dock --at 2027-01-08T07:00 arrive C 9x700 --shipper Motores --to Houston --due 16:30 --indivisible
dock --at 2027-01-08T07:30 announce D 12x400 --shipper Vidrio --to Austin --eta 10:00 --due +48h
dock --at 2027-01-08T07:45 clear A B C
dock --at 2027-01-08T08:00 plan
```

```text
Plan for Fri 8 Jan 08:00
Floor: 23 of 120 positions in use.

SEND NOW T1 on lane GULF: 9 of 26 positions, 6,300 of 20,000 kg
  C has no time to wait.
  Unload  Stop     Shipment  Pallets     kg  Numbers  Due
       1  HOUSTON  C               9  6,300  1-9      Fri 8 Jan 16:30

HOLD T2 on lane I35: 14 of 26 positions, 7,400 of 20,000 kg
  Latest departure Fri 8 Jan 20:00, or A will be late.
  Plan again by Fri 8 Jan 14:00. Waiting should add about 7.9 pallets:
    12 pallets of D, 64% likely
  Unload  Stop    Shipment  Pallets     kg  Numbers  Due
       1  LAREDO  B               4  2,400  1-4      Sun 10 Jan 07:00
       2  DALLAS  A              10  5,000  1-10     Sat 9 Jan 06:00
```

T1 should go now. T2 should wait for D, so plan again by 14:00, and don't keep it past 20:00. A held
trailer's pallets stay on the floor until it goes. Row 1 of a list is unloaded first, so it's loaded
last, and "Numbers" says which of the shipment's pallets to take. They're numbered as they arrive.

A plan also lists any cleared freight that needs another trailer. Under "Can't be loaded yet", it lists
freight that you may have to chase.

Enter each departure as the trailer leaves. `depart T1` records the list that the latest plan printed
for T1. If a trailer took something else, name what it took, as for T2 here.

```sh
dock --at 2027-01-08T08:30 depart T1
dock --at 2027-01-08T10:20 arrive D
dock --at 2027-01-08T10:40 clear D
dock --at 2027-01-08T11:10 depart T2 A B D:1-10
```

```text
T2 left with 24 pallets, 11,400 kg: A:1-10 B:1-4 D:1-10
Floor: 2 of 120 positions in use.
```

## The other commands

| To | Run |
|-|-|
| see the inventory, the shippers' records, or the lanes, trailers and hours | `floor`, `shippers`, `setup` |
| say that announced pallets aren't coming | `cancel D`, and if that leaves an indivisible shipment short, `clear D` once it has new papers |
| change a time | `amend D --eta 15:00 --due +30h` |
| withdraw a clearance | `block D` |
| correct a mistake | `undo` for the latest entry, `remove D` for a shipment |
| drop a trailer that's no longer available | `release T1` |
| lift hours, or take a holiday off | `hours always`, `hours --lane Gulf always`, `holiday 2027-02-01 --remove` |
| change a setting | `set --floor 150 --loading 45m --trailer-notice 12h --least-load 50` |

Each command has a `--help`. The exit code is 1 for a refused entry, 2 for a wrong command line, 3 if
the file can't be read or saved, and 4 if the work was done but the reply couldn't be printed.

## When a load waits

A load is held when the freight that's expected is worth the wait. That may be freight that's announced,
freight that's waiting for its paperwork, or the lane's *usual traffic*, which nobody has announced yet.
NOTES.md says how a wait is weighed, and has the finer rules.

If too little is expected, the load is sent, however small it is. To prevent that, set a *least load*.
At 50%, a load is *thin* if it uses under half of its trailer's positions, and under half of its weight
too. A thin load is held even with nothing expected, as long as its deadlines, urgent freight and the
room on the floor allow. `depart` still accepts it.

```sh
dock set --least-load 50
dock trailer T3 --positions 26 --kg 20000
dock --at 2027-01-09T18:00 plan
```

```text
HOLD T3 on lane I35: 2 of 26 positions, 800 of 20,000 kg
  Latest departure Sun 10 Jan 00:30, or D will be late.
  Plan again by Sun 10 Jan 00:00. It's under the least load of 50%.
  Unload  Stop    Shipment  Pallets   kg  Numbers  Due
       1  AUSTIN  D               2  800  11-12    Sun 10 Jan 07:30
```

## Opening hours

The dock and the crossings are taken to be always open until you give their hours.

```sh
dock hours Mon-Fri=06:00-20:00 Sat=08:00-13:00
dock hours --lane Gulf Mon-Fri=08:00-16:00
dock holiday 2027-02-01
```

A trailer can then leave only while the dock and its lane are both open. If that isn't now, its load is
headed `SEND AT`, with its first chance to leave. Only the time when the dock is open, which is called
*open time*, counts toward loading and waiting.

## Known limits

Each of these can cost you a trailer or a deadline, so check a plan against what you know.

**Waiting**

1. Two trailers can be held for the same announced freight.
2. Announced pallets are fitted by their average weight. So light ones in a heavy shipment may not be
   waited for, nor an indivisible shipment that would exactly fill the weight.
3. A hold can promise more than could fit. With room for 18 pallets, and two indivisible shipments of 10
   expected, it says about 16, though only 10 can go on.
4. A load can be held for freight that would be late by the time to plan again. That happens when there's
   already too little time to load that freight. The plan marks it URGENT or LATE, but still waits.
5. A wait is counted as a cost even while the crossing is shut. So a load can be listed as `SEND AT`
   Monday without the pallets that are expected on Saturday. Plan again before you load it.
6. `SEND AT` leaves no time to load. Freight that must leave at the minute that the dock opens is sent
   then, and isn't marked LATE.

**Choosing trailers**

7. A load can be sent on a large trailer while a smaller one, which another load moved off, stands empty.
8. Trailers go to lanes by deadline, and not by how much freight each has. So a few pallets that are due
   first can take the only large trailer, and three trailers go where two would do.
9. The search for a way to load everything is cut off, so it can leave even urgent freight for which
   there's room. That's rare, and happens most when many trailers of different sizes are nearly full.

**The least load**

10. A held trailer hides the warning that urgent freight to come has no trailer, even if it's held for
    one pallet on another lane. "Plan again by" doesn't allow for other lanes either. So a thin load can
    be held for two days, while freight that isn't urgent yet, and so isn't named, runs out of time.
11. Crowding can send a thin load that would have had room once another load had left. Plan again after
    that departure.
12. A thin load is held on the largest trailer that it can get, perhaps for days, even if a short wait
    on a smaller one would have been worth it.
13. A load can leave under the least load with days to spare, if it moves to a trailer that has fewer
    positions but carries more weight.

**Entries**

14. An entry whose `--at` is weeks ahead can erase the usual traffic, so that loads are sent which would
    have waited. Only an `undo` before the next entry brings it back.
15. A new plan replaces the list of a trailer that has left but isn't entered yet. `depart T1` then
    records the new list, so enter departures before you plan, or name what the trailer took.
16. A pallet that turns up after the rest of its shipment can't join it. To keep an indivisible shipment
    whole, `remove` it and enter it again.

## What's proved

The compiler has proved what this section says, for every input and not just for those in the tests.

Freight is *ready* if it's on the floor with cleared paperwork, and an indivisible shipment only once
all of it is here. It's *urgent* if it can still be on time, but has to leave before another trailer
could be got and loaded. It's *late* once its time to leave has passed.

These hold for every plan:
- It loads only ready freight, and an indivisible shipment only whole.
- No trailer is over its positions or its weight, and each gets at most one load, for one lane.
- No two loads on a lane would fit together on either one's trailer, or on an empty one. This is
  checked on every plan, and loads are joined until it's so. That the joining ends is only tested.
- Every ready pallet is on a trailer or among those that need one, and they add up.
- Ready freight goes without a trailer only if none could take it, even after dropping all that is
  less pressing. Moving other freight between trailers might still make room for it. Urgent freight
  is the most pressing, then late freight, then the rest, each by when it has to leave.
- Ready freight's time to leave is the last minute at which it can leave and still arrive when due.
- A load that's sent goes at its first chance to leave. A held load's latest departure is after now,
  at a time when it can leave, and gets all of the load to its stops when it's due.
- Loaded freight that isn't counted as late arrives on time if it leaves when the plan says.
- "Plan again by" is after now, while the dock is open, and leaves enough open time to load before the
  latest departure.
- No trailer is held while ready freight that it could carry is urgent or late, and has no trailer.
  This doesn't cover freight that's still to come or to clear.
- A load that's held for the least load is thin on the trailer that it's held on. So none is while the
  least load is 0, and no full trailer ever is.
- The reason given for sending a thin load is never that too little is coming, unless the load was
  moved to a smaller trailer than the one that it would wait on.
- A load's pallets are sorted by their stops' order on the lane. The lane, that order and the travel
  time are the ones that the dock has for the shipment's stop.

These make a plan safe to follow, but not the cheapest. It isn't proved that a load is held when it
should be, even a thin one, or that the reason given for sending it is true. A plan may use more
trailers than it has to, or larger ones.

The proofs take as given which minutes are open, and how much open time lies between two times. Working
those out from the hours, the holidays and the time zone is only tested. With no hours or holidays,
it's proved that a trailer can leave at any time, and that all time is open time.

These hold for every entry but `undo`, which puts back the dock as it was:
- Only `clear` clears paperwork. `block` withdraws a clearance, whether or not the freight has come,
  and so do an arrival of more pallets than were still expected, and a `cancel` that leaves part of
  an indivisible shipment. Nothing else changes it.
- An entry that makes an indivisible shipment smaller never leaves it cleared.
- Only `arrive` adds pallets. Where their weights are given, it adds just those. Where none are, it
  adds all that were still to come, in order, and no entry takes those out of their announced order.
  Which announced pallet an earlier one stood for is only tested.
- No two pallets of a shipment ever have the same number, even after some have left.
- Only `depart` and `remove` take pallets off the floor, and `remove` takes just one shipment's.
- A departure takes just the named pallets. Each was on the floor with cleared paperwork, together
  they fit the trailer, and they leave no part of an indivisible shipment behind. The trailer is
  then gone.
- Only `amend` changes a due time, and it sets it whether that's earlier or later. Nothing changes a
  shipment's stop, or whether it's indivisible.

No command writes the file more than once, or in any way but an all-or-nothing update.

The proofs start from the entry as it was read and the dock as it was loaded, and they stop at the
plan before it's printed and the dock before it's saved. They cover the entries that are accepted,
and don't say which ones are. No entry can give two shipments, two trailers or two lanes one name,
or leave a lane no minute of the week in common with the dock. A file that has such a fault, or in
which a shipment's pallet numbers clash, is refused as it's read.

## What's only tested

The rest is checked on chosen and generated cases, so a case that no test tries could still be wrong.

- **Entries and replies.** Tests check how entries are read, which are accepted, and that each command
  passes on the ids, times and pallet numbers that were typed. They cover the settings, the lanes, the
  hours, the holidays, the trailers, the saved load lists and all that's printed, such as "LATE by".
  Generated shifts make every kind of entry, on the program and on a plain model of the dock. After each,
  they compare the inventory, each pallet's weight and the setup, and check a printed plan against the
  rules.
- **Undo.** It takes back just the latest accepted entry, even one that changed nothing.
- **Saving.** A refused entry changes nothing. The file survives kills, power cuts, a failing disk and two
  commands at once. A file from before there were hours or a least load still opens.
- **Opening hours.** The open minutes and the count of open time match a model that goes a minute at a
  time. They're tried on generated hours and holidays, around changes of the clocks in three time zones.
- **Packing.** On generated docks, rearranging loads matches a search of every arrangement for six
  indivisible shipments. It takes all of the freight that can fill two trailers, or twelve if the freight
  is light. Tests also check which trailer a joined load gets, and that it's sent or held like any other.
- **Warnings.** A plan names every urgent shipment that's on the floor or expected, and "Can't be loaded
  yet" says what the model does. "Plan again by" leaves time to load the lane's freight that isn't ready
  yet, unless it's already too late for that.
- **Whether to wait.** Tests check each shipment's chances, also after a missed time is postponed, the
  usual traffic's rate per open hour, and whether a wait is worth it. The weights in that choice are
  judgment, and aren't fitted to a real dock.
- **Usual traffic.** Each trailer on a lane expects the usual traffic less what earlier holds count on.
  That adds no more than the whole pallets that fit, and a hold for freight always lists some.
- **Thin loads.** A thin load takes the longest wait unless another is worth it, and it's judged on the
  trailer that it would wait on. Crowding sends it only when the floor leaves it no wait, apart from
  known limit 11. In generated shifts, the wait matches the model's, and planning again when told to
  makes no held load late.
- **Size.** A script plans a dock with 600 shipments and 120 trailers, with and without hours or a least
  load. Timed by hand, each plan takes about a second or less.

## Working on it

A change has to pass `stet prove --thorough` and `stet test --thorough --scripts`.

`src/main.stet` reads the command line, `dock.stet` applies entries, and `store.stet` saves them. To follow
a plan, start at `make` in `plan.stet`. It queues the ready freight (`lot`), chooses trailers (`draft`),
loads them by the rules (`stowage`), and sends or holds each load (`advice`), given what's expected
(`forecast` and `supply`). `plan_report.stet` words the result.

Each module's tests are beside it. Those that run whole commands are in `src/scenes/`, with a file for each
subject, and the scripts in `test/` run the built program. The spec functions and the tests' models repeat
some of the code on purpose, so that one slip can't change both. Keep them apart from it.
