# Actuated intersection controller

This UDP server plays the signal cabinet of one intersection, so that traffic management software has
a cabinet to talk to. Callers pulse detectors, press crossing buttons, ask for emergency passage and
poll the lights. The controller extends a green while cars keep coming, skips empty movements, and
reports why each green ended. It can also keep a band of green for the main street, in line with its
neighbors, and share the time out among the movements. A separate monitor checks every light before
it's shown, and can force the intersection into flashing red.

It's [proved](#whats-proved) that conflicting movements are never green together, and that no order
shortens a yellow or a clearance. It's also proved that in normal running, a waiting movement is
served before any rival is served twice. Reading the plan, parsing requests, writing replies and
keeping to the real clock are [only tested](#whats-only-tested).

## Try it
A *movement* is one stream of traffic with its own light, such as the cars from the north or the people
on one crossing. Its green is followed by a yellow, and then by a *clearance*, in which it's red but
the movements that conflict with it still wait. Time passes in *ticks* of 100 ms.

Build the server and start it. It needs a terminal of its own, since it runs until you press Ctrl-C.

    stet build
    tmp/main --listen 127.0.0.1:9000 --plan plans/crossroads.json

Once it prints `listening on 127.0.0.1:9000`, paste this into bash in a second terminal. `ask` sends
one request and prints its reply.

    exec 3<>/dev/udp/127.0.0.1/9000
    ask() { echo "$*" >&3; timeout 1 dd bs=64k count=1 status=none <&3; }
    sleep 14; ask 1 pulse north; ask 2 press cross_main; sleep 11; ask 3 lights; ask 4 ends

That takes 25 seconds, because the lights run in real time. The server shows no green for its first 14,
which is how long this plan gives people to get off `cross_main`. Then `north` has 5 seconds of green,
3.5 of yellow and 1.5 of clearance, so 11 seconds later the walk has just begun. These are the replies,
though your two tick numbers will differ:

    ok 1
    ok 2
    ok 3
    tick 270 running
    north red
    south red
    north_left red
    east red
    west red
    cross_main green
    cross_side red
    ok 4
    latest 1
    1 north gap_out tick 211 length 50

- Each reply begins with `ok` and its request's number. The first two say that the car from the north
  and the pedestrian have been noted.
- The third shows the lights at tick 270. The controller is running normally, the pedestrian has the
  walk, and the movements that nobody called have been skipped.
- The fourth lists the greens that have ended, and there's one so far. `north` turned yellow at tick
  211, after its minimum of 50 ticks. `gap_out` means that no more cars came.

Anyone who can reach the port can give any order, and a reply can be much larger than its request.
So listen only on loopback or on a network that you trust.

## The plan
[plans/crossroads.json](plans/crossroads.json) is an example. Times are in ticks, from 1 to a
billion. A plan has up to 64 movements, each named by up to 32 letters, digits, `_` or `-`.

| Field | Meaning |
|-|-|
| `vehicles` | These are the *vehicle movements*. Each has a `name`, `min_green`, `extension`, `max_green`, `yellow` and `clearance`. Neither `min_green` nor `extension` may be more than `max_green` |
| `crossings` | These are optional. Each has a `name`, `walk`, `dont_walk` and `clearance`. The walk is reported as green, and the flashing "don't walk" as yellow |
| `together` | This lists groups of names. Two movements that share a group may run together. Any other two conflict, and are *rivals* |
| `emergency_hold` | One emergency request is good for this much green. The default is 300 |
| `emergency_max` | One emergency vehicle can have this much green, however often it renews. It must be more than `emergency_hold`, and the default is four times that |

A bad plan, option or address ends the server with exit code 2, and a socket that fails later with 1.

## The protocol
A request is one datagram of up to 512 bytes: a whole number of your choosing, from 0 to 2^64 - 1, and
then a command. The reply's first line is `ok NUMBER` or `error NUMBER REASON`, with no leading zeros.
Any other datagram gets no reply. If a reply is lost, send the request again. Lights change only at
a tick.

A request's number only matches it to its reply, and each copy is carried out. So a late `release`
withdraws the same vehicle's newer request. A late copy of a bare `reset` may end a newer flash, so use
`reset TICK`.

| Command | What it does |
|-|-|
| `pulse NAME` | A car is on that movement's detector. It calls for a green if none is showing, and keeps it from gapping out for `extension` ticks |
| `press NAME` | It calls for a walk on that crossing |
| `emergency NAME [VEHICLE]` | It ends every rival's green, and holds a green for that vehicle movement. Send it again to keep it past `emergency_hold`, up to `emergency_max` |
| `release NAME [VEHICLE]` | It withdraws that vehicle from the movement's request. If it hasn't asked, nothing changes |
| `flash` | It trips the monitor |
| `jam NAME` | It sticks the controller's output for that movement on green until the next reset, to give the monitor a fault to catch |
| `reset [TICK]` | It ends a flash. Every movement gets a clearance, and then the controller takes over. Take TICK from a `lights` reply whose mode was `flashing`. The reset is then carried out only if the mode has been `flashing` without a break from that tick until now |
| `coordinate CYCLE START BAND NAME...` | It sets the timing, in any mode, and replaces any other. See [Coordination](#coordination) |
| `free` | It drops the timing, in any mode, and leaves calls standing |
| `timing` | It replies with `free` or `STATE CYCLE START BAND NAME...`, with names in the plan's order, and then `bands N late N` |
| `split NAME TICKS` | It sets that vehicle movement's split, in any mode, and replaces any other. 0 drops it. See [Splits](#splits) |
| `splits` | It replies with `NAME TICKS` for each movement that has a split, in the plan's order |
| `lights` | It replies with `tick N MODE`, and then `NAME LIGHT [waiting] [emergency]` for each movement |
| `ends [AFTER]` | It replies with `latest N`, and then `N NAME WHY tick N length N` for up to 16 greens that ended, starting after number AFTER. The last 10,000 are kept |

- **VEHICLE** names an emergency vehicle, and is spelled like a movement's name. Leaving it out stands
  for one more vehicle, with no name.
- **LIGHT** is `green`, `yellow`, `clearance` (red, while rivals still wait), `red` or `flashing_red`.
- **MODE** is `starting`, `running`, `stopping CAUSE` (yellows and clearances are running out) or
  `flashing CAUSE`. The cause is `ordered`, `conflict NAME NAME` or `bad_sequence NAME`.
- **WHY** is `gap_out` (no car came within the extension), `max_out` (cars kept coming until the
  maximum), `force_off` (a timing or a split ended it), `walk_done`, `emergency` or `flash`.
- **REASON** is `bad_command`, `unknown_movement`, `wrong_kind` (such as a pulse on a crossing),
  `tripped` (an emergency while stopping or flashing), `overstayed` (see [Emergencies](#emergencies)),
  `too_many` (a ninth vehicle), `not_running` (a jam in any other mode), `not_flashing` (a reset in
  any other mode), `stale` (a reset during a flash, with a TICK from before it or from the future) or
  `bad_timing`.
- **STATE** is `in_step` or `out_of_step`, as it will be for the next tick. `bands` counts, since the
  server started, the bands whose first tick came under a timing, and `late` counts those whose first
  tick showed some main not green.

## Emergencies
Up to 8 vehicles share a movement's request, which has one place in line and one hold. Any of them
renews it, and it stands until all have released it or overstayed. If it lapses, all are forgotten.

`emergency_max` counts for each vehicle by itself, from when it joined the request. One that reaches
it has *overstayed*, and is withdrawn. The request stands for any others, with its place in line and
its hold. For `emergency_max` ticks, beginning with that one, that vehicle's `emergency` on that
movement is refused with `overstayed`, unless it's `tripped`. If the hold runs out on the same tick,
nobody is refused. This limits each vehicle, but several stuck senders can take turns, and so hold one
green for good, even against a rival's later emergency.

A vehicle should release once it has passed. One that never does can be kept in the request by
another's renewals, and is then refused at its own maximum, even if it asked only once.

An emergency request always goes before an ordinary caller. So a car or a pedestrian waits for good if
a new request always comes before the road has cleared, as when a sender repeats a little more slowly
than `emergency_hold`, or two stuck senders on rival movements take turns.

While the mode is `stopping` or `flashing`, a request lapses once `emergency_hold` whole ticks have
passed, counted from the tick after it was last sent. Nobody is refused for that. One that's still
standing at the reset waits for its green as usual.

## Coordination
A *timing* lines the junction up with its neighbors, by keeping a *band* of green in every cycle. The
vehicle movements that `coordinate` names are the *mains*. A band lasts BAND ticks. One begins at
tick START, and every CYCLE ticks before and after. A timing outlasts a flash, but not a restart. The
names have to fit in one request, which has room for 14 of the longest.

After `bad_command`, the first bad name gives `unknown_movement` or `wrong_kind`. Then it's
`bad_timing` if:
- CYCLE is over 3000, or isn't more than BAND;
- a name is repeated, two mains are rivals, or BAND is less than a main's `min_green`; or
- CYCLE minus BAND is less than a main's yellow and clearance plus any one rival's *shortest turn*,
  which is its minimum green or walk, with its yellow and clearance.

A main that isn't green is always waiting. It calls, with no extension, when the timing is set and
whenever its green ends. Three rules keep the band, and emergencies outrank them all. The *time left*
is the ticks until the next band begins, or 0 during a band.
1. A main neither gaps out nor maxes out. It's forced off on the first tick after a band, if it has had
   its minimum and a rival is waiting, and otherwise stays for another cycle. It's also forced off once
   a rival has waited through twice CYCLE ticks of its green, even during a band. And it follows the
   other mains: on any tick between bands, it's forced off if it has had its minimum, the tick before
   showed another main not green, and this green has kept a rival waiting since the last tick of the
   latest band, or longer. That band goes by the present timing.
2. A vehicle green that rivals a main, and has had its minimum, is forced off once the time left is no
   more than its yellow plus clearance, unless it gaps out or maxes out on that tick. Traffic that's
   cut off calls again. A walk keeps its length.
3. A movement passes a rival main that's ahead in line only if the time left is at least its shortest
   turn. One that's ahead of the main goes as usual, even if that makes the main late.

The junction goes *out of step* when a band's last tick shows some main not green, and is back in step
when a tick shows all mains green. Each counts from the next tick. Meanwhile those three rules are off.
`free` ends that state too, but a new timing doesn't. Heavy traffic can prolong it, since side streets
then run to their maximums or their splits, and the mains may not all be green together.

## Splits
A *turn* is a green with its yellow and clearance. Once a rival is waiting, a movement's whole turn
takes at most its *split*, timed from the start of the green or the rival's call, whichever is later.
The green has its minimum, and otherwise ends as late as the split allows, as `force_off`, unless it
gaps out or maxes out by then. Traffic that's cut off calls again. A split never makes a green longer.
One that's less than the movement's shortest turn is taken, but that turn still runs in full.

A green with its own emergency request ignores its split until the request is over. So does a main,
while the junction is in step.

A split counts from the next tick, even for a turn that's under way, and works with or without a
timing. It outlasts a flash, `free` and a new timing, but not a restart. After `bad_command`, a bad
name gives `unknown_movement` or `wrong_kind`, and then TICKS over 3000 gives `bad_timing`.

## Restarts and the clock
Nothing is saved across a restart. So when the server starts, each movement shows `clearance` for its
own yellow (or `dont_walk`) plus its own clearance, and the mode is `starting` until all are red.
Requests are taken meanwhile. The start waits only for the yellows and clearances of the plan that
it's given. So before you start it on a plan that shortens or drops any, wait until the old plan's
could have run out, or a green may come while people are still crossing.

Each run of the server counts its ticks from 0, and numbers its ended greens from 1. So the TICK in a
`reset` can't tell one run from another.

Tick N is due N times 100 ms after the server starts, and never comes sooner. If the count falls
behind, as after a stall, it catches up with ticks as short as 95 ms, and skips none. So each second
that's lost takes about 20 to make up, and the bands run late meanwhile, even if `timing` says
`in_step`. A tick that shows any yellow or clearance lasts at least 100 ms, so the count can't catch up
while one of those is showing.

[NOTES.md](NOTES.md) has the finer rules for all of the above.

## What's proved
These hold for every plan and every sequence of orders, within one run of the server. They count ticks
and not seconds, and leave out the jobs under [What's only tested](#whats-only-tested).

**On the road**
- While a movement shows green or yellow, each of its rivals shows red and has finished its
  clearance. Rivals are exactly the movements that share no group in the plan.
- A green is followed by a yellow and then a clearance, each for at least as many ticks as the plan
  gives it. This rule and the one above hold whatever the controller asks the monitor to show.
- After the server starts, each movement shows a clearance for exactly its yellow plus its clearance,
  and nothing is green until all of those are over.
- From the tick after the monitor trips, nothing is green until it's reset. A restart ends a trip too.
- The log gains one entry for each green that ends, with its tick, its length and its true reason,
  and gains nothing else. Paging through it skips and repeats none of the last 10,000.
- A well-formed order is refused only in the wrong mode, as a ninth vehicle, after an overstay, as a
  stale reset or as a bad timing or split, and then it changes nothing. Otherwise it's carried out,
  though for `jam` that's only tested.
- Nothing changes a movement's split but a new one for that movement.
- The counts of bands and late bands, and being in or out of step, match what the lights showed.
- A reset that names a tick ends only a flash that has gone on without a break since that tick.
- No order withdraws a vehicle's request but a release in its name. Vehicles with no name count as one.
- While the mode is `stopping` or `flashing`, a tick drops exactly the requests that were last sent
  more than `emergency_hold` ticks before it, and bars nobody.
- While the monitor is running and nothing is jammed, it doesn't trip by itself, and it shows the
  controller's lights.

The rest hold while the mode is `running` and nothing is jammed.

**Taking turns**
- A waiting movement stays waiting until it gets a green. In the meantime, no rival has a second
  green unless that rival has an emergency request.
- A green goes only to a movement that's waiting or has an emergency request.
- Every green, yellow and clearance ends at just the tick that it's due to. Traffic that's cut off
  calls again.
- For `extension` ticks after a pulse, its movement is green or waiting, and doesn't gap out.
- If no car has come since a green began, it doesn't end as `max_out`, and its movement calls again
  only if it's a main, or if a rival's emergency or a `force_off` cut it off.
- An ordinary caller passes a rival that called earlier only while another green holds that rival up.
- A movement that has asked is kept at red only while a rival has the road, or the right to go first.
  The lights never stay all red while someone waits.
- However much traffic comes and however often the timing changes, a wait lasts for at most the longest
  yellow and clearance, plus one full turn of every movement. A full turn is a `max_green` or a `walk`,
  with its yellow and its clearance. For a main, count twice its longest CYCLE as the green, if that's
  more. An emergency request on any movement starts this count again, so one request after another can
  keep a caller waiting for good.

**Emergencies**
- Rival emergencies go in the order that they were asked for. Once no rival's is ahead of it, a
  request waits for at most the longest yellow and clearance.
- It then keeps its green until all its vehicles have released it or overstayed, or it lapses. It
  lapses after exactly `emergency_hold` ticks of that green since it was last sent.
- However often it renews, no vehicle holds one green for more than `emergency_max` ticks. One that
  overstays is barred from that movement for exactly that many more. But asking again after a release
  or a lapse starts a new count.
- For `emergency_max` ticks after it joins a request, a vehicle is neither withdrawn nor refused,
  whatever others do, unless it releases or the hold runs out.

**Bands**
- A main that isn't green is waiting. In step, greens start and end by the three rules under
  [Coordination](#coordination). Those don't promise that a main is green when its band begins, or
  that the junction gets back in step.
- In step, only a rival's emergency or the limit of twice CYCLE ends a main's green during a band.
- Under an unchanged timing, that limit falls in a band only if:
  - the main's own emergency held it past the end of a band; or
  - it had already kept a rival waiting for more than a cycle when the timing was set, or when the
    junction got back in step.
- In step and between bands, once another main isn't green, a main that has kept a rival waiting since
  the latest band stays green only for its minimum or its own emergency.
- In step, a main's rival with no emergency of its own stays green past its minimum only while its
  yellow and its clearance could still be over before the next band.

**Splits**
- One turn of a movement keeps a rival waiting for at most its split, or its shortest turn if that's
  more. This leaves out a movement with its own emergency request, and a main in step. If the split is
  lowered or comes into force partway through a turn, the count starts then.
- Whatever its split, a vehicle green goes on until some rival is waiting or has an emergency request.

No index or sum in the server's own code can go out of range, apart from counts that would take
centuries to overflow. Two lookups are checked at run time instead, and would end the server if they
failed: a movement's name, and why its green ended.

## What's only tested
- That the mode gets from `starting` to `running`, both when the server starts and after a reset.
- That a jam reaches the monitor, and that a tripped monitor goes on to flash and names the right cause.
- That a call is still served if the monitor refused to show its green.
- Which reason a refusal gives.
- Reading the plan's file, parsing requests and writing replies.
- That the work of a tick comes to an end, and that ticks keep coming.
- That no tick comes early, that the count catches up after a stall, and that each tick lasts at least
  95 ms, or 100 ms if it shows a yellow or a clearance.

Random traffic on random plans is also sent through the protocol, with emergencies, flashes, jams and
changing timings and splits, and then without. An independent observer checks every reply, light,
reason and wait at every tick.

## Working on it
`stet prove --thorough` proves the claims, and `stet test --thorough --scripts` runs the tests. The
scripts in test/ run the built server on real sockets and the real clock.

[src/main.stet](src/main.stet) has the socket and the clock, and [src/protocol.stet](src/protocol.stet)
reads each request. [src/cabinet.stet](src/cabinet.stet) wires the [controller](src/controller.stet),
whose parts are in src/controller/, to the [monitor](src/monitor.stet). In the code, an emergency
vehicle is called a *responder*.

Claims stand on the types and functions that they're about. These files hold the rules that they name,
and the proofs about longer runs:

| Subject | File |
|-|-|
| Conflicts, yellows and clearances | [src/safety.stet](src/safety.stet) |
| One tick of the controller | [src/rules.stet](src/rules.stet) |
| One order | [src/orders.stet](src/orders.stet) |
| One tick of the cabinet, and the log | [src/cabinet/claims.stet](src/cabinet/claims.stet) |
| What a run of ticks and orders is | [src/runs.stet](src/runs.stet) |
| Taking turns | [src/fairness.stet](src/fairness.stet) |
| The limit on an ordinary wait | [src/waits.stet](src/waits.stet) |
| Pulses | [src/extension.stet](src/extension.stet) |
| Emergencies | [src/emergencies.stet](src/emergencies.stet) |
| Bands | [src/bands.stet](src/bands.stet) |
| Splits | [src/splits.stet](src/splits.stet) |
