# Reviews
The owner has since settled all of the items below. Items 3, 5, 7, 9 and 18 were mended, and the rest
stay as built.

## 2027-01-07, at ec0367f
**No bug found.** Everything below was run against the built server, over UDP.

### What I tried
- **Random traffic:** 120 random plans for 1,500 ticks each, with emergencies, flashes, jams, resets,
  timings and splits. All of a million replies matched a separate model of README.md and NOTES.md.
  I wrote that after reading the code, so it could share a misreading.
- **Requests:** empty, not UTF-8, odd white space, two in one datagram, 512, 513 and 65,007 bytes, the
  edges of each number, 100,000 random commands, and callers that leave before the reply.
- **Plans:** empty, cut short, doubled, deeply nested, misspelled or repeated keys, nulls, fractions,
  only crossings, 65 movements, and 5,000 groups.
- **Running:** a second server on the port, a kill and a restart, a stall of 3 seconds in a yellow,
  and the README's example.
- **The largest plan:** three callers at once sent 1.8 million requests in 20 seconds. Each got its own
  reply, and the ticks kept time. After 22,368 greens, `ends` gave the last 10,000 with no gap, and
  memory stayed at 3 MB.

### For the owner to decide
None of these is a bug, since a ticket, README.md or NOTES.md allows each. But each could hurt someone,
and the worst is first. They use TICKET.md's plan C unless they say otherwise.

1. **A restart ends a conflict flash with no reset.** Trip the monitor with `pulse a` and then `jam c`,
   kill the server, start it and send `pulse a`. `a` is green by tick 8, and nothing says that there
   was a fault. The timing and the splits are gone too. Should a trip outlast a restart?
2. **One faulty sender can still block the junction for good.** On the example plan, send `pulse east`,
   and `emergency north` every 310 ticks. `east` was still waiting after 2,250 ticks, and no request was
   refused. On plan C, `release a` and `emergency a` together every 4 ticks keep one green on with no
   break, and a pedestrian waiting. `emergency_max` catches neither, as each request is a new one.
3. **A stuck sender gets a real ambulance refused.** Send `pulse c` at tick 10, and `emergency a stuck`
   at each of ticks 10 to 29. `emergency a medic` at tick 30 is `ok`, but `a` is yellow at tick 31, and
   the medic is `overstayed` through tick 50. On the example plan, that bar lasts two minutes. Should
   it fall only on the vehicles that overstayed?
4. **An emergency vehicle can lose its green to a release that it didn't mean.** With `c` waiting, send
   `emergency a medic`, `release a medic` and `emergency a medic`. A late copy of the release then
   turns `a` yellow. So does the first release by either of two vehicles that gave no name.
5. **The bands drift away from the neighbors'.** Idle, 1,179 ticks took 118.17 seconds. That loses
   8 seconds an hour, or over three minutes a day, and a stall adds its full length. `timing`
   goes on saying `in_step`. Management software has to keep sending a new START, and the README's
   section on coordination doesn't say so.
6. **Being out of step can last as long as the traffic does.** Take plan C's vehicles, with the groups
   `a b`, `a c`, `b d` and `c d`. Send `coordinate 30 20 8 a b` at tick 10, `emergency c` at ticks 12,
   22 and 27, and pulse `c` and `d` at every tick from 28. It was out of step from then until I stopped
   at tick 999, and all 33 bands were late. Nothing steers the mains back together.
7. **A short emergency on one main costs the other its whole next band.** Send `coordinate 30 20 8 a b`
   at tick 10, `pulse c` at 12, `emergency a` at 25 and `release a` at 29. `b` is forced off at tick 28,
   while `a` stays green with no traffic until tick 58. `c` waits for `a`, and `b` for `c`, so `b` is
   red through the band at ticks 50 to 57.
8. **A press in a walk's last tick gets no walk.** Send `press x` at ticks 10 and 14. The second is
   `ok`, but `x` is yellow at tick 15 and isn't waiting, so that pedestrian has to press again.
9. **An emergency request doesn't age during a flash.** Send `emergency c`, `flash` and `pulse a` at
   tick 10, and `reset` at tick 600. `c` gets its emergency green ahead of `a`, a minute after it asked.
10. **A split that's too short is `ok`, and isn't kept.** After `split a 4`, `pulse a` and `pulse c` at
    tick 10, `a`'s turn takes 8 ticks. This is the open question in NOTES.md.
11. **Anyone who can reach the port can stop the junction** with `flash`, or end a conflict flash with
    `reset`. The owner has already settled that there's no sign-in.

## 2027-01-07, a second review, at d75d529
**No bug found.** I looked where the review above didn't, again on the built server, over UDP.

### What I tried
- **The example plan in everyday use:** 48 servers for nearly 8 minutes each, with light to heavy
  traffic, pedestrians, a timing and splits. From the replies alone, I checked for conflicts, the length
  of each yellow and clearance, forgotten calls, a rival served twice, a turn over its split, and a log
  that differs from the lights. None failed. The longest wait was 1,055 ticks, under a CYCLE of 900.
- **Rules that meet:** a split with a long extension or with a partner that starts late, late mains,
  a timing that moves as its band ends, three emergencies in a chain, a flash during the start, a reset
  and a flash in one tick, and a jam on a crossing or in a yellow.
- **Odd but allowed input:** a START of 2^56, times of a billion ticks, empty groups, a name twice in
  a group, and movements named `tick`, `ok`, `waiting`, `5` and `-`.
- **The plan's file:** through a link or a pipe, a folder, deleted while in use, with a byte order mark,
  CRLF, UTF-16 or comments, and changed across a restart.
- **The process:** floods of polls, junk, and empty or oversized datagrams from three senders. Ticks kept
  time, and SIGTERM stopped it at once. Also other signals, closed standard streams, IPv6 and `localhost`.

### For the owner to decide
As above, a ticket, README.md or NOTES.md allows each of these, and the worst is first. They use plan C
unless they say otherwise, and the numbers go on from the list above.

12. **A restart with a changed plan can cut a crossing's time short.** The start waits only for the new
    plan's yellows and clearances. On the example plan, kill the server during the walk on `cross_main`,
    start it on a plan without the crossings, and pulse `north`. It's green at tick 51, though the
    people in the road are owed 140 ticks.
13. **A restart forgets emergencies and calls that were answered `ok`.** Send `emergency a medic` and
    `press x`, and restart. Every light then rests at red, with nobody waiting. Only polling shows it.
14. **No reply says which run of the server it's from.** A `reset 12` meant for one run's flash ended
    the next run's. A caller that had read 4 ends sent `ends 4` after a restart, got numbers 5 to 7, and
    missed the new run's first four, with no sign of a gap.
15. **Only `reset` is safe against a late copy,** though README.md says to send any request again.
    A copy of `flash` that comes after the reset stops the junction again. A copy of `emergency a medic`
    after its release cut a walk to one tick, and held an empty green for the whole hold. A copy of
    `coordinate` undoes `free`, and a copy of `split` undoes a newer one.
16. **Splits bring back "one car gets several greens",** which an earlier ticket had mended. Take two
    rivals with plan C's times, but give `a` an `extension` and a `max_green` of 40, and `b` a `max_green`
    of 4. At tick 10, send `split a 8` and one `pulse a`, and pulse `b` at every tick. `a` gets four
    greens, three of them logged as `force_off`, and `b` is stopped for each. With no split, it gets one.
17. **A partner that starts late nearly doubles a side street's share.** In TICKET.md's case 6, also send
    `split d 17`, and pulse `d` at every tick from 43. `d` turns green a tick before `c` is forced off,
    and gets a split of its own. The mains aren't green until tick 70, and miss the whole band at 60 to 67.
    A single `pulse d` at tick 43 is enough to make that band late.
18. **One pedestrian can cost a main its next band, with no emergency.** Give `a` a `min_green` of 6.
    Send `coordinate 30 20 13 a b` at tick 10, `pulse c` at every tick from 12, and `press x` at 13. The
    mains are green late, at tick 60. `b` is forced off at 63, but `a` hasn't had its minimum, and stays
    until 93 with no traffic. `c` waits for `a`, and `b` is red until tick 123. Three of four bands are
    late, against none without the press.
19. **Correcting the drift in item 5 can cost a caller a whole cycle.** Send `coordinate 30 20 8 a b` at
    tick 10, `press x` at 12, and `coordinate 30 19 8 a b` at 27. Moving START by one tick skips that
    band's end, so the walk begins at tick 62 and not 33.
20. **A timing whose names don't fit gets no reply at all.** With 32-letter names, 14 mains are `ok`,
    but 15 look like a lost datagram, however often they're sent.
21. **The server could be used to flood someone else.** With 64 movements, the 8 bytes of `1 lights`
    brought 2,416 back, and nothing checks the sender's address. README.md warns of this.
