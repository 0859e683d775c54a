# Reviews

## 2027-01-07, at ec0367f
**No bug found.** Everything below was run against the built server, over UDP.

### What I tried
- **Random traffic:** 120 random plans for 1,500 ticks each, with emergencies, flashes, jams, resets,
  timings and splits. All of a million replies matched a separate model of README.md and NOTES.md.
  I wrote that after reading the code, so it could share a misreading.
- **Requests:** empty, not UTF-8, odd white space, two in one datagram, 512, 513 and 65,007 bytes, the
  edges of each number, 100,000 random commands, and callers that leave before the reply.
- **Plans:** empty, cut short, doubled, deeply nested, misspelled or repeated keys, nulls, fractions,
  only crossings, 65 movements, and 5,000 groups.
- **Running:** a second server on the port, a kill and a restart, a stall of 3 seconds in a yellow,
  and the README's example.
- **The largest plan:** three callers at once sent 1.8 million requests in 20 seconds. Each got its own
  reply, and the ticks kept time. After 22,368 greens, `ends` gave the last 10,000 with no gap, and
  memory stayed at 3 MB.

### For the owner to decide
None of these is a bug, since a ticket, README.md or NOTES.md allows each. But each could hurt someone,
and the worst is first. They use TICKET.md's plan C unless they say otherwise.

1. **A restart ends a conflict flash with no reset.** Trip the monitor with `pulse a` and then `jam c`,
   kill the server, start it and send `pulse a`. `a` is green by tick 8, and nothing says that there
   was a fault. The timing and the splits are gone too. Should a trip outlast a restart?
2. **One faulty sender can still block the junction for good.** On the example plan, send `pulse east`,
   and `emergency north` every 310 ticks. `east` was still waiting after 2,250 ticks, and no request was
   refused. On plan C, `release a` and `emergency a` together every 4 ticks keep one green on with no
   break, and a pedestrian waiting. `emergency_max` catches neither, as each request is a new one.
3. **A stuck sender gets a real ambulance refused.** Send `pulse c` at tick 10, and `emergency a stuck`
   at each of ticks 10 to 29. `emergency a medic` at tick 30 is `ok`, but `a` is yellow at tick 31, and
   the medic is `overstayed` through tick 50. On the example plan, that bar lasts two minutes. Should
   it fall only on the vehicles that overstayed?
4. **An emergency vehicle can lose its green to a release that it didn't mean.** With `c` waiting, send
   `emergency a medic`, `release a medic` and `emergency a medic`. A late copy of the release then
   turns `a` yellow. So does the first release by either of two vehicles that gave no name.
5. **The bands drift away from the neighbors'.** Idle, 1,179 ticks took 118.17 seconds. That loses
   8 seconds an hour, or over three minutes a day, and a stall adds its full length. `timing`
   goes on saying `in_step`. Management software has to keep sending a new START, and the README's
   section on coordination doesn't say so.
6. **Being out of step can last as long as the traffic does.** Take plan C's vehicles, with the groups
   `a b`, `a c`, `b d` and `c d`. Send `coordinate 30 20 8 a b` at tick 10, `emergency c` at ticks 12,
   22 and 27, and pulse `c` and `d` at every tick from 28. It was out of step from then until I stopped
   at tick 999, and all 33 bands were late. Nothing steers the mains back together.
7. **A short emergency on one main costs the other its whole next band.** Send `coordinate 30 20 8 a b`
   at tick 10, `pulse c` at 12, `emergency a` at 25 and `release a` at 29. `b` is forced off at tick 28,
   while `a` stays green with no traffic until tick 58. `c` waits for `a`, and `b` for `c`, so `b` is
   red through the band at ticks 50 to 57.
8. **A press in a walk's last tick gets no walk.** Send `press x` at ticks 10 and 14. The second is
   `ok`, but `x` is yellow at tick 15 and isn't waiting, so that pedestrian has to press again.
9. **An emergency request doesn't age during a flash.** Send `emergency c`, `flash` and `pulse a` at
   tick 10, and `reset` at tick 600. `c` gets its emergency green ahead of `a`, a minute after it asked.
10. **A split that's too short is `ok`, and isn't kept.** After `split a 4`, `pulse a` and `pulse c` at
    tick 10, `a`'s turn takes 8 ticks. This is the open question in NOTES.md.
11. **Anyone who can reach the port can stop the junction** with `flash`, or end a conflict flash with
    `reset`. The owner has already settled that there's no sign-in.
