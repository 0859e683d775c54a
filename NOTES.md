# Notes

## Open questions
- **Should a movement that may run beside an emergency give way to a rival that can't go?** It does
  here: with an emergency on `north` and a car waiting on `east`, `south` has one green and then
  stays red until `east` has been served. An emergency on `south` waits behind one on `east`, too.
  The alternative is to set fairness aside until the first emergency is over.
- **Should the monitor flash at once?** A real one does, but that would cut a yellow short, which
  the spec forbids to any order. So this one takes the lights from the controller at once, ends
  every green, lets each yellow and clearance run out, and then flashes.
- **Does a green that's already showing count as a rival's first serving?** It does here, which is
  the stricter reading.
- **May an emergency cut a minimum green or a walk short?** It may here, since the spec protects
  only yellows and clearances. A crossing's flashing "don't walk" counts as its yellow.
- **Who may give orders?** The spec names no sign-in, so anyone who can reach the port may. A forged
  sender can also aim the replies, of up to about 4 KB each, at someone else.

## Rules that must always hold
1. Conflicting movements are never green together, and nobody gets a green until every rival has
   finished its yellow and its clearance.
2. No order, even an emergency request, shortens a yellow or a clearance by a single tick.
3. In normal running, a waiting movement is served before any rival is served twice.
4. Nobody who has called is forgotten, and a movement that nobody has called is skipped.
5. Every green that ends is reported, with the true reason.
6. Whatever the controller asks for, the monitor lets no conflict reach the lights. Once it has
   tripped, nothing turns green until it's reset.
7. In normal running, no wait outlasts the longest yellow and clearance plus one full turn of every
   movement, however much traffic comes.
8. While the monitor is running, an emergency that no rival's is ahead of gets its green as soon as
   the road has cleared, and keeps it until it's released or lapses.
9. After the server starts, nothing is green until every yellow and clearance could have run out.
10. No vehicle's release withdraws another's request.
11. However often it's renewed, no request holds one green for more than `emergency_max` ticks.

## Other rules
- With no rival waiting, a vehicle green rests for as long as it likes. Its maximum is timed from
  the start of the green or from a rival's call, whichever is later.
- Among rivals, the one that has waited longest goes first, and a tie within one tick goes by the
  plan's order, vehicles first. A later caller may go ahead only while some green is holding the
  earlier one up anyway.
- A car's extension runs from its pulse, at any light. So the car that called for a green can hold it
  past its minimum.
- A walk has a fixed length. A press during the walk is answered by that walk.
- If a green ends while its minimum or a car's extension is still running, its movement calls again
  by itself. The minimum doesn't count for that if the green was only for an emergency. A flash takes
  back the green's last tick too, since the monitor may have refused to show it. The new call goes to
  the back of the line, even if none of the green was shown.
- Rival emergencies go in the order that they were asked for. Compatible ones go together, unless a
  rival's came between them. A request lapses once it has had `emergency_hold` whole ticks of one
  green, counted from the tick after it was last sent, or `emergency_max` from the tick after it was
  first made. So a flash starts both counts again.
- Movements that don't conflict with any request keep their usual rules, so they still give way to a
  rival that's waiting.
- The refusals after an overstay run on through a flash, and neither a reset nor a release ends them.
  Pulses are still taken.
- A misspelled VEHICLE is `bad_command`, even if the movement is wrong too.
- Calls are taken during a flash. They outlast it, and so do emergency requests that came before it.
- After a restart, the server counts ticks and ended greens afresh.
- Each tick is timed from the one before, so the count of ticks falls slightly behind the clock, and
  a stall is never made up for.
- A request's number only matches it to its reply. A repeated request is carried out again, so a
  late `release` withdraws the same vehicle's newer request.
