# Notes

## Open questions
- **Should an ordinary caller get a turn between one emergency request and the next?** It doesn't
  here. `emergency_max` limits each request, and a rival's emergency goes before the next one. But a
  car or a pedestrian still waits for good if a new request always comes before the road has cleared:
  - A sender repeats a little more slowly than `emergency_hold`, or releases before it asks again.
    Neither ever overstays.
  - `emergency_max` is less than the movement's yellow and clearance, so the refusals end too soon.
  - Two stuck senders on rival movements take turns, and a third movement conflicts with both.

  The alternative is to serve those who waited through a request before the same movement's next one,
  which would delay some real emergencies.

## Rules that must always hold
1. Conflicting movements are never green together, and nobody gets a green until every rival has
   finished its yellow and its clearance.
2. No order, even an emergency request, shortens a yellow or a clearance by a single tick.
3. In normal running, a waiting movement is served before any rival is served twice.
4. Nobody who has called is forgotten, and a movement that nobody has called is skipped.
5. Every green that ends is reported, with the true reason.
6. Whatever the controller asks for, the monitor lets no conflict reach the lights. Once it has
   tripped, nothing turns green until it's reset.
7. In normal running, no wait outlasts the longest yellow and clearance plus one full turn of every
   movement, however much traffic comes.
8. While the monitor is running, an emergency that no rival's is ahead of gets its green as soon as
   the road has cleared, and keeps it until it's released or lapses.
9. After the server starts, nothing is green until every yellow and clearance could have run out.
10. No vehicle's release withdraws another's request.
11. However often it's renewed, no request holds one green for more than `emergency_max` ticks.

## Other rules
- With no rival waiting, a vehicle green rests for as long as it likes. Its maximum is timed from
  the start of the green or from a rival's call, whichever is later.
- Among rivals, the one that has waited longest goes first, and a tie within one tick goes by the
  plan's order, vehicles first. A later caller may go ahead only while some green is holding the
  earlier one up anyway.
- A green that's already showing when a rival calls counts as a first serving.
- A car's extension runs from its pulse, at any light. So the car that called for a green can hold it
  past its minimum.
- A walk has a fixed length. A press during the walk is answered by that walk.
- If a green ends while its minimum or a car's extension is still running, its movement calls again
  by itself. The minimum doesn't count for that if the green was only for an emergency. A flash takes
  back the green's last tick too, since the monitor may have refused to show it. The new call goes to
  the back of the line, even if the monitor refused all of the green.
- Rival emergencies go in the order that they were asked for. Compatible ones go together, unless a
  rival's came between them. A request lapses once it has had `emergency_hold` whole ticks of one
  green, counted from the tick after it was last sent, or `emergency_max` from the tick after it was
  first made. So a flash starts both counts again.
- An emergency may cut a minimum green or a walk short, but never a flashing "don't walk".
- Movements beside an emergency keep their usual rules, so they still give way to a rival that's
  waiting, even one that the emergency holds up.
- The refusals after an overstay run on through a flash, and neither a reset nor a release ends them.
  Pulses are still taken.
- A misspelled VEHICLE is `bad_command`, even if the movement is wrong too.
- A tripped monitor ends every green at once, but lets each yellow and clearance run out before it
  flashes. That includes the long clearances that the server starts with.
- Calls are taken during a flash. They outlast it, and so do emergency requests that came before it.
- After a restart, the server counts ticks and ended greens afresh.
- Each tick is timed from the one before, so the count of ticks falls slightly behind the clock, and
  a stall is never made up for.
- A request's number only matches it to its reply. A repeated request is carried out again, so a
  late `release` withdraws the same vehicle's newer request.
- There's no sign-in, so anyone who can reach the port may give any order.
