# Notes

## Rules that must always hold
1. Conflicting movements are never green together, and nobody gets a green until every rival has
   finished its yellow and its clearance.
2. No order, even an emergency request, shortens a yellow or a clearance by a single tick.
3. In normal running, a waiting movement is served before any rival is served twice.
4. Nobody who has called is forgotten, and a movement that nobody has called is skipped.
5. Every green that ends is reported, with the true reason.
6. Whatever the controller asks for, the monitor lets no conflict reach the lights. Once it has
   tripped, nothing turns green until it's reset.
7. In normal running, no wait outlasts the longest yellow and clearance plus one full turn of every
   movement, however much traffic comes and however often the timing changes. A main's turn counts
   twice the longest CYCLE as its green, if that's more than its `max_green`.
8. While the monitor is running, an emergency that no rival's is ahead of gets its green as soon as
   the road has cleared, and keeps it until it's released or lapses.
9. After the server starts, nothing is green until every yellow and clearance could have run out.
10. No vehicle's release withdraws another's request, and no vehicle is withdrawn or refused for
    another's overstay.
11. However often it renews, no vehicle holds one green for more than `emergency_max` ticks.
12. In step, under an unchanged timing, only an emergency, a flash or the limit of twice CYCLE ends a
    main's green during a band. That limit doesn't wait for a band's end.
13. In step, and without an emergency, no rival of a main stays green past its minimum when that would
    run its clearance into a band.
14. A main that isn't green is always waiting.
15. Apart from emergencies and mains in step, no movement keeps a rival waiting in one turn for longer
    than its split, or its shortest turn if that's more. If a split comes into force partway through
    a turn, this holds from then on.
16. A split never ends a green while no rival is waiting.
17. No yellow or clearance takes less than 100 ms for any of its ticks.

## Other rules
- With no rival waiting, a vehicle green rests for as long as it likes. Its maximum is timed from
  the start of the green or from a rival's call, whichever is later.
- Among rivals, the one that has waited longest goes first, and a tie within one tick goes by the
  plan's order, vehicles first. A later caller may go ahead only while some green is holding the
  earlier one up anyway. In step, it passes a main only if its shortest turn fits before the band.
- A green that's already showing when a rival calls counts as a first serving.
- A car's extension runs from its pulse, at any light. So the car that called for a green can hold it
  past its minimum.
- A walk has a fixed length. A press during the walk is answered by that walk.
- If a green ends while its minimum or a car's extension is still running, its movement calls again
  by itself. The minimum doesn't count for that if the green was only for an emergency. A flash takes
  back the green's last tick too, since the monitor may have refused to show it. The new call goes to
  the back of the line, even if the monitor refused all of the green.
- Rival emergencies go in the order that they were asked for. Compatible ones go together, unless a
  rival's came between them. A request lapses once it has had `emergency_hold` whole ticks of one
  green, counted from the tick after it was last sent. A vehicle overstays once it has had
  `emergency_max`, from the tick after it joined. Both counts start again with the green
  after a flash.
- A vehicle's renewals count toward the request's hold even after it's withdrawn.
- An emergency request always goes before an ordinary caller. So a car or a pedestrian waits for good
  if a new request always comes before the road has cleared, as when a sender repeats a little more
  slowly than `emergency_hold`, or two stuck senders on rival movements take turns.
- An emergency may cut a minimum green or a walk short, but never a flashing "don't walk".
- Movements beside an emergency keep their usual rules, so they still give way to a rival that's
  waiting, even one that the emergency holds up.
- The refusals after an overstay run on through a flash, and neither a reset nor a release ends them.
  Pulses are still taken.
- A misspelled VEHICLE is `bad_command`, even if the movement is wrong too.
- A timing counts from the tick after it's sent, so a band that has already begun isn't counted.
- A main that's already waiting when a timing is set keeps its place in line. Its call also stands
  when a new timing leaves it out.
- Twice CYCLE is timed like a maximum, from the start of the green or from a rival's call. It goes by
  the present CYCLE, and includes the ticks before that timing was set.
- A main that its own emergency holds past the end of a band stays for another cycle, or until the
  limit of twice CYCLE, unless it has to follow another main that isn't green.
- A split includes the ticks before it was set, and those in which an emergency or being a main in
  step set it aside. So a green that's already past its split ends at the next tick, if it has had its
  minimum. Its yellow and its clearance still run in full.
- Late bands, being out of step and following another main go by the lights on the road. So a jammed
  main counts as green, and a band during a flash or the start is late, and puts the junction out of
  step.
- A tripped monitor ends every green at once, but lets each yellow and clearance run out before it
  flashes. That includes the long clearances that the server starts with.
- Calls are taken during a flash, and outlast it.
- A request's lapse during a flash counts the ticks before the flash too, even those that it spent
  waiting in line. It happens only as a tick passes, and goes by the mode just before that tick.
- After a restart, the server counts ticks and ended greens afresh.
- The ticks are timed from when the server begins to listen, by a clock that setting the date doesn't
  move. A tick that shows a flashing "don't walk", or the start's clearance, isn't hurried either.
- A request's number only matches it to its reply. A repeated request is carried out again, so a
  late `release` withdraws the same vehicle's newer request.
- There's no sign-in, so anyone who can reach the port may give any order.
