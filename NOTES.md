# Notes

## Rules that must always hold
1. Whatever the controller asks for, conflicting movements are never green together, and nobody gets a
   green until every rival has finished its yellow and its clearance.
2. No order, even an emergency request, shortens a yellow or a clearance by a single tick, and none of
   their ticks takes less than 100 ms.
3. Once the monitor has tripped, nothing turns green until it's reset.
4. After the server starts, nothing is green until every yellow and clearance could have run out.
5. Nobody who has called is forgotten, and a movement that nobody has called is skipped. A main that
   isn't green is always waiting.
6. In normal running, a waiting movement is served before any rival is served twice. No wait outlasts
   the longest yellow and clearance plus one full turn of every movement, however much traffic comes
   and however often the timing changes. A main's turn counts twice the longest CYCLE as its green, if
   that's more than its `max_green`.
7. Every green that ends is reported, with the true reason.
8. While the monitor is running, an emergency that no rival's is ahead of gets its green as soon as
   the road has cleared, and keeps it until it's released or lapses.
9. However often it renews, no vehicle holds one green for more than `emergency_max` ticks. None is
   withdrawn by another's release, or withdrawn or refused for another's overstay.
10. In step, under an unchanged timing, only an emergency, a flash or the limit of twice CYCLE ends a
    main's green during a band. That limit doesn't wait for a band's end.
11. In step, and without an emergency, no rival of a main stays green past its minimum when that would
    run its clearance into a band.
12. Apart from emergencies and mains in step, no movement keeps a rival waiting in one turn for longer
    than its split, or its shortest turn if that's more. If a split comes into force partway through
    a turn, this holds from then on. A split never ends a green while no rival is waiting.

## Other rules
These are the ones that neither SPEC.md nor README.md gives.

**Taking turns**
- Rivals that call within one tick line up in the plan's order, with vehicle movements first.
- A green that's already showing when a rival calls counts as a first serving.
- `max_green` and the limit of twice CYCLE are timed like a split, from the start of the green or from
  a rival's call, whichever is later. A split and that limit go by their present values, and include
  the ticks before they were set, or in which they were set aside. So a green that's already past one
  when it comes into force ends at the next tick, if it has had its minimum.
- A car's extension runs from its pulse, at any light. So the car that called for a green can hold it
  past its minimum.
- A walk has a fixed length. A press during the walk is answered by that walk.
- Traffic is cut off, and calls again, if its green ends while the minimum or a car's extension is
  still running. The minimum doesn't count for that if the green was only for an emergency. A flash
  takes back the green's last tick too, since the monitor may have refused to show it. The new call
  goes to the back of the line, even if the monitor refused all of the green.
- Calls are taken during a flash, and outlast it.

**Emergencies**
- An emergency may cut a minimum green or a walk short.
- Compatible emergencies go together, unless a rival's came between them.
- Movements beside an emergency still give way to a rival that's waiting, even one that the emergency
  holds up.
- The hold counts whole ticks of one green from the tick after the request was last sent, even by a
  vehicle that has since been withdrawn. `emergency_max` counts them from the tick after the vehicle
  joined. Both counts start again with the green after a flash.
- A request's lapse during a flash counts the ticks before the flash too, even those that it spent
  waiting in line. It happens only as a tick passes, and goes by the mode just before that tick.
- The refusals after an overstay run on through a flash, and neither a reset nor a release ends them.
- A misspelled VEHICLE is `bad_command`, even if the movement is wrong too.

**Bands**
- A timing counts from the tick after it's sent. A main that's already waiting keeps its place in
  line, and its call stands even if a new timing leaves it out.
- A main that its own emergency holds past the end of a band stays for another cycle, or until the
  limit of twice CYCLE, unless it has to follow another main that isn't green.
- Late bands, being out of step and following another main go by the lights on the road. So a jammed
  main counts as green, and a band during a flash or the start is late, and puts the junction out of
  step.

**The clock**
- The ticks are timed from when the server begins to listen, by a clock that setting the date doesn't
  move.
