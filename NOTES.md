# Notes

## Open questions
- **Should the monitor flash at once?** A real one does, but that would cut a yellow short, which
  the spec forbids to any order. So this one takes the lights from the controller at once, ends
  every green, lets each yellow and clearance run out, and then flashes.
- **Does a green that's already showing count as a rival's first serving?** It does here, which is
  the stricter reading.
- **May an emergency cut a minimum green or a walk short?** It may here, since the spec protects
  only yellows and clearances. A crossing's flashing "don't walk" counts as its yellow.
- **Who may give orders?** The spec names no sign-in, so anyone who can reach the port may.

## Rules that must always hold
1. Conflicting movements are never green together, and nobody gets a green until every rival has
   finished its yellow and its clearance.
2. No order, even an emergency request, shortens a yellow or a clearance by a single tick.
3. In normal running, a waiting movement is served before any rival is served twice.
4. Nobody who has called is forgotten, and a movement that nobody has called is skipped.
5. Every green that ends is reported, with the true reason.
6. Whatever the controller asks for, the monitor lets no conflict reach the lights. Once it has
   tripped, nothing turns green until it's reset.
