# Notes

## Open questions
- **Do the fires burn one at a time, or all at once?** SPEC.md calls them "possible fires", so each
  is judged alone, and their heat isn't added up. Stacks that would burn together have to be entered
  as one.
- **Is every fire and wall upright?** They're taken to be. Roofs, skylights and flames that lean in
  the wind can't be entered.
- **Does every point's heat have to be worked out, or is a bound enough?** SPEC.md says that the
  heat is estimated at every point. A bound is taken to be enough for a point that can't affect any
  answer, including in the recheck of a move.
- **Should a building have a footprint?** Only its walls and glowing rectangles are entered, so a
  stack can be sent into it through a side that wasn't, or between two of its windows. For now the
  surveyor has to enter every wall or a fence. A footprint would let such moves be refused.
- **How exact are a surveyor's positions?** They're taken to be right to the millimeter. So a
  building's rectangle that's 2 mm or more into a wall is behind it, and casts nothing on it. On a
  slanted wall, rounding also gets most stacks that touch it refused, and half of the parts that run
  its whole length. A tolerance of a few centimeters would treat all of these as touching.
- **May a move stop short of the separation that's needed?** It may, since it passes at that very
  position, though a stack that's put a little farther out may not. The alternative is a longer move,
  or none in a small yard.

## Rules that must always hold
1. A wall that faces away from a fire receives exactly zero from it.
2. A position that I'm told to move a stack to passes at every sampled point of every wall. If no
   such position is found, none is offered.
3. The SIMD heat values agree with a plain version, to within 0.001% of each glowing rectangle's
   emissive power, for fires of up to a few hundred rectangles on sites up to kilometers across.
4. Every window, panel or stretch of wall that gets more heat than its material tolerates at a
   sampled point is named, however small it is, and even if the stack is touching it.
5. I'm never told to move a stack through a wall or a fence, or onto another stack.
6. A site file that's malformed or contradicts itself is refused with a reason. It's never reported
   as a safe site.
7. Every finding and every pixel is what working out the heat at every sampled point would give.
8. A wall never fails at a step that's farther out than the separation that it's said to need.

## Other rules
- Lengths are rounded to millimeters as they're read.
- Positions are within 10,000 km of 0, other lengths are at most 10 km, and a power or a limit is
  from 0.01 to 1,000 kW/m². A site has at most 200 million sample points.
- A site needs a wall and a fire. Names are unique among walls, among fires and among a wall's parts.
- `facing` may be up to about 45 degrees from the way that the ends say.
- Heat that equals a limit passes. But rounding can put a touching fire just over a limit that
  equals its power.
- A point on the edge between two surfaces has to satisfy both. Parts may overlap, and each is judged
  over its whole rectangle.
- A rectangle that's face to face with a wall, within a millimeter, counts as a millimeter off it. A
  building's rectangle that runs along a wall, facing it, and is less than 2 mm into it, as rounding
  can leave it, is moved out by 2 or 3 mm as it's read.
- A stack may touch a wall, a fence or a building's rectangle. One that overlaps any of them, as seen
  from above, is refused, whatever their heights.
- A separation is between the nearest points of the fire and the wall, as seen from above. The fire
  is moved directly away in steps of 0.1 m, as far as `max_move`, and the separation that's needed is
  the first that's wider than every one that fails. It considers that wall alone, and ignores
  whatever is in the way. A fire that's touching the wall goes straight out, or backs away from the
  wall's end if it would otherwise slide past it.
- A move is a straight slide without turning, in steps of 0.1 m, rounded to centimeters. It's tried
  straight out from each overheated wall, along each, and toward 16 compass points. The shortest
  wins, with ties in that order. So a position may exist where none is found.
- No corner of a stack is moved behind the line of a wall that it overheats, even past the wall's
  end, since that may be inside the building. A corner that's already behind it goes no farther back.
- Stacks are placed in the file's order. Each keeps an aisle from where the others stand and from
  where earlier ones were sent, so any of the suggestions can be followed without the rest. Other
  stacks may be in its path, since it can be carried around them.
- A wall's map shows the worst that any one fire casts on each point, before any move. A pixel shows
  the hottest point in or beside it. The terminal leaves out a wall that receives nothing.
