# Notes

## Rules that must always hold
A fire is all that burns together: the stack or building where it starts, and every stack that it
spreads to.

1. A wall that faces away from a fire receives exactly zero from it.
2. Whichever of the moves I follow, each stack that I moved passes at every sampled point of every
   wall, lights no other, and is lit by no fire. That holds when I enter its corners as they're
   printed. If no such position is found, none is offered.
3. On every site that's accepted, the SIMD heat values agree with a plain version, to within 0.001%
   of each glowing rectangle's emissive power. For a fire of over 400 rectangles that grows in
   proportion to their number, so it's 0.01% for 4,000. The micron within which a rectangle is seen
   edge on may be taken as anything from 0.98 to 1.02.
4. Every finding and every pixel is what working out the heat at every sampled point would give. So
   every window, panel or stretch of wall that gets more heat than its material tolerates at one of
   them is named, however small it is, and even if the stack is touching it.
5. No MOVE, rounded or not, takes a stack through a wall or a fence, puts it onto another stack, or
   leaves it over 1 cm nearer to a wall that it overheats by itself.
6. A site file that's malformed, contradicts itself or has a wall inside a stack is refused with a
   reason. It's never reported as a safe site.
7. A fire that's against a wall, with positions right to the centimeter, is never refused for that
   or read as behind it, whatever the wall's angle.
8. Every stack that would catch is named and its heat is counted, and no other is. Which stacks
   catch doesn't depend on their order in the file.
9. If I follow every move, and no stack got NO POSITION, the only fires that still overheat a wall
   are buildings that burn alone.
10. With `round_to`, every leg of every MOVE is a whole multiple of it, and the corners are just
    where that move puts the stack. It changes no heat, no separation and no exit code.
11. With everything in the fire still burning, a wall passes at the separation that it's said to
    need, and at every step that leaves at least as wide a gap.
12. A separation never shifts two or more things toward the back of the wall.
13. A window that a wall can't see, behind its line, never sets that wall's separation, unless
    nothing else is left to shift.
14. The plan shows a vulnerable wall in red along its whole length, whatever the file's order. A
    fire that's against it shows too.
15. A part's name hides no hatching but what's under its letters and their thin white edge.

## Other rules

### Reading a site
- Walls and fires are upright. A building has no footprint, since a fence does that job.
- Lengths are rounded to millimeters as they're read.
- A site needs a wall and a fire. Names are unique among walls, among fires and among a wall's parts.
- `facing` may be up to about 45 degrees from the way that the ends say.
- A building's rectangle runs along a wall if they're side by side for over 2 cm, and drift apart by
  no more than 10 cm in 2 m, or in the length of the shorter if that's less. Its depth is the
  greatest on the stretch that they share. It may end up to 3 mm clear of a slanted wall.
- A stack's overlap with a wall, a fence or a building's rectangle is as seen from above, whatever
  their heights. It's the shortest slide that would part them, so it may be past an end. Rectangles
  are moved first. A stack takes the shortest slide that frees it from everything, except that one
  that's thin enough to leave a wall by either face leaves by the front. It may end up to 3 mm clear
  of a slanted line. One that's measured as wider than its passage is refused, even by a centimeter,
  which rule 7 doesn't cover.

### Heat and spread
- Heat that equals a limit passes, for a wall or a stack. But rounding can put a touching fire just
  over a limit that equals its power.
- A point on the edge between two surfaces has to satisfy both. Parts may overlap, and each is judged
  over its whole rectangle.
- A rectangle that's face to face with a wall, within a millimeter, counts as a millimeter off it. A
  point that's within a micron of a rectangle's plane sees it edge on, and gets nothing from it.
- Two stacks touch whatever their heights, once they've been slid out of any walls. A corner is
  enough, but with any gap, even a millimeter, they don't touch. A building lights a stack only by
  its heat.

### Separations
- A separation is as seen from above. What's shifted goes in steps of 0.1 m, and the separation
  that's needed is the first that's wider than every one that fails. It considers that wall alone,
  and ignores whatever is in the way. If what stays overheats the wall by itself, none is enough.
- If one thing is shifted and it's touching the wall, it goes straight out, or backs away from the
  wall's end if it would otherwise slide past it.
- The 0.1 kW/m² that gets a thing shifted is before any rounding. A building's rectangles are added
  up for it, and then each is judged alone for whether it stays put.
- "Nothing would be left to shift" is about the whole fire. A building whose rectangles all stay put
  doesn't count as shifted, so one stack beside it goes directly away.
- For whether a building goes straight out, "another rectangle" is any but the nearest, or the first
  of those that are equally near. "That end" is the one that its way leans toward.

### Moves
- A move is a straight slide without turning, in steps of 0.1 m, rounded to centimeters. It's tried
  straight out from each overheated wall, along each, and toward 16 compass points. The shortest
  wins, with ties in that order.
- For a move, the walls that a stack overheats are those that any fire that it burns in does. Each
  is taken once, in the order of the file's walls.
- If a stack starts with a corner in front of the line of a wall that it overheats, no corner is
  moved behind that line, even past the wall's end, since that may be inside the building. A corner
  that's already behind it goes no farther back. One that's exactly on the line isn't in front.
- Stacks are placed in the file's order. Each keeps an aisle from where the others stand and from
  where earlier ones were sent. Other stacks may be in its path, since it can be carried around
  them.
- With `round_to`, the moves are first found as they would be without it, and a NO POSITION stays.
  Then, in the file's order, each is rounded up and rechecked, with the earlier stacks at their
  rounded positions. If it fails, the search starts again with each step rounded before it's tried.
  The shortest before rounding wins, and only the rounded move has to pass.

### Drawings
- A wall's map shows the worst that any one fire casts on each point, before any move. A pixel shows
  the hottest point in or beside it. The terminal leaves out a wall that receives nothing.
- On the plan, a fire that a red wall would cover gets an orange rim, so it looks larger than it is.
- On a map, a name that would be written over another drops to the first free line, if there is one,
  even below its part. The name of the part that's least tall stays in place.
