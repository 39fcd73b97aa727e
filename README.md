# firespread

firespread is a command for insurance surveyors. It works out how much radiant heat a burning yard
stack or building would cast on the walls near it. It follows each fire from stack to stack, names
the windows and panels that would get too hot, works out the separation that's needed, and suggests
where to move each stack.

## A first survey

You describe the walls and the possible fires in a site file. This one, examples/yard.json, has a
brick wall with one window, and a stack of pallets 3 m in front of it.

    {
      "materials": {"brick": 50, "glass": 10},
      "walls": [
        {"name": "Front", "left": [0, 0], "right": [20, 0], "facing": "south", "height": 4,
         "material": "brick", "parts": [
          {"name": "Window", "along": 4, "sill": 1, "width": 2, "height": 1.5, "material": "glass"}
        ]}
      ],
      "stacks": [
        {"name": "Pallets", "corners": [[3, -7], [7, -7], [7, -3], [3, -3]],
         "flame_height": 5, "power": 100}
      ]
    }

Build the command, and run it on that file:

    stet build -o tmp/firespread
    tmp/firespread examples/yard.json --no-maps

It prints these findings:

    If Pallets burns:
      Front is VULNERABLE:
        Window  glass  40.7 kW/m²  limit 10  at 5 m along, 2.5 m up
        The separation is 3 m. It needs 7.6 m, with the fire 4.6 m south of where it is.
      MOVE it 4.6 m south. Rechecked there, every sampled point passes.
        Its corners would be [[3, -11.6], [7, -11.6], [7, -7.6], [3, -7.6]]

    Fires that would overheat a wall: 1 of 1

The window would get 40.7 kW/m² at its hottest point, and glass was said to tolerate 10. That point
is 5 m from the wall's left end. With the pallets 4.6 m farther south, the whole wall passes.

Without `--no-maps`, a heat map of each wall is printed above the findings. With `--svg FILE`, the
command also draws a site plan and the maps in color. Give `-` as the site to read it from standard
input. [examples/depot.json](examples/depot.json) is a larger site, with a building and a fence.

The command exits with 0 if everything passes, 1 if anything is vulnerable, 2 for bad input and 3 if
its output couldn't be written. Read the [limits](#limits) before you rely on a site that passes.

## The site file

A site file is JSON. Lengths are in meters, heat is in kW/m², and a position is `[east, north]`. An
unknown field is refused, with its name and its line. The limits and powers in the examples are only
examples, so look up your own.

| Field | What it holds |
|-|-|
| `materials` | Each material's name, and the most heat that it tolerates. |
| `walls` | Each has a `name`, `left`, `right`, `facing`, `height` and `material`, and may have `parts`. |
| a wall's `parts` | Windows, doors and panels. Each has a `name`, `along` (from the wall's left end), `sill` (above its base), `width`, `height` and `material`. |
| `stacks` | Fires that can be moved. Each has a `name`, the `corners` of a convex footprint, a `flame_height` (from its base to the top of the flames) and a `power`. Each side is a glowing rectangle. One that can catch also has a `material`, and the `height` of its goods above its base, which is at most its `flame_height`. |
| `buildings` | Fires that can't. Each has a `name` and glowing `rectangles`, such as its windows, which have a `left`, `right`, `facing`, `height` and `power`. |
| `fences` | Lines that a stack can't be moved across. Each has a `name` and `posts`. Enter one around anything else that a stack should stay out of. |
| `spacing` | The most that a wall's sample points may be apart. The default is 0.1. |
| `aisle` | The gap that a moved stack leaves beside any other. The default is 2. |
| `max_move` | How far to look for a position that passes, and for a separation. The default is 100. |
| `round_to` | Each leg of a MOVE is rounded up to a whole multiple of this. Once it's read to the millimeter, it has to be a whole number of centimeters, from 0.01 to 10. Without it, moves are to the centimeter. |

`left` and `right` are the two ends, as they're seen by someone who stands in front. `facing` is one
of the eight compass directions, such as `south` or `northwest`, and has to agree with them. `power`
is the emissive power, which is the heat that the flames give off. A wall, a stack or a rectangle
may have a `base`, if it isn't at level 0.

Where things touch, give their positions to the centimeter. Up to 5 cm of overlap, including exactly
5 cm, counts as touching. It's put right as the site is read, and the heat, separations, moves,
corners and drawings all start from there.

- A building's rectangle that runs along a wall, facing it, is moved straight out until it touches.
  One that's deeper is behind the wall, and casts nothing on it. One that only meets the wall at an
  angle, or at its end, stays put.
- A stack is slid straight back out of a wall, a fence or a building's rectangle, and in a corner
  out of both. One that's deeper is refused, and so is one that's wedged, so that no slide of up to
  0.5 m frees it.
- A part that reaches past its wall's right end is cut off there. One that reaches farther, would
  have nothing left, or reaches past the top is refused.

## What the findings mean

### How a fire spreads

Each stack and building starts a fire of its own, which spreads in rounds until nothing more
catches.

    If Skip burns:
      It spreads to Left, Behind.
      Then it spreads to Far.

The sides of a stack with a material are sampled like walls, from its base to its `height`. It
catches if all that's burning, added up, casts more than its material tolerates on any of those
points. It also catches if it touches or overlaps a burning stack, as seen from above. It burns from
the next round. Nothing burns out, and buildings never catch.

Walls are judged against all that ends up burning, as one fire. Spreading alone isn't a failure.

### Separations

Each wall that a fire overheats gets its own separation. The report gives the distance that there is
now, the distance that's needed, and the shift of the fire that would give it. What's needed is a
minimum in that direction: the wall also passes at every step that way that leaves at least as wide
a gap, as far as `max_move`.

- Only the burning stacks and buildings that each cast at least 0.1 kW/m² on some sampled point of
  that wall, from where they stand, are shifted. If none does, all are.
- A building's rectangle stays put if the wall can't see it: neither end is over 5 cm in front of
  the wall's line, and it casts under 0.1 kW/m² on every sampled point. If nothing would be left to
  shift, none stays.
- Both distances are to the nearest point of what's shifted.
- The rest keep burning where they stand, and their heat counts at every step.
- If one stack or building is shifted, its nearest point goes directly away from the wall. Two or
  more go together, straight out from the wall's face.
- A building goes straight out too, if directly away is over 45 degrees from that, and another of
  its shifted rectangles isn't wholly at or past that end of the wall.

### Moves

Every stack that burns in a fire that overheats a wall gets one MOVE or NO POSITION, under its own
heading. If its own fire passes, it's told which one doesn't:

      It would catch if Joinery burns, and that fire overheats a wall.

A stack is moved alone, to where it passes every wall, lights no other stack and is lit by no fire.
That holds whichever of the other moves you make. If you make them all, and no stack got NO
POSITION, only a building that burns alone can still overheat a wall.

A move may stop short of the separation. But it never ends over 1 cm nearer to a wall that the stack
overheats, burning alone where it stands. That's measured between their nearest points, as seen from
above.

### Moves in round figures

Give the site a `round_to` for moves that are easy to set out. With 0.5, "6.1 m south" becomes "6.5 m
south". With 0.25, "2.72 m north and 2.04 m east" becomes "2.75 m north and 2.25 m east".

- Each leg is rounded up in length, unless it's a multiple already.
- The corners aren't rounded. They and the drawing show where the rounded move puts the stack.
- `max_move` applies before the rounding, which may take a move past it.
- The heat, the separations and the exit code stay as they are.

## Limits

### A site may pass when it shouldn't
- Only radiation and touching stacks are counted. Leaning flames, wind and flying embers aren't.
- A stack never catches unless you give it a `material` and a `height`.
- A stack's top neither glows nor catches, and only its sides do. So a window just above its flames
  may pass, and a stack that's right under a burning window may not catch.
- A forgotten `base` gets no warning. The thing is then at level 0, and a fire that's far below a
  wall casts almost nothing on it.
- Nothing is checked between the sample points, so keep `spacing` well under the size of the fires.

### Some answers err on the safe side
- Nothing casts a shadow, so a deep block's heat is overstated. The stacks at the back count as if
  those in front weren't there, and heat passes through a wall.
- A long building beside a wall's end may hold back a separation. If it's shifted with a stack, it
  slides past the end at the same gap, and a separation has to be wider than every gap that fails.
  So the shift may be longer than the wall needs. If the building reaches farther back than
  `max_move`, the report can say "Even 100 m more wouldn't be enough", though the wall passes after
  a few meters. A long stack can hold back a separation in the same way.
- NO POSITION isn't proof that there's none, since only some straight slides are tried.
- A rounded move is rechecked like any other, and going farther can take a stack through a fence,
  into an aisle, or too near another wall or fire. Then it gets another move in round figures, which
  may go another way, or else NO POSITION. A finer `round_to` may still find it a place.

### Moves and separations hold only as they're given
- A move is only checked for the very position that it gives.
- Only what's entered is in a stack's way, so enter every wall of a building, or a fence around it.
  A stack could otherwise be sent indoors, or between two of a burning building's windows.
- Around a corner, a building's distance holds only with the whole shift. It may be measured to a
  wing beside the wall, while a window in front needs much more.
- When several things are shifted, the distance holds only with the whole shift, and isn't a safe
  gap for each of them. The nearest may be past the wall's end, while one in front needs much more.

### The drawing doesn't show everything
- A vulnerable part that's only a few pixels across shows no hatching, since its own outline covers
  it. The report names it as usual.
- Names on the plan may be printed over each other.

### Sizes and times
- Positions have to be within 10,000 km of 0, and no stack is sent farther. A wall's length, and any
  length that you enter, is at most 10 km. A fence or a fire's side is limited only by its positions.
- A power or a material's limit has to be from 0.01 to 1,000 kW/m².
- A site may have at most 200 million sample points, counting those on the sides of stacks that have
  a material.
- Many large fires that differ are slow, mostly for their separations. On four cores, 50 of them
  take 7 s, and 100 take 14 s, with 2,600 vulnerable walls in the report.
- Windows that stay put in a slanted wall count at every step of its separation. That takes about
  0.2 s with 400 of them, and 7 s with 4,000.

## What's proved, and what's tested

The proofs are about the heat as the program works it out, at the sampled points. That this is the
real heat is only tested. The proofs start from the site as it has been read, and stop before the
findings and maps are written out as text or SVG. They say nothing of a run that panics.

They say that a move or a separation is safe if one is given. They don't say that one will be found.

### Proved
- A wall that faces away from a fire has a peak of exactly zero from it, and that fire changes no
  pixel of its map. If it faces away from every fire, its map is blank. Facing away means that each
  of the fire's rectangles is behind the wall's line, or lies in it and faces as the wall does.
- The sample points reach every edge of a wall and of each part, and are never more than `spacing`
  apart. Each part is judged at all of its points, and what no part covers is judged as the wall.
  The same goes for each side of a stack's goods.
- A suggested move takes the stack through no wall, fence or building's rectangle. If the stack
  starts with a corner in front of the line of a wall that it overheats, no corner ends up behind
  that line, unless it started at least as far behind. Every corner is within the 10,000 km that a
  site file allows.
- Each leg of a suggested move is a whole multiple of `round_to`, and the corners are just where
  that move puts the stack. All that's said here of a move goes for the rounded one.
- A site that's accepted has a wall and a fire, no wall over 10 km long, and no wall inside a stack.
  Its `round_to` is a whole number of centimeters, from 0.01 to 10 m.

### Proved, if four bounds hold
The program skips most points by working out the most heat that they could get. The proofs assume
that those bounds are right (src/assumptions.stet):

1. A wall that's at least 2 mm behind a rectangle gets nothing from it.
2. A fire that's passed over as too far from a wall doesn't overheat it.
3. No point is hotter than the bound for its whole wall.
4. No point is hotter than the bound for the patch of wall that it's in.

Given those, these are proved for every fire and every wall:
- Each stack that a fire is said to spread to would catch from what was burning before its round,
  and no other stack would catch from all that ends up burning. The walls are judged against the
  rectangles of just those stacks and the fire's start.
- Each stack that burns in a fire that overheats a wall gets a MOVE or NO POSITION, and no other
  does.
- A suggested position passes at every sampled point of every wall.
- No move, rounded or not, leaves a stack over 1 cm nearer to a wall that it overheats by itself.
  Measuring the two distances is only tested.
- A moved stack lights no other, where that stands or where it was sent. It isn't lit by another
  moved stack, or by a fire that has spread as far as it can with the others where they stand. That
  this holds for any choice of the moves is only tested.
- Each window, panel or bare wall with a point that's too hot is named, and no other surface is. The
  point that's given for it is its hottest.
- A separation shifts just the burning stacks and buildings that each cast at least 0.1 kW/m² on the
  wall, or all if none does. It leaves out just those of a building's rectangles that the wall can't
  see, unless nothing else is left. Two or more things are never shifted toward the back of the
  wall. The way that one alone goes is only tested.
- With all of the fire still burning, a wall passes at every sampled point after the shift that it's
  said to need. It also passes at every step in that direction, up to `max_move`, that leaves at
  least as wide a gap. The same gap in another direction may not be safe, and measuring the gap is
  only tested.
- The peak heat that's found for a wall, if it's up to 1,000 kW/m², is at most 0.1001 under that of
  its hottest point. It's zero only if no point gets any heat. That it's never too high is only
  tested.

### Checked on every run
The search for a move isn't itself proved. The claims about a move hold because its answer is
rounded and then checked afresh, and isn't offered if that fails. It's proved that this check is
given every wall, fence, building and stack, and that what it passes is safe as above. It's also
proved that every move passes the test for an aisle from each other stack, and from where any other
was sent.

### Only tested
- The four bounds hold (src/assumptions.tests). They're tried on generated sites from millimeters to
  thousands of kilometers across, and in the cases where each has least to spare.
- The SIMD heat agrees with a plain F64 version (src/plain.tests), to within 0.001% of the power of
  each rectangle, on any site that's accepted. For a fire of over 400 rectangles that grows in
  proportion, to 0.01% for 4,000. It's tried with that many, along 10 km walls, and from one corner
  of the map to the other (src/agreement.tests). The heat steps to zero a micron from a rectangle's
  plane, and a point that's right on that step may fall on either side. SIMD also matches published
  view factors, and the plain version matches a sum over small pieces.
- The pixels of a wall that does get heat are those that full maps give (src/full_maps.tests). So
  are the last digit of a peak, and the choice among points that are equally hot.
- Two outlines that pass the test for an aisle really have one between them. A stack's outline is
  convex with its sides facing outward, and a move that's refused does run into something.
- Two stacks are said to touch just if they do. A stack is named in the first round in which it
  would catch, and the file's order changes neither what catches nor any bit of its heat
  (src/spread.tests).
- A part of a fire never casts more than the whole. So any choice of the moves leaves each moved
  stack to burn alone, and all of them leave no wall overheated but by a building alone. Both are
  tried against a slow model, which also has to give the same moves (src/advice.tests).
- The bare wall has no points inside a part.
- The search finds a move if it tries one that passes, and finds the shortest of those.
- A separation is the least that's enough, its distances are measured correctly, and it matches the
  textbook formula. Windows behind a wall's line don't change it, and a building's window that's
  right in front of the wall is taken farther out. The separations of buildings and of spread fires
  are tried against a slow model (src/separation.tests).
- With `round_to`, a stack gets the move that it would get without it, rounded up, whenever that's
  safe. No heat, separation or exit code changes (src/advice.tests and test/large.py).
- A fire that's against a wall to the centimeter is accepted, isn't read as behind it, and is moved
  no farther than it has to be (src/contact.tests).
- A position's printed corners are read back unchanged, and pass.
- The plan shows a vulnerable wall in red from end to end, and the fires against it. Only outlines
  and letters are painted over a map (src/site_drawing.tests and src/drawing.tests).
- The rest of the site file is read as this page says, and the report, the drawings and the exit
  codes are right (src/site_file.tests, src/main.tests and src/command/).

## How it works, and how fast

src/site_file.stet reads a site, spread.stet follows each fire, survey.stet judges the walls,
separation.stet works out the separations, and advice.stet plans the moves. Tests of a module are
beside it, those of the whole command are in src/main.tests and src/command/, and the scripts in
test/ run the built program on large sites. `stet prove --thorough` checks the proofs, and
`stet test --thorough --scripts` runs all of the tests.

A point receives each rectangle's power times its view factor, which Lambert's formula gives from
the rectangle's four edges. src/heat.stet works that out for 16 points at a time. With AVX-512, a
point takes about 3 ns for each rectangle, and the plain version takes about 250.

Every answer is the one that a full map would give, with the heat worked out at every sampled point.
But most points can't affect any answer, so the command only bounds their heat, with room for
rounding, and works out the rest.

| To find | It | In src/ |
|-|-|-|
| how hot a point can be | limits how sharply the heat can bend between two that it has worked out | bounds, glare |
| the hottest point of a surface | tries 16 columns, and looks between two only if a hotter point could be there | search, exposure |
| which stacks catch | adds up the most that each burning thing can cast, and tries those that could be over their limit | spread, ignition |
| a move | rules out 16 steps at a time by one likely hot point | probe, move_search |
| a separation | comes in from `max_move`, and passes the far steps by a bound on the whole fire | separation |
| a map's bands | finds the row where the heat drops past each level, in 16 columns at a time | contours |
| which pixels get any heat | tries one point in each, unless a bound settles it | faint |

Fires and walls are shared among the cores. On four of them:

| Site | Time | Memory |
|-|-|-|
| examples/depot.json | 3 ms | 4 MB |
| test/estate.py's 48 walls and 108 fires at 5 cm, with the maps and a 4 MB drawing | 35 ms | 7.5 MB |
| A wall with the most points allowed, 200 million, with its drawing | 30 ms | 4 MB |
| 100 timber stacks that all burn together, in a row or a block, along 50 walls at 5 cm | 1.5 to 2.5 s | 14 MB |

About 6 ms of the estate's time is the wait for its drawing to reach the disk. Fires that end up
burning the same stacks are judged once.
