# Reviews

## 2027-01-07, of 985759f

One bug, in the separation of a building. None in `round_to`.

### What I tried
- 3,000 random yards against a separate F64 model that works out every point, with over half of them
  rounded. The spread, named parts, peaks, terminal maps' bands and exit codes all matched. The walls
  passed at all 4,569 separations. All 3,783 moves were in round figures, passed and kept their
  aisles, and passed again when I entered their corners, all together and in random choices.
- 10,000 stacks and buildings against slanted walls and in corners, to the centimeter. None was
  refused or read as behind its wall.
- 10,000 sites from millimeters to kilometers across, with drawings, of which a quarter were refused.
  None panicked or hung.
- The edges of `round_to` and `max_move`, odd names, repeated keys, a file that's cut short or
  doubled, links, pipes, output that can't be written, and the report piped back in.
- 400 timber stacks in a block (9 s), stacks with 128 corners, and a `max_move` of 10 km.

### Bug: a building around the wall's corner is given too little separation, through the wall

    {"materials": {"panel": 15},
     "walls": [{"name": "Front", "left": [0, 0], "right": [30, 0], "facing": "south",
                "height": 8, "material": "panel"}],
     "buildings": [{"name": "Mill", "rectangles": [
       {"left": [28, -6], "right": [20, -6], "facing": "north", "height": 4, "power": 168},
       {"left": [33, 8], "right": [33, 4], "facing": "west", "height": 4, "power": 168}]}]}

The mill is L-shaped. Its first window is 6 m in front of the wall, and casts 35.1 kW/m² on it. The
second is around the corner, and casts nothing on it.

**The right answer** takes the first window away from the wall, to 10.1 m. That's what the program
gives without the second window: "It needs 10.1 m, with the fire 4.1 m south of where it is."

**The program says:**

    The separation is 5 m. It needs 5.6 m, with the fire 11.6 m north and 8.7 m east of where it is.

That's less than the hot window already has, and the wall only passes because the shift takes that
window through it. A surveyor would write down 5.6 m. README.md says that one thing "goes directly
away", and the owner called the same answer wrong for two stacks, in the ticket "A spreading fire
gets the wrong separation". That ticket left fires that don't spread as they were.

The figure can be too low even when the shift is right. Put the second window in the wall itself,
from [2, 0] to [5, 0] and facing south, and it says "The separation is 0 m. It needs 4.1 m".

### For the owner to decide
These follow the rules as they're written, but could hurt a user. The worst is first. Unless it says
otherwise, each has the wall above and a stack from [10, -2] to [15, -6], with 6 m flames at 100.

1. **Should a MOVE ever bring a stack closer to a wall that it overheats?** Give the wall a limit of
   100, and a 3 by 1.5 m window with a limit of 10, at 11 m along with a 4.5 m sill. Give the stack
   4 m flames at 80. The report says "The separation is 2 m. It needs 5.7 m", and then "MOVE it 1.6 m
   north". That leaves the stack 0.4 m from the wall, right under the window. It passes there, but
   fails if the forklift stops 10 cm short.
2. **Should a stack that's against a wall pass, with a window just above its flames?** Only a
   stack's sides glow, and not its top. Against that same wall, with the flames ending 0.5 m under the
   glass, the site passes with exit 0.
3. **Should a `spacing` that's wider than a fire be refused, or get a warning?** A pallet from
   [10.4, 0] to [11.6, -1] casts 100 on the wall that it touches. With a limit of 50 and a `spacing`
   of 2, the wall "passes, with up to 31.2 kW/m²", and the exit code is 0.
4. **Should the report say when a stack can't catch because it has no material?** Three stacks 0.5 m
   apart and 8 m from the wall pass, at 12.9 each. As timber they burn together, and cast 30.2.
5. **Should a building's rectangle that's just too deep in a wall be refused, as a stack is?** One
   from [28, 0.06] to [20, 0], facing north, gives "passes, with no heat at all" and exit 0.
6. **Should NO POSITION say what wasn't tried?** With a fence around the yard, 11.45 m from the wall,
   "MOVE it 5.4 m south" becomes NO POSITION at a `round_to` of 0.5 (NOTES.md's open question). With
   the fence at 8 m and an open gate from 20 to 28 m along, it's NO POSITION with no rounding, since
   only straight slides are tried.
7. **Should a part that fits exactly be allowed for rounding to the millimeter?** With feet converted
   to meters, a `sill` of 2.1336 and a `height` of 0.6096 in a wall of 2.7432 is refused as reaching
   past the edge. Four panels of 1.2192, side by side, leave a millimeter of bare wall, which can be
   named as vulnerable.
8. **Is it right that a long stack holds back a separation, as a long building may?** Timber stacks
   from [24, -3] to [29, -7] and from [31, 25] to [33, -5] are shifted 29.7 m south, and the report
   says "It needs 4.81 m". README.md gives this limit only for buildings.
