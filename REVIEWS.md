# Reviews

## 2027-01-07, of 985759f

One bug, in the separation of a building. None in `round_to`.

### What I tried
- 3,000 random yards against a separate F64 model that works out every point, with over half of them
  rounded. The spread, named parts, peaks, terminal maps' bands and exit codes all matched. The walls
  passed at all 4,569 separations. All 3,783 moves were in round figures, passed and kept their
  aisles, and passed again when I entered their corners, all together and in random choices.
- 10,000 stacks and buildings against slanted walls and in corners, to the centimeter. None was
  refused or read as behind its wall.
- 10,000 sites from millimeters to kilometers across, with drawings, of which a quarter were refused.
  None panicked or hung.
- The edges of `round_to` and `max_move`, odd names, repeated keys, a file that's cut short or
  doubled, links, pipes, output that can't be written, and the report piped back in.
- 400 timber stacks in a block (9 s), stacks with 128 corners, and a `max_move` of 10 km.

### Bug: a building around the wall's corner is given too little separation, through the wall

    {"materials": {"panel": 15},
     "walls": [{"name": "Front", "left": [0, 0], "right": [30, 0], "facing": "south",
                "height": 8, "material": "panel"}],
     "buildings": [{"name": "Mill", "rectangles": [
       {"left": [28, -6], "right": [20, -6], "facing": "north", "height": 4, "power": 168},
       {"left": [33, 8], "right": [33, 4], "facing": "west", "height": 4, "power": 168}]}]}

The mill is L-shaped. Its first window is 6 m in front of the wall, and casts 35.1 kW/m² on it. The
second is around the corner, and casts nothing on it.

**The right answer** takes the first window away from the wall, to 10.1 m. That's what the program
gives without the second window: "It needs 10.1 m, with the fire 4.1 m south of where it is."

**The program says:**

    The separation is 5 m. It needs 5.6 m, with the fire 11.6 m north and 8.7 m east of where it is.

That's less than the hot window already has, and the wall only passes because the shift takes that
window through it. A surveyor would write down 5.6 m. README.md says that one thing "goes directly
away", and the owner called the same answer wrong for two stacks, in the ticket "A spreading fire
gets the wrong separation". That ticket left fires that don't spread as they were.

The figure can be too low even when the shift is right. Put the second window in the wall itself,
from [2, 0] to [5, 0] and facing south, and it says "The separation is 0 m. It needs 4.1 m".

### For the owner to decide
These follow the rules as they're written, but could hurt a user. The worst is first. Unless it says
otherwise, each has the wall above and a stack from [10, -2] to [15, -6], with 6 m flames at 100.

1. **Should a MOVE ever bring a stack closer to a wall that it overheats?** Give the wall a limit of
   100, and a 3 by 1.5 m window with a limit of 10, at 11 m along with a 4.5 m sill. Give the stack
   4 m flames at 80. The report says "The separation is 2 m. It needs 5.7 m", and then "MOVE it 1.6 m
   north". That leaves the stack 0.4 m from the wall, right under the window. It passes there, but
   fails if the forklift stops 10 cm short.
2. **Should a stack that's against a wall pass, with a window just above its flames?** Only a
   stack's sides glow, and not its top. Against that same wall, with the flames ending 0.5 m under the
   glass, the site passes with exit 0.
3. **Should a `spacing` that's wider than a fire be refused, or get a warning?** A pallet from
   [10.4, 0] to [11.6, -1] casts 100 on the wall that it touches. With a limit of 50 and a `spacing`
   of 2, the wall "passes, with up to 31.2 kW/m²", and the exit code is 0.
4. **Should the report say when a stack can't catch because it has no material?** Three stacks 0.5 m
   apart and 8 m from the wall pass, at 12.9 each. As timber they burn together, and cast 30.2.
5. **Should a building's rectangle that's just too deep in a wall be refused, as a stack is?** One
   from [28, 0.06] to [20, 0], facing north, gives "passes, with no heat at all" and exit 0.
6. **Should NO POSITION say what wasn't tried?** With a fence around the yard, 11.45 m from the wall,
   "MOVE it 5.4 m south" becomes NO POSITION at a `round_to` of 0.5 (NOTES.md's open question). With
   the fence at 8 m and an open gate from 20 to 28 m along, it's NO POSITION with no rounding, since
   only straight slides are tried.
7. **Should a part that fits exactly be allowed for rounding to the millimeter?** With feet converted
   to meters, a `sill` of 2.1336 and a `height` of 0.6096 in a wall of 2.7432 is refused as reaching
   past the edge. Four panels of 1.2192, side by side, leave a millimeter of bare wall, which can be
   named as vulnerable.
8. **Is it right that a long stack holds back a separation, as a long building may?** Timber stacks
   from [24, -3] to [29, -7] and from [31, 25] to [33, -5] are shifted 29.7 m south, and the report
   says "It needs 4.81 m". README.md gives this limit only for buildings.

## 2027-01-07, of b8c998c

A second look, at what the review above left out. Three more bugs: one in the moves, and two in the
drawing.

### What I tried
- Every pixel of 1,000 random walls' SVG maps, against a separate F64 model. The walls were slanted,
  tall or long, with overlapping parts and fires at many levels. All bands and hatching matched.
- 1,000 yards on several levels, entered again thousands of kilometers away and 4 km higher. Only the
  printed corners changed.
- Stacks on several sides of one building, walls above one another, what covers what in the drawing,
  and markup in its names.
- Two towers of 2,000 windows face to face (13 s), a row of 400 timber pallets (14 s), 3,000 plain
  stacks, a fence of 5,000 posts, and a touching fire sampled every millimeter (about 1 s or less).

### Bug 1: stacks on opposite sides of a building get NO POSITION in an empty yard

    {"materials": {"panel": 15, "timber": 12.6},
     "walls": [
       {"name": "Front", "left": [0, 0], "right": [240, 0], "facing": "south",
        "height": 8, "material": "panel"},
       {"name": "Back", "left": [240, 20], "right": [0, 20], "facing": "north",
        "height": 8, "material": "panel"}],
     "stacks": [
       {"name": "Pallets", "corners": [[118, -3], [122, -3], [122, -7], [118, -7]],
        "flame_height": 6, "power": 100, "material": "timber", "height": 3},
       {"name": "Crates", "corners": [[118, 23], [122, 23], [122, 27], [118, 27]],
        "flame_height": 6, "power": 100, "material": "timber", "height": 3}],
     "buildings": [{"name": "Warehouse", "rectangles": [
       {"left": [118, 0], "right": [122, 0], "facing": "south", "height": 4, "power": 168},
       {"left": [122, 20], "right": [118, 20], "facing": "north", "height": 4, "power": 168}]}]}

A warehouse has a stack 3 m outside its front door, and another outside its back door. Its own fire
would light both. There's no fence.

**The right answer** is to move Pallets 5 m south and Crates 5 m north, each straight away from the
building. Entered there, nothing catches, every wall passes and the exit code is 0. Without Crates,
the program does say "MOVE it 5 m south".

**The program says,** for both:

    NO POSITION was found within 100 m that's free and passes.

A surveyor would conclude that the yard can't hold them. With the doors in the middle of a 60 m
warehouse, each is sent 35.2 m east instead. With a door and a stack on each side of one that's 30 by
20 m, all four get NO POSITION, though 5 m is enough for each.

Two rules in NOTES.md allow this when they meet: a stack counts as overheating every wall that a fire
it burns in does, and it goes no farther behind such a wall's line. So Pallets may not go farther
from Back, on which it casts nothing. The first rule is the owner's, but I can't see an owner wanting
this answer. Mending it changes a rule.

### Bug 2: the site plan draws a vulnerable wall in green

    {"materials": {"glass": 10, "brick": 50},
     "walls": [
       {"name": "Shopfront", "left": [0, 0], "right": [30, 0], "facing": "south",
        "height": 3, "material": "glass"},
       {"name": "Upper", "left": [0, 0], "right": [30, 0], "facing": "south",
        "base": 3, "height": 5, "material": "brick"}],
     "stacks": [{"name": "Pallets", "corners": [[10, -4], [15, -4], [15, -8], [10, -8]],
                 "flame_height": 6, "power": 100}]}

The report says that Shopfront is VULNERABLE, at 36.8 kW/m² against 10, and that the storey above it
passes.

**The right answer,** with `--svg`, is a red line, since the plan's key says "Red walls are
vulnerable".

**The program** covers the red line with an identical green one, so the plan shows a safe site. With
the walls in the other order, it's red. A burning building's rectangle that's against the whole
length of a wall hides its red too, at 168 kW/m².

### Bug 3: a window's name hides its heat on the SVG map

    {"materials": {"glass": 10, "brick": 50},
     "walls": [{"name": "Front", "left": [0, 0], "right": [40, 0], "facing": "south",
                "height": 8, "material": "brick", "parts": [
       {"name": "Office window", "along": 11, "sill": 2, "width": 3, "height": 0.65,
        "material": "glass"}]}],
     "stacks": [{"name": "Pallets", "corners": [[10, -6], [15, -6], [15, -10], [10, -10]],
                 "flame_height": 6, "power": 100}]}

The window is the only thing that's over its limit, at 20.7 kW/m² against 10.

**The right answer** is a window that's seen to be hatched, as the legend says.

**The program** covers it with an opaque white label of 62.4 by 12 pixels, where the inside of its
outline is 64 by 12.3. The slivers that are left are too thin to read as hatching, so the map looks
like that of a wall that passes. I read bugs 2 and 3 from the SVG's shapes, and didn't render them.

### For the owner to decide
Both use the wall Front of the first review, from [0, 0] to [30, 0].

1. **Should a stack catch from heat on its top?** Only its sides are sampled. Take a timber stack
   (limit 12.6) from [10, -8] to [15, -12], 2 m high, with 6 m flames at 100. Put a mill's window
   right above its back edge, from [15, -12] to [10, -12], facing north, with a `base` of 2.2, 3 m
   high, at 168. By my sum the top gets 62 kW/m², but the stack doesn't catch, and the exit code is
   0. With the window a meter wider at each end it does catch, and Front fails at 20.2.
2. **Should there be a warning when a fire is far below every wall?** Give the wall a `base` of 52,
   as from a map's levels, and forget the `base` of a stack from [10, -2] to [15, -6]. The wall
   "passes, with under 0.1 kW/m²", and the exit code is 0. On one level it gets 69.5.
