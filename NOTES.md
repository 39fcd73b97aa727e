# Notes

## Open questions
- **Do the fires burn one at a time, or all at once?** SPEC.md calls them "possible fires", so each
  is judged alone, and their heat isn't added up. Stacks that would burn together have to be entered
  as one.
- **Is every fire and wall upright?** They're taken to be. Roofs, skylights and flames that lean in
  the wind can't be entered.

## Rules that must always hold
1. A wall that faces away from a fire receives exactly zero from it.
2. A position that I'm told to move a stack to passes at every sampled point of every wall. If no
   such position is found, none is offered.
3. The SIMD heat values agree with a plain version, to within 0.001% of the fire's emissive power
   for each glowing rectangle.
4. Every window, panel or stretch of wall that gets more heat than its material tolerates is named,
   however small it is, and even if the stack is touching it.
5. I'm never told to move a stack through a wall or a fence, or onto another stack.
6. A mistake in my site file is refused with a reason. It's never reported as a safe site.
