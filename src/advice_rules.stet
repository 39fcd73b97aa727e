// What the claims in advice.stet mean.
part of advice

// The move is safe for every wall, and can be made.
spec fn is_good_move(
  site: Site,
  grids: [Grid],
  fire: Size,
  overheated: [Size],
  offset: Point,
  to: Outline,
) -> Bool {
  opaque
  stack = site.stacks.get(fire) else return false
  (if stack.moved(offset) returns moved and moved.rectangles() returns rectangles {
    identical(to, moved.outline) and passes_all(grids, rectangles)
  })
    and can_be_entered(to)
    and (every wall in site.walls { stack.outline.misses(wall.line, offset) })
    and (every fence in site.fences { stack.outline.misses(fence.line, offset) })
    and (every building in site.buildings {
      every glow in building.rectangles { stack.outline.misses(glow.line, offset) }
    })
    and (every i, other in site.stacks { i == fire or is_apart(to, other.outline, site.aisle) })
    and (if stack.rectangles() returns alone {
      every grid in grids {
        wall_passes(grid, alone) or comes_no_nearer(grid.wall.line, stack.outline, offset)
      }
    })
    and every index in overheated {
      site.walls.get(index) is some(wall)
        and goes_no_farther_behind(wall.line, stack.outline, offset)
    }
}

spec fn is_apart(one: Outline, other: Outline, aisle: Int) -> Bool {
  opaque
  if one.is_clear_of(other, aisle) returns is_clear { is_clear }
}

// Just the stacks that overheat a wall get advice. A move leaves the stack to burn alone.
pub spec fn is_good_advice(
  site: Site,
  yard: Yard,
  grids: [Grid],
  fire: Size,
  overheated: [Size],
  advice: Advice?,
) -> Bool {
  (advice is not none) == (fire < site.stacks.size and not overheated.is_empty())
    and if advice is some(:move(offset, to)) {
      is_good_move(site, grids, fire, overheated, offset, to) and any moved: Fuel {
        is_sent(yard, fire, offset, moved)
          and identical(moved.stack.outline, to)
          and yard.is_isolated(fire, moved)
      }
    }
}

// Each leg of a move is a whole multiple of the unit, and the corners are just where it puts them.
pub spec fn is_round(site: Site, fire: Int, advice: Advice?, unit: Int) -> Bool {
  opaque
  some(:move(offset, to)) = advice else return true
  stack = site.stacks.get(fire) else return false
  offset.is_multiple_of(unit)
    and to.corners.size == stack.outline.corners.size
    and every i, corner in stack.outline.corners { to.corners[i].is_at(corner, offset) }
}

spec fn is_sent(yard: Yard, stack: Int, offset: Point, moved: Fuel) -> Bool {
  yard.fuels.get(stack) is some(fuel)
    and fuel.moved(offset) returns _
    and identical(moved, fuel.moved(offset))
}

spec fn Planner.is_whole(self) -> Bool { @site.is_fenced_by(@barriers) and @yard.is_of(@site) }

spec fn Planner.is_sound(self, fire: Size, advice: Advice?) -> Bool {
  @overheated.get(fire) is some(walls) and is_good_advice(@site, @yard, @grids, fire, walls, advice)
}

spec fn are_apart(one: Fuel, other: Fuel, aisle: Int) -> Bool {
  opaque
  is_apart(one.stack.outline, other.stack.outline, aisle) and one.is_unlit_with(other)
}

// No two stacks are sent to the same ground, within an aisle of each other, or to where either
// would light the other.
pub spec fn are_kept_apart(advice: [Advice?], yard: Yard, aisle: Int) -> Bool {
  every j in 0..advice.size {
    every i in 0..j {
      if advice[j] is some(:move(offset, _))
          and advice[i] is some(:move(earlier, _))
          and yard.fuels.get(j) is some(one)
          and yard.fuels.get(i) is some(other)
          and one.moved(offset) returns moved
          and other.moved(earlier) returns sent {
        are_apart(moved, sent, aisle)
      }
    }
  }
}
