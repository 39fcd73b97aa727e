// Decides where each stack should go, so that any of the moves can be made without the rest.
part advice_rules

import parallel
import ./exposure { passes_all, wall_passes }
import ./grid { Grid }
import ./ignition { Fuel }
import ./move_search { Hint }
import ./plan { Outline, Point, Segment }
import ./room { Room, can_be_entered, comes_no_nearer, goes_no_farther_behind }
import ./site { Rectangle, Site, centimeter }
import ./spread { Yard }

pub type Advice = move(offset: Point, to: Outline) | no_position(within: Int)

// For each stack and building, `overheated` has the indexes of the walls that are overheated by any
// fire that it burns in. Only a stack that has some gets advice.
pub fn advise(site: Site, yard: Yard, grids: [Grid], overheated: [List<Size>]) -> List<Advice?> {
  proved require yard.is_of(site)
  claim result.size == overheated.size
  claim every i, each in result { is_good_advice(site, yard, grids, i, overheated[i], each) }
  claim are_kept_apart(result, yard, site.aisle)
  claim every i, each in result { is_round(site, i, each, site.round_to) }

  planner = Planner { site, yard, grids, barriers: site.barrier_lines(), overheated }

  // The first pass finds the moves that the site would get without `round_to`.
  unrounded = planner.place_all(overheated.map(_ => some(Hint.at_least(0))), centimeter)
  if site.round_to == centimeter { return unrounded }

  // The second rounds them. A search that rounded every step from the start would often end at
  // different ones.
  planner.place_all(unrounded.map(hint_for_rounding), site.round_to)
}

// A stack that had no move before the rounding doesn't get one.
fn hint_for_rounding(unrounded: Advice?) -> Hint? {
  if unrounded is some(:move(offset, _)) { :unrounded(offset) } else { none }
}

// What the moves depend on.
data Planner {
  site: read Site,
  yard: read Yard,
  grids: [Grid],
  barriers: List<Segment>,
  overheated: [List<Size>],
}

// Promising ground to an earlier stack only takes moves away. So a move that was found without
// those promises is still the shortest, unless it breaks one.
fn Planner.place_all(self, hints: [Hint?], round_to: Int) -> List<Advice?> {
  proved require @is_whole()
  claim result.size == @overheated.size and every i, each in result { @is_sound(i, each) }
  claim are_kept_apart(result, @yard, @site.aisle)
  claim every i, each in result { is_round(@site, i, each, round_to) }

  var advice = parallel.filled_by(@overheated.size, i => @place(i, hints[i], round_to, []))
  var promised = List<Fuel>()
  for i in 0..advice.size {
    invariant every j in 0..i {
      if advice[j] is some(:move(offset, to)) {
        any other in promised {
          is_sent(@yard, j, offset, other) and identical(other.stack.outline, to)
        }
      }
    }

    some(:move(offset, _)) = advice[i] else continue
    if not @keeps_away(@yard.fuels[i].moved(offset), promised) {
      advice[i] = @place(i, hints[i].map(hint => hint.after(offset)), round_to, promised)
    }

    if advice[i] is some(:move(final, _)) { promised.push(@yard.fuels[i].moved(final)) }
  }

  advice
}

fn Planner.keeps_away(self, moved: Fuel, promised: [Fuel]) -> Bool {
  claim if result {
    every other in promised { are_apart(moved, other, @site.aisle) }
  }

  promised.all(other => {
    moved.stack.outline.is_clear_of(other.stack.outline, @site.aisle)
      and moved.is_safe_beside(other)
  })
}

// A stack keeps clear of where the others stand, and of where earlier ones were told to go. So the
// owner can follow any of the suggestions, in any order. The stacks come first among the fires.
// With no hint, no move is looked for.
fn Planner.place(self, fire: Size, hint: Hint?, round_to: Int, promised: [Fuel]) -> Advice? {
  proved require @is_whole(), fire < @overheated.size
  claim @is_sound(fire, result) and is_round(@site, fire, result, round_to)
  claim if result is some(:move(offset, _)) {
    every other in promised {
      are_apart(@yard.fuels[fire].moved(offset), other, @site.aisle)
    }
  }

  stack = try @site.stacks.get(fire)
  if @overheated[fire].is_empty() { return none }
  start = hint else return :no_position(@site.max_move)

  var taken = List<read Outline>()
  for i, other in @site.stacks {
    invariant every j in 0..i {
      j == fire or any each in taken { identical(each, @site.stacks[j].outline) }
    }

    if i != fire { taken.push(other.outline) }
  }

  for other in promised { taken.push(other.stack.outline) }
  room = Room {
    barriers: @barriers,
    keep_in_front_of: @overheated[fire].map(wall => @site.walls[wall].line),
    keep_away_from: overheated_by(stack.rectangles(), @grids),
    taken,
    aisle: @site.aisle,
    max_move: @site.max_move,
    round_to,
  }

  offset = move_search.suggest(
    @yard.fuels[fire],
    @grids,
    room,
    @yard.neighbors(fire, promised),
    start,
  ) else return :no_position(@site.max_move)
  :move(offset, stack.outline.moved(offset))
}

fn overheated_by(rectangles: [Rectangle], grids: [Grid]) -> List<Segment> {
  claim every grid in grids { wall_passes(grid, rectangles) or result.has(grid.wall.line) }

  var lines = List<Segment>()
  for grid in grids {
    if not exposure.passes_one(grid, rectangles) { lines.push(grid.wall.line) }
  }

  lines
}
