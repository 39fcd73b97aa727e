// What limits where one stack may go.
import ./plan { Outline, Point, Segment }
import ./site { centimeter, max_coordinate }
import ./view { depth, depth_of }

// A move is rounded to centimeters, so it's within 8 mm of its line. This is over twice that.
const wobble = 20

// How much nearer a stack may end to a wall that it overheats alone. The hair is for F64's
// rounding.
const max_approach = 10.000001

pub data Room {
  barriers: List<Segment>,  // what it can't stand across or be moved through

  // It isn't moved behind the line of a wall that's overheated by any fire that it burns in.
  keep_in_front_of: List<Segment>,

  // It doesn't end nearer to a wall that it overheats by itself, where it stands.
  keep_away_from: List<Segment>,

  taken: List<read Outline>,  // where other stacks are, or have been told to go
  aisle: Int,
  max_move: Int,               // before the rounding
  round_to: Int = centimeter,  // each leg of a move is rounded up to a multiple of this
}

// No move of up to this distance is any longer, once it's rounded.
pub fn Room.reach(self, distance: Int) -> Int { distance + wobble + 2 * @round_to }

pub fn Room.allows(self, outline: Outline, offset: Point) -> Bool {
  claim if result {
    every wall in @keep_in_front_of { goes_no_farther_behind(wall, outline, offset) }
  }

  claim if result {
    every wall in @keep_away_from { comes_no_nearer(wall, outline, offset) }
  }

  moved = outline.moved(offset)
  is_on_the_map(moved)
    and @find_crowded(moved) is none
    and not @is_blocked(outline, offset, 0)
    and @keeps_its_distance(outline, moved)
}

fn Room.keeps_its_distance(self, outline: Outline, moved: Outline) -> Bool {
  @keep_away_from.all(wall => outline.distance_to(wall) - moved.distance_to(wall) <= max_approach)
}

// A site file can hold its corners.
pub spec fn can_be_entered(outline: Outline) -> Bool {
  opaque
  every at in outline.corners {
    at.x.abs() <= 10_000_000_000 and at.y.abs() <= 10_000_000_000
  }
}

fn is_on_the_map(outline: Outline) -> Bool {
  claim result == can_be_entered(outline)

  outline.corners.all(at => at.x.abs() <= max_coordinate and at.y.abs() <= max_coordinate)
}

fn Room.find_crowded(self, moved: Outline) -> Size? {
  @taken.find_where(other => not moved.is_clear_of(other, @aisle))
}

// Whether the move goes more than about `slack` into a barrier, or behind an overheated wall.
fn Room.is_blocked(self, outline: Outline, offset: Point, slack: Int) -> Bool {
  @keep_in_front_of.any(wall => slips_behind(wall, outline, offset, slack))
    or @barriers.any(barrier => outline.runs_into(barrier, offset, slack))
}

// If a corner starts in front of the wall's line, none ends up behind that line, unless it started
// at least as far behind.
pub spec fn goes_no_farther_behind(wall: Segment, outline: Outline, offset: Point) -> Bool {
  (every corner in outline.corners { depth(wall, corner) <= 0 })
    or every corner in outline.corners {
      depth_of(wall, corner.x + offset.x, corner.y + offset.y) >= min(depth(wall, corner), 0)
    }
}

// Around the end of a wall the heat on it is zero, but that may be inside the building. A stack
// that's wholly behind the line already may be in the yard on the building's other side.
fn slips_behind(wall: Segment, outline: Outline, offset: Point, slack: Int) -> Bool {
  claim if slack == 0 { result == not goes_no_farther_behind(wall, outline, offset) }

  if outline.corners.all(corner => wall.side(corner) <= 0) { return false }

  allowance = i128(slack) * (wall.direction().x.abs() + wall.direction().y.abs())
  outline.corners.any(
    corner => wall.side(corner.plus(offset)) < min(wall.side(corner), 0) - allowance
  )
}

// It ends at most 1 cm nearer to the wall, with a nanometer for the rounding of the distances.
pub spec fn comes_no_nearer(wall: Segment, outline: Outline, offset: Point) -> Bool {
  opaque
  if outline.distance_to(wall) returns before
      and outline.moved(offset) returns moved
      and moved.distance_to(wall) returns after {
    before - after <= 10.000001
  }
}

pub type Access =
  | allowed
  | refused
  | closed  // it's refused, and so is every longer move along the same line

// The stack that refused one move usually refuses the next, so it's put first.
pub fn Room.access(edit self, outline: Outline, offset: Point) -> Access {
  moved = outline.moved(offset)
  if @find_crowded(moved) is some(i) {
    @taken.swap(0, i)
    return :refused
  }

  if not @is_blocked(outline, offset, 0) {
    // A line that comes nearer to a wall may lead away again, past its end.
    is_allowed = is_on_the_map(moved) and @keeps_its_distance(outline, moved)
    return if is_allowed { :allowed } else { :refused }
  }

  // Rounding up only lengthens a leg, so it parts two moves along a line by less than `round_to`.
  if @is_blocked(outline, offset, wobble + @round_to) { :closed } else { :refused }
}

// Allows the same moves of up to `max_move`, and leaves out what's too far away to affect them.
pub fn Room.near(self, outline: Outline, max_move: Int) -> Room {
  reach = @reach(max_move)
  Room {
    barriers: @barriers.filter(barrier => outline.is_near(barrier, reach)),
    keep_in_front_of: @keep_in_front_of,
    keep_away_from: @keep_away_from,
    taken: @taken.filter(other => not outline.is_clear_of(other, @aisle + reach)),
    aisle: @aisle,
    max_move,
    round_to: @round_to,
  }
}
