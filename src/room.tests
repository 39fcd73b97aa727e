import random
import ./plan { point }
import ./samples { in_round_figures, offset_toward, roundings, segment, stack }
import ./steps { step }

fn any_place(edit rng: random.Rng) -> Int {
  rng.below(13) * 500 - 3000 + rng.below(2) * rng.below(30)
}

fn any_segment(edit rng: random.Rng) -> Segment {
  (x, y) = (any_place(edit rng), any_place(edit rng))
  segment(x, y, x + 1 + rng.below(2) * rng.below(5000), y + any_place(edit rng))
}

// A thin triangle can be far from another stack, and still have no side that it's in front of.
fn any_outline(edit rng: random.Rng) -> Outline {
  (x, y) = (any_place(edit rng), any_place(edit rng))
  if rng.below(2) == 0 { return stack(x, y, 1000, 1).outline }
  Outline.of([point(x, y), point(x + 1000, y), point(x + 2000, y + 100)]) else panic("it's convex")
}

fn any_room(edit rng: random.Rng, others: [Outline]) -> Room {
  Room {
    barriers: List.filled_by(rng.below(3), _ => any_segment(edit rng)),
    keep_in_front_of: List.filled_by(rng.below(2), _ => any_segment(edit rng)),
    keep_away_from: List.filled_by(rng.below(2), _ => any_segment(edit rng)),
    taken: others.map(other => other),
    aisle: rng.below(2) * 300,
    max_move: 4000,
  }
}

test "nothing is allowed beyond a closed step, and a nearer room allows the same" (seed: u64) {
  var rng = random.new(seed)
  others = List.filled_by(rng.below(3), _ => any_outline(edit rng))
  (room, outline) = (any_room(edit rng, others), any_outline(edit rng))
  direction = (room.barriers + [any_segment(edit rng)])[0].direction()
  expect_true_access(room, outline, direction)
  for round_to in roundings {
    expect_true_access(Room { ..room, round_to }, outline, direction)
  }
}

fn expect_true_access(room: Room, outline: Outline, direction: Point) {
  var is_closed = false
  for distance in step..=room.max_move by step {
    offset = in_round_figures(offset_toward(direction, distance), room.round_to)
    is_allowed = room.allows(outline, offset)
    var near = room.near(outline, distance)
    access = near.access(outline, offset)
    expect (access is :allowed) == is_allowed
    is_closed = is_closed or access is :closed
    expect not (is_closed and is_allowed)
  }
}

test "a line is closed once the stack is well into a fence" {
  var room = Room {
    barriers: [segment(1500, -9000, 1500, 9000)],
    keep_in_front_of: [],
    keep_away_from: [],
    taken: [],
    aisle: 0,
    max_move: 4000,
  }

  outline = stack(0, 0, 1000, 1).outline
  expect [500, 510, 600].map(x => room.access(outline, point(x, 0)))
    == [:allowed, :refused, :closed]
}

test "a stack may come 1 cm nearer to a wall that it overheats alone, or go on past its end" {
  var room = Room {
    barriers: [],
    keep_in_front_of: [],
    keep_away_from: [segment(0, 0, 5000, 0)],
    taken: [],
    aisle: 0,
    max_move: 20_000,
  }

  (in_front, beside) = (stack(2000, -3000, 1000, 1).outline, stack(-2000, -3000, 1000, 1).outline)
  expect [10, 11].map(y => room.access(in_front, point(0, y))) == [:allowed, :refused]
  expect [4000, 7900, 8000].map(x => room.access(beside, point(x, 0)))
    == [:refused, :refused, :allowed]
}

test "a stack may go farther behind a wall's line only if no corner starts in front of it" {
  room = Room {
    barriers: [],
    keep_in_front_of: [segment(0, 0, 5000, 0)],
    keep_away_from: [],
    taken: [],
    aisle: 0,
    max_move: 4000,
  }

  expect [-1, 0, 1].map(y => room.allows(stack(6000, y, 1000, 1).outline, point(0, 100)))
    == [false, true, true]
}
