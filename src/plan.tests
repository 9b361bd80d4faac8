import big { Nat }
import random
import ./fraction { Fraction }
import ./kinship { Table }
import ./models { best_score }
import ./samples { season_of }

const no_limit = Fraction(1, 1)

test "a cow gives up her best bull to one that needs him more" {
  expect Plan.best(season_of([[0, 1], [0, 4]], [1, 1], no_limit)).mates == [1, 0]
}

test "serving another cow comes before less inbreeding" {
  season = season_of([[0, 4, 9], [9, 0, 4], [4, 9, 9]], [1, 1, 1], Fraction(4, 16))
  expect Plan.best(season).mates == [1, 2, 0]
}

test "a cow goes without a bull sooner than break the limit" {
  expect Plan.best(season_of([[2], [1]], [5], Fraction(1, 16))).mates == [none, 0]
}

test "when places are short, the most related cow is left out, and then the later one" {
  expect Plan.best(season_of([[3], [1], [2]], [2], no_limit)).mates == [none, 0, 0]
  expect Plan.best(season_of([[1], [1], [1]], [2], no_limit)).mates == [0, 0, none]
}

test "equally good bulls share the cows" {
  expect Plan.best(season_of([[0, 0], [0, 0], [0, 0]], [9, 9], no_limit)).mates == [0, 1, 0]
}

test "a choice is kept, even if it makes the calves more inbred or leaves another cow out" {
  expect Plan.best(season_of([[0, 1], [0, 4]], [1, 1], no_limit, [none, 1])).mates == [0, 1]
  expect Plan.best(season_of([[0, 9], [4, 0]], [1, 1], Fraction(4, 16), [none, 0])).mates
    == [none, 0]
}

test "choices take their places before the other cows are shared out" {
  season = season_of([[0, 0], [0, 0], [0, 0]], [9, 9], no_limit, [none, none, 0])
  expect Plan.best(season).mates == [1, 0, 0]
}

test "there may be no cows, no bulls or no places" {
  expect Plan.best(season_of([], [3], no_limit)).mates.is_empty()
  expect Plan.best(season_of([[]], [], no_limit)).mates == [none]
  expect Plan.best(season_of([[0]], [0], no_limit)).mates == [none]
}

test "a difference in the 200th bit decides" {
  less = Nat.from_u64(1).shl(196)
  more = less.add(Nat.from_u64(1))
  kinships = Table { numerators: [[less, less], [less, more]], denominator: less.shl(4) }
  expect Plan.best(Season(kinships, [1, 1], [none, none], no_limit)).mates == [1, 0]
  expect Plan.best(Season(kinships, [0, 2], [none, none], Fraction(1, 16))).mates == [1, none]
}

test "no plan that's found by trying them all is better" (seed: u32) {
  var rng = random.new(seed)
  limit = rng.below(10)
  capacities = List.filled_by(1 + rng.below(4), _ => Size(rng.below(4)))
  rows = List.filled_by(rng.below(8), _ => capacities.map(_ => rng.below(9)))
  plan = Plan.best(season_of(rows, capacities, Fraction(u64(limit), 16)))

  var room = capacities.map(capacity => Int(capacity)), left_out = 0, total = 0
  expected = best_score(rows, edit room, limit)
  for cow, mate in plan.mates {
    if mate is some(bull) {
      room[bull] -= 1
      total += rows[cow][bull]
      expect rows[cow][bull] <= limit and room[bull] >= 0
    } else {
      left_out += 1
    }
  }

  expect (left_out, total) == expected
}

// There are too many plans to try, but Plan.best panics unless the prices show that it's the best.
test "a crowded season, with long chains of moves, gets its best plan" (seed: u32) {
  var rng = random.new(seed)
  capacities = List.filled_by(12, _ => Size(rng.below(8)))
  rows = List.filled_by(45, _ => List.filled_by(12, bull => bull / 2 + rng.below(9)))
  expect Plan.best(season_of(rows, capacities, Fraction(u64(rng.below(17)), 16))).mates.size == 45
}

// This is what the breeder used to do by hand.
test "choosing is like taking those cows off the list, and their places off the bulls" (seed: u32) {
  var rng = random.new(seed)
  sixteenths = rng.below(10)
  limit = Fraction(u64(sixteenths), 16)
  capacities = List.filled_by(1 + rng.below(6), _ => Size(rng.below(6)))
  rows = List.filled_by(rng.below(20), _ => capacities.map(_ => rng.below(9)))

  var room = copy capacities, choices = List<Size?>(), others = List<List<Int>>()
  for row in rows {
    bull = rng.below(room.size)
    if rng.chance(0.5) and room[bull] > 0 and row[bull] <= sixteenths {
      room[bull] -= 1
      choices.push(bull)
    } else {
      choices.push(none)
      others.push(row)
    }
  }

  var by_hand = copy Plan.best(season_of(others, room, limit)).mates
  for cow, choice in choices {
    if choice is not none { by_hand.insert(cow, choice) }
  }

  expect Plan.best(season_of(rows, capacities, limit, choices)).mates == by_hand
}
