import ./fraction { Fraction }
import ./samples { season_of }

fn priced(amounts: [u64]) -> List<Nat> { amounts.map(amount => Nat.from_u64(amount)) }

test "the best plan is accepted with the right prices" {
  season = season_of([[0, 1], [0, 4]], [1, 1], Fraction(1, 1))
  expect is_shown_best(season, [1, 0], priced([1, 0]))
  expect not is_shown_best(season, [1, 0], priced([0, 0]))
}

test "no prices make a worse plan pass" {
  season = season_of([[0, 1], [0, 4]], [1, 1], Fraction(1, 1))
  prices = priced([u64(each(0..40)), u64(each(0..40))])
  expect not is_shown_best(season, [0, 1], prices)
  expect not is_shown_best(season, [none, 0], prices)
}

test "a choice needn't be the cheapest, but the other cows' bulls do" {
  season = season_of([[0, 4], [0, 1]], [2, 2], Fraction(1, 1), [1])
  expect is_shown_best(season, [1, 0], priced([0, 0]))
  expect not is_shown_best(season, [1, 1], priced([u64(each(0..20)), u64(each(0..20))]))
}
