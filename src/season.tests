import ./samples { season_of }

test "a pairing may be at the limit, but not above it" {
  expect season_of([[1, 2]], [1, 1], Fraction(1, 16)).accepts([0])
  expect not season_of([[1, 2]], [1, 1], Fraction(1, 16)).accepts([1])
  expect not season_of([[1, 2]], [1, 1], Fraction(1, 17)).accepts([0])
}

test "a bull may be full, but not over his capacity" {
  season = season_of([[0], [0], [0]], [2], Fraction(0, 1))
  expect season.accepts([0, none, 0]) and not season.accepts([0, 0, 0])
}

test "a list that skips a cow or names a missing bull is rejected" {
  season = season_of([[0], [0]], [2], Fraction(1, 1))
  expect not season.accepts([0]) and not season.accepts([0, 1])
}

test "a cow whose bull was chosen can't have another, or none" {
  season = season_of([[0, 0]], [1, 1], Fraction(1, 1), [1])
  expect season.accepts([1]) and not season.accepts([0]) and not season.accepts([none])
}

test "a choice may be at the limit, and may fill its bull" {
  expect season_of([[1], [9], [1]], [2], Fraction(1, 16), [0, none, 0]).first_clash() is none
}

test "the first choice that breaks the limit or a capacity is the clash" {
  rows: List<List<Int>> = [[0, 0], [0, 0], [2, 2]]
  limit = Fraction(1, 16)
  expect season_of(rows, [1, 1], limit, [1, none, 0]).first_clash()
    == Clash { cow: 2, bull: 0, reason: :over_limit }
  expect season_of(rows, [1, 1], limit, [1, 1, 0]).first_clash()
    == Clash { cow: 1, bull: 1, reason: :over_capacity }
  expect season_of(rows, [1, 0], limit, [1]).first_clash()
    == Clash { cow: 0, bull: 1, reason: :over_capacity }
}

test "a choice that breaks both is over the limit" {
  expect season_of([[2]], [0], Fraction(1, 16), [0]).first_clash()?.reason == :over_limit
}
