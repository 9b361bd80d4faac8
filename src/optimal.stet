// How to be sure that a plan is the best, without trying the others.
//
// Put a price on each bull, and on none that has room left. If every cow has whatever is cheapest
// for her at those prices, a bull or none, no plan can do better: another plan's cows pay at least
// as much in all, and no more of it in prices, so the rest is kinship and penalties. A cow whose
// bull the breeder chose pays the same in every plan.
import big { Nat }
import ./season { Season, count_cows, load }

spec fn left_out(mates: [Size?]) -> Int { mates.count(mate => mate is none) }

// The sum of the calves' inbreeding.
spec fn total_kinship(season: Season, mates: [Size?]) -> Int {
  claim result >= 0

  last = mates.last() else return 0
  own = if last is some(bull) { season.kinship(mates.size - 1, bull) } else { 0 }
  total_kinship(season, mates[..mates.size - 1]) + own
}

// Whether `other` serves more cows, or as many with less inbred calves.
spec fn is_better(season: Season, other: [Size?], mates: [Size?]) -> Bool {
  left_out(other) < left_out(mates)
    or (left_out(other) == left_out(mates)
      and total_kinship(season, other) < total_kinship(season, mates))
}

pub spec fn is_best(season: Season, mates: [Size?]) -> Bool {
  every other: List<Size?> {
    if season.is_respected_by(other) { not is_better(season, other, mates) }
  }
}

// Whether these prices show that `mates` is the best plan.
pub fn is_shown_best(season: Season, mates: [Size?], prices: [Nat]) -> Bool {
  proved require season.is_respected_by(mates)
  claim if result { is_best(season, mates) }

  if prices.size != season.bull_count() { return false }
  if not prices_only_full_bulls(season, mates, prices) { return false }
  for cow, mate in mates {
    if not has_cheapest(season, prices, cow, mate) { return false }
  }

  prove every other: List<Size?> {
    if season.is_respected_by(other) { not is_better(season, other, mates) }
  } by {
    if season.is_respected_by(other) { none_is_better(season, prices, mates, other) }
  }

  true
}

fn prices_only_full_bulls(season: Season, mates: [Size?], prices: [Nat]) -> Bool {
  require prices.size == season.bull_count()
  claim if result { only_full_are_priced(season, prices, mates) }

  for bull, price in prices {
    if not price.is_zero() and count_cows(mates, bull) != season.capacities[bull] { return false }
  }

  true
}

fn has_cheapest(season: Season, prices: [Nat], cow: Size, mate: Size?) -> Bool {
  require cow < season.cow_count(), prices.size == season.bull_count()
  require if mate is some(bull) { bull < prices.size }
  claim if result { is_cheapest(season, prices, cow, mate) }

  if season.choices[cow] is some(chosen) { return mate == chosen }

  row = season.kinships.numerators[cow]
  penalty = season.penalty()
  paid = if mate is some(bull) { row[bull].add(prices[bull]) } else { copy penalty }
  for bull, price in prices {
    if season.allows(cow, bull) and row[bull].add(price).compare(paid) < 0 { return false }
  }

  paid.compare(penalty) <= 0
}

spec fn price_of(prices: [Nat], bull: Int) -> Int {
  claim result >= 0

  if 0 <= bull < prices.size { prices[bull].value() } else { 0 }
}

spec fn outlay(season: Season, prices: [Nat], cow: Int, mate: Size?) -> Int {
  if mate is some(bull) {
    season.kinship(cow, bull) + price_of(prices, bull)
  } else {
    season.exact_penalty()
  }
}

spec fn is_cheapest(season: Season, prices: [Nat], cow: Int, mate: Size?) -> Bool {
  if season.choices.get(cow) is some(some(chosen)) { return mate == chosen }

  outlay(season, prices, cow, mate) <= season.exact_penalty() and every bull in 0..prices.size {
    if season.is_within_limit(cow, bull) {
      outlay(season, prices, cow, mate) <= season.kinship(cow, bull) + price_of(prices, bull)
    }
  }
}

spec fn only_full_are_priced(season: Season, prices: [Nat], mates: [Size?]) -> Bool {
  every bull in 0..season.capacities.size {
    price_of(prices, bull) == 0 or load(mates, bull) == season.capacities[bull]
  }
}

// What the cows pay in prices to the first `bulls` bulls.
spec fn takings(prices: [Nat], mates: [Size?], bulls: Int) -> Int {
  mates.sum(mate => if mate is some(bull) and bull < bulls { price_of(prices, bull) } else { 0 })
}

spec fn total_outlay(season: Season, prices: [Nat], mates: [Size?]) -> Int {
  total_kinship(season, mates)
    + season.exact_penalty() * left_out(mates)
    + takings(prices, mates, prices.size)
}

proof fn none_is_better(season: Season, prices: [Nat], mates: [Size?], other: [Size?]) {
  require season.is_respected_by(mates), season.is_respected_by(other)
  require prices.size == season.capacities.size, only_full_are_priced(season, prices, mates)
  require every cow in 0..mates.size { is_cheapest(season, prices, cow, mates[cow]) }
  claim not is_better(season, other, mates)

  others_pay_as_much(season, prices, mates, other, mates.size)
  others_pay_no_more_in_prices(season, prices, mates, other, prices.size)
  kinship_is_bounded(season, other, other.size)

  // No saving in kinship can make up for one more cow left out.
  prove total_kinship(season, other) < season.exact_penalty()
  prove total_kinship(season, mates) + season.exact_penalty() * left_out(mates)
    <= total_kinship(season, other) + season.exact_penalty() * left_out(other)
}

proof fn others_pay_as_much(
  season: Season,
  prices: [Nat],
  mates: [Size?],
  other: [Size?],
  cows: Int,
) {
  require season.is_respected_by(other), prices.size == season.capacities.size
  require 0 <= cows <= mates.size, mates.size == other.size
  require every cow in 0..mates.size { is_cheapest(season, prices, cow, mates[cow]) }
  claim total_outlay(season, prices, mates[..cows]) <= total_outlay(season, prices, other[..cows])

  if cows > 0 {
    others_pay_as_much(season, prices, mates, other, cows - 1)

    // Both totals grow by the last cow's outlay, and hers is least in `mates`.
    outlay_of_next_cow(season, prices, mates, cows - 1)
    outlay_of_next_cow(season, prices, other, cows - 1)
  }
}

proof fn outlay_of_next_cow(season: Season, prices: [Nat], mates: [Size?], cow: Int) {
  require 0 <= cow < mates.size
  claim total_outlay(season, prices, mates[..cow + 1])
    == total_outlay(season, prices, mates[..cow]) + outlay(season, prices, cow, mates[cow])
}

proof fn others_pay_no_more_in_prices(
  season: Season,
  prices: [Nat],
  mates: [Size?],
  other: [Size?],
  bulls: Int,
) {
  require season.is_respected_by(other), only_full_are_priced(season, prices, mates)
  require 0 <= bulls <= season.capacities.size
  claim takings(prices, other, bulls) <= takings(prices, mates, bulls)

  if bulls > 0 {
    others_pay_no_more_in_prices(season, prices, mates, other, bulls - 1)
    takings_of_next_bull(prices, mates, bulls - 1)
    takings_of_next_bull(prices, other, bulls - 1)
  }
}

proof fn takings_of_next_bull(prices: [Nat], mates: [Size?], bull: Int) {
  claim takings(prices, mates, bull + 1)
    == takings(prices, mates, bull) + price_of(prices, bull) * load(mates, bull)

  if mates.size > 0 { takings_of_next_bull(prices, mates[..mates.size - 1], bull) }
}

proof fn kinship_is_bounded(season: Season, mates: [Size?], cows: Int) {
  require season.is_respected_by(mates), 0 <= cows <= mates.size
  claim total_kinship(season, mates[..cows]) <= season.ceiling.value() * cows

  if cows > 0 { kinship_is_bounded(season, mates, cows - 1) }
}
