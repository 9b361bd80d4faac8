// Searches for the best mates. This is the Hungarian method, with capacities: cows are added one at
// a time, each by the cheapest chain of moves that ends where there's room. It works in big
// integers, since the graph library's costs are too narrow to hold kinships exactly.
//
// A *place* is a bull, or one extra place for cows that get none, which costs a penalty and never
// fills up. Each place has a price, which is 0 until it's full, and every cow is always where her
// cost plus the price is least. The cows whose bulls the breeder chose take no part, and only leave
// those bulls less room.
import big { Integer, Nat }
import ./season { Season, count_cows }

pub data Proposal { mates: List<Size?>, prices: List<Nat> }

pub fn propose(season: Season) -> Proposal {
  places = season.bull_count() + 1
  var search = Search {
    season,
    penalty: season.penalty(),
    openings: List.filled_by(
      season.bull_count(),
      bull => season.capacities[bull] - count_cows(season.choices, bull),
    ),
    prices: List.filled(places, Integer.from_int(0)),
    cows: List.filled(places, List<Size>()),
    moves: List.filled(season.bull_count(), List<Move?>.filled(places, none)),
  }

  for cow, choice in season.choices {
    if choice is none { search.add(cow) }
  }

  var mates = copy season.choices
  for bull in 0..season.bull_count() {
    for cow in search.cows[bull] { mates[cow] = bull }
  }

  Proposal { mates, prices: search.prices[..places - 1].map(price => copy price.magnitude) }
}

type Search {
  season: read Season,
  penalty: Nat,
  openings: List<Size>,  // Each bull's capacity, less the cows that he was chosen for.
  prices: List<Integer>,
  cows: List<List<Size>>,
  moves: List<List<Move?>>,  // From each bull to each place, the cheapest move of one of his cows.
}

type Move { cow: Size, extra_cost: Integer }

// The cheapest chain found so far that brings a cow to some place. `cow` is the last to move, and
// she has no `from` if she's the new one.
type Chain { cost: Integer, with_price: Integer, cow: Size, from: Size? }

fn Search.add(edit self, cow: Size) {
  var chains = List.filled_by(@prices.size, place => {
    @cost(cow, place)
      .map(cost => Chain { cost, with_price: cost.add(@prices[place]), cow, from: none })
  })

  // This is Dijkstra's search. The prices keep any step from making a chain cheaper.
  var is_settled = List.filled(@prices.size, false)
  var place = @cheapest(chains, is_settled)
  while @room(place) == 0 {
    is_settled[place] = true
    @extend(edit chains, is_settled, place)
    place = @cheapest(chains, is_settled)
  }

  longest = reached(chains, place).with_price
  for full, was_settled in is_settled {
    if was_settled { @prices[full] = longest.sub(reached(chains, full).cost) }
  }

  loop {
    last = reached(chains, place)
    @enter(last.cow, place)
    place = last.from else return
    @leave(last.cow, place)
  }
}

fn reached(chains: [Chain?], place: Size) -> read Chain {
  chains[place] else panic("only a place that a chain reaches is chosen")
}

// Returns none if the limit rules the pairing out.
fn Search.cost(self, cow: Size, place: Size) -> Integer? {
  if not @is_bull(place) { return @penalty.to_integer() }
  if not @season.allows(cow, place) { return none }
  @season.kinships.numerators[cow][place].to_integer()
}

fn Search.is_bull(self, place: Size) -> Bool { place < @season.bull_count() }

fn Search.room(self, place: Size) -> Int {
  if @is_bull(place) { @openings[place] - @cows[place].size } else { Int.max_value() }
}

// A tie goes to the place with the most room, which spreads the cows among equally good bulls.
fn Search.cheapest(self, chains: [Chain?], is_settled: [Bool]) -> Size {
  var best: Size = @season.bull_count()
  for bull in 0..@season.bull_count() {
    if not is_settled[bull] and chains[bull] is some(chain) {
      order = chain.with_price.compare(reached(chains, best).with_price)
      if order < 0 or (order == 0 and @room(bull) > @room(best)) { best = bull }
    }
  }

  best
}

// Tries going on from a full bull, by moving one of his cows to each other place.
fn Search.extend(self, edit chains: [Chain?], is_settled: [Bool], bull: Size) {
  so_far = reached(chains, bull).cost
  for place, best_move in @moves[bull] {
    if not is_settled[place] and best_move is some(move) {
      cost = so_far.add(move.extra_cost)
      if chains[place] is some(known) and known.cost.compare(cost) <= 0 { continue }
      chains[place] = Chain {
        cost,
        with_price: cost.add(@prices[place]),
        cow: move.cow,
        from: bull,
      }
    }
  }
}

fn Search.enter(edit self, cow: Size, place: Size) {
  @cows[place].push(cow)
  if not @is_bull(place) { return }
  for to in 0..@prices.size { @offer_move(cow, place, to) }
}

fn Search.leave(edit self, cow: Size, bull: Size) {
  @cows[bull].retain(other => other != cow)
  staying = @cows[bull]
  for to in 0..@prices.size {
    if @moves[bull][to]?.cow != cow { continue }
    @moves[bull][to] = none
    for other in staying { @offer_move(other, bull, to) }
  }
}

fn Search.offer_move(edit self, cow: Size, bull: Size, to: Size) {
  there = @cost(cow, to) else return
  extra_cost = there.sub(@cost(cow, bull) else panic("a cow is only with a bull that's allowed"))
  if @moves[bull][to] is some(known) and known.extra_cost.compare(extra_cost) < 0 { return }
  @moves[bull][to] = Move { cow, extra_cost }
}
