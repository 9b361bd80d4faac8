// What a season's mating plan has to respect. Cows and bulls are positions in the breeder's lists,
// and a list of mates has each cow's bull, or none if she's left without one.
import big { Nat }
import ./fraction { Fraction }
import ./kinship { Table }

// `kinships` has a row for each cow and a column for each bull. `ceiling` is the largest numerator
// there that's within the limit. If there are groups, those kinships are averages, and `worst` has
// the same pairs at worst, with a ceiling of its own. `choices` is a list of mates that has only
// the bulls that the breeder has chosen.
pub type Season {
  pub readonly kinships: Table,
  pub readonly worst: Table?,
  pub readonly capacities: List<Size>,
  pub readonly choices: List<Size?>,
  pub readonly limit: Fraction,
  pub readonly ceiling: Nat,
  worst_ceiling: Nat,
}
  claim every row in @kinships.numerators { row.size == @capacities.size }
  claim @choices.size == @kinships.numerators.size
  claim @limit.denominator.value() > 0
  claim @ceiling.value()
    == @limit.numerator.value() * @kinships.denominator.value() / @limit.denominator.value()
  claim if @worst is some(table) {
    @worst_ceiling.value()
      == @limit.numerator.value() * table.denominator.value() / @limit.denominator.value()
  }

pub fn Season.new(
  take kinships: Table,
  take capacities: List<Size>,
  take choices: List<Size?>,
  take limit: Fraction,
  take worst: Table? = none,
) -> Season {
  require kinships.numerators.all(row => row.size == capacities.size)
  require choices.size == kinships.numerators.size
  claim result.kinships == old kinships and result.capacities == old capacities
  claim result.choices == old choices and result.limit == old limit and result.worst == old worst

  ceiling = ceiling_in(kinships, limit)
  worst_ceiling = if worst is some(table) { ceiling_in(table, limit) } else { copy ceiling }
  Season { kinships, worst, capacities, choices, limit, ceiling, worst_ceiling }
}

fn ceiling_in(table: Table, limit: Fraction) -> Nat {
  division = limit.numerator.mul(table.denominator).div_rem(limit.denominator)
    else panic("a denominator isn't 0")
  division.quotient
}

pub fn Season.cow_count(self) -> Size { @kinships.numerators.size }

pub fn Season.bull_count(self) -> Size { @capacities.size }

// With no groups, a kinship is its own worst.
pub fn Season.at_worst(self) -> read Table {
  if @worst is some(table) { table } else { @kinships }
}

// A pair's kinship, in units of the table's denominator.
pub spec fn Season.kinship(self, cow: Int, bull: Int) -> Int {
  claim result >= 0

  cell(@kinships, cow, bull)
}

spec fn cell(table: Table, cow: Int, bull: Int) -> Int {
  is_listed = 0 <= cow < table.numerators.size and 0 <= bull < table.numerators[cow].size
  if is_listed { table.numerators[cow][bull].value() } else { 0 }
}

// An average is never above the worst, so where there's a worst, that's what decides.
pub spec fn Season.is_within_limit(self, cow: Int, bull: Int) -> Bool {
  is_at_most(@kinships, cow, bull, @limit)
    and if @worst is some(table) { is_at_most(table, cow, bull, @limit) }
}

spec fn is_at_most(table: Table, cow: Int, bull: Int, limit: Fraction) -> Bool {
  cell(table, cow, bull) * limit.denominator.value()
    <= limit.numerator.value() * table.denominator.value()
}

pub spec fn load(mates: [Size?], bull: Int) -> Int {
  mates.count(mate => mate is some(chosen) and chosen == bull)
}

// Whether no pairing exceeds the limit, no bull exceeds his capacity, and each cow whose bull was
// chosen has him.
pub spec fn Season.is_respected_by(self, mates: [Size?]) -> Bool {
  mates.size == @kinships.numerators.size
    and (every cow in 0..mates.size {
      if mates[cow] is some(bull) { bull < @capacities.size and @is_within_limit(cow, bull) }
    })
    and (every bull in 0..@capacities.size { load(mates, bull) <= @capacities[bull] })
    and every cow in 0..mates.size {
      if @choices[cow] is some(bull) { mates[cow] == bull }
    }
}

pub fn Season.allows(self, cow: Size, bull: Size) -> Bool {
  require cow < @cow_count(), bull < @bull_count()
  claim result == @is_within_limit(cow, bull)

  if @worst is some(table) and table.numerators[cow][bull].compare(@worst_ceiling) > 0 {
    return false
  }

  @kinships.numerators[cow][bull].compare(@ceiling) <= 0
}

pub fn count_cows(mates: [Size?], bull: Size) -> Size {
  claim result == load(mates, bull)

  mates.count(mate => mate is some(chosen) and chosen == bull)
}

pub fn Season.accepts(self, mates: [Size?]) -> Bool {
  claim result == @is_respected_by(mates)

  if mates.size != @cow_count() { return false }
  for cow, mate in mates {
    if mate is some(bull) and not (bull < @bull_count() and @allows(cow, bull)) { return false }
    if @choices[cow] is some(chosen) and mate != chosen { return false }
  }

  for bull, capacity in @capacities {
    if count_cows(mates, bull) > capacity { return false }
  }

  true
}

// A choice that no plan can keep.
pub data Clash { cow: Size, bull: Size, reason: Reason }
pub type Reason = over_limit | over_capacity

// The first choice that's over the limit, or is one more than its bull can serve.
pub fn Season.first_clash(self) -> Clash? {
  claim if result is none { @is_respected_by(@choices) }
  claim if result is some(clash) { @has_clash(clash) }

  var taken = List<Size>.filled(@bull_count(), 0)
  for cow, choice in @choices {
    invariant every bull in 0..taken.size {
      taken[bull] == load(@choices[..cow], bull) and taken[bull] <= @capacities[bull]
    }

    bull = choice else continue
    if not @allows(cow, bull) { return Clash { cow, bull, reason: :over_limit } }
    if taken[bull] == @capacities[bull] { return Clash { cow, bull, reason: :over_capacity } }
    taken[bull] += 1
  }

  none
}

// Whether this is one of the choices, and the reason is true of it.
pub spec fn Season.has_clash(self, clash: Clash) -> Bool {
  clash.cow < @choices.size
    and clash.bull < @capacities.size
    and @choices[clash.cow] == clash.bull
    and match clash.reason {
      :over_limit => not @is_within_limit(clash.cow, clash.bull)
      :over_capacity => load(@choices, clash.bull) > @capacities[clash.bull]
    }
}

// **Choices are only refused if no plan could keep them.**
pub proof fn a_clash_leaves_no_plan(season: Season, clash: Clash, mates: [Size?]) {
  require season.has_clash(clash)
  claim not season.is_respected_by(mates)
}

// The cost of leaving a cow without a bull. It's more than a whole plan's kinships can add up to,
// so the cheapest plan is one that serves the most cows.
pub spec fn Season.exact_penalty(self) -> Int { @ceiling.value() * @kinships.numerators.size + 1 }

pub fn Season.penalty(self) -> Nat {
  claim result.value() == @exact_penalty()

  @ceiling.mul(Nat.from_u64(u64(@cow_count()))).add(Nat.from_u64(1))
}
