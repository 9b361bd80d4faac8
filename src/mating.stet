// Plans a season for the breeder's own animals. proofs/mating.stet has the rules that it keeps.
part proofs/mating

import ./fraction { Fraction }
import ./herd { Herd }
import ./kinship { table_of }
import ./naming
import ./pedigree { Pedigree }
import ./plan { Plan }
import ./roster { Bull, Cow }
import ./season { Reason, Season }
import ./sheet { Mistake }
import ./textbook
import ./worst { are_worst, worst_table }

// The plan's cows and bulls are positions in these two lists. The claims tie it to the animals.
pub type Mating {
  pub readonly herd: read Herd,
  pub readonly cows: [Cow],
  pub readonly bulls: [Bull],
  pub readonly plan: Plan,
}
  claim roster.are_cows(@herd, @cows) and roster.are_bulls(@herd, @bulls)
  claim @plan.season.kinships.is_for(
    @herd.pedigree,
    @cows.map(cow => cow.animal),
    @bulls.map(bull => bull.animal),
  )
  claim @plan.season.capacities == @bulls.map(bull => bull.capacity)
  claim @plan.season.choices == @cows.map(cow => cow.choice?.bull)
  claim (@plan.season.worst is not none) == @herd.has_groups_file
  claim if @plan.season.worst is some(table) {
    are_worst(table, @herd.pedigree, @cows.map(cow => cow.animal), @bulls.map(bull => bull.animal))
  }

// Fails with a mistake in the cows' file if a choice breaks the limit or a bull's capacity.
pub fn Mating.new(herd: Herd, cows: [Cow], bulls: [Bull], limit: Fraction) -> Mating {
  proved require roster.are_cows(herd, cows) and roster.are_bulls(herd, bulls)

  // The plan is made for the breeder's own herd, lists and limit.
  claim if succeeds {
    identical(result.herd, herd)
      and result.cows == cows
      and result.bulls == bulls
      and result.plan.season.limit == limit
  }

  // Only a choice can keep a plan from being made.
  claim if fails {
    any cow in cows { cow.choice is not none }
  }

  dams = cows.map(cow => cow.animal)
  sires = bulls.map(bull => bull.animal)
  kinships = table_of(herd.pedigree, dams, sires)
  at_worst = if herd.has_groups_file { some(worst_table(herd.pedigree, dams, sires)) } else { none }
  choices = cows.map(cow => cow.choice?.bull)
  season = Season(kinships, bulls.map(bull => bull.capacity), choices, limit, at_worst)
  if season.first_clash() is some(clash) {
    fail clash_mistake(herd, cows[clash.cow], bulls[clash.bull], clash.reason)
  }

  Mating { herd, cows, bulls, plan: Plan.best(season) }
}

fn clash_mistake(herd: Herd, cow: Cow, bull: Bull, reason: Reason) -> Mistake {
  choice = cow.choice else panic("only a choice can clash")
  dam = herd.name(cow.animal)
  sire = herd.name(bull.animal)
  at_worst = if herd.has_groups_file { " at worst" } else { "" }
  message = match reason {
    :over_limit => "the kinship of {dam} and {sire} is over the limit{at_worst}"
    :over_capacity => "{sire} is chosen for more cows than his capacity of {bull.capacity}"
  }

  Mistake { line: choice.line, message }
}

pub fn Mating.serves_every_cow(self) -> Bool { @plan.mates.all(mate => mate is not none) }
