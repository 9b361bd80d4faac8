// A season's mating plan. The search that proposes one isn't proved, so its answer is checked here,
// and the claims say that no Plan can skip the check.
import ./optimal
import ./search
import ./season { Season }

pub type Plan { pub readonly season: Season, pub readonly mates: List<Size?> }
  // **Within the limits.** No pairing exceeds the kinship limit, and no bull his capacity. Each
  // cow whose bull was chosen has him.
  claim @season.is_respected_by(@mates)
  // **The best.** No other such plan serves more cows, or as many with less inbred calves.
  claim optimal.is_best(@season, @mates)

pub fn Plan.best(take season: Season) -> Plan {
  proved require season.is_respected_by(season.choices)
  claim result.season == old season

  proposal = search.propose(season)
  if not season.accepts(proposal.mates) { panic("the search keeps to the limits") }
  if not optimal.is_shown_best(season, proposal.mates, proposal.prices) {
    panic("the search's prices show that its plan is the best")
  }

  Plan { season, mates: proposal.mates }
}
