// The production day, on which each team's chosen setup is scored.
import json { Json }
import random { Rng }
import ./effects { Effect }
import ./grinder { Grinder, scatter }
import ./trials { Setup, Slot, all_setups, trials_per_night }

const rings_per_day = 2_000
const rings_per_trial = 25
const ring_spread = 40

type Scatter = Int where -3 * ring_spread <= it <= 3 * ring_spread

// Every team grinds the same rings, so that luck can't decide between them.
data Ring { warmth: Slot, scatter: Scatter }

// A ring that comes out rougher than `limit` is a reject.
pub type Day { grinder: Grinder, rings: List<Ring>, best: Setup, limit: Int }

// The limit is set so that the best setup rejects about one ring in fifty.
pub fn Day.new(take grinder: Grinder, edit rng: Rng) -> Day {
  claim result.is_on(old grinder)

  best = all_setups().min_by(setup => grinder.roughness(setup, 1)) else panic("there are setups")
  limit = grinder.roughness(best, trials_per_night) + 2 * ring_spread

  // The machine warms up as it does at night, and then stays warm.
  rings = List.filled_by(rings_per_day, at => Ring {
    warmth: min(at / rings_per_trial + 1, trials_per_night),
    scatter: scatter(edit rng, ring_spread),
  })

  Day { grinder, rings, best, limit }
}

// A full day on this grinder, from cold, with a limit that the smoothest setup can mostly meet.
pub spec fn Day.is_on(self, grinder: Grinder) -> Bool {
  identical(@grinder, grinder)
    and @rings.size == 2_000
    and (every at, ring in @rings { ring.warmth == min(1 + at / 25, 8) })
    and (every setup: Setup { grinder.roughness(@best, 1) <= grinder.roughness(setup, 1) })
    and @limit == grinder.roughness(@best, 8) + 80
}

pub fn Day.rejects(self, setup: Setup) -> Int {
  @rings.count(ring => @grinder.roughness(setup, ring.warmth) + ring.scatter > @limit)
}

// A setup that's smoother in the trials never has more rejects in production.
pub proof fn smoother_never_scores_worse(day: Day, smoother: Setup, rougher: Setup, slot: Slot) {
  require day.grinder.roughness(smoother, slot) <= day.grinder.roughness(rougher, slot)
  claim day.rejects(smoother) <= day.rejects(rougher)
}

pub data Entry { team: Text, setup: Setup }
pub data Standing { place: Int, team: Text, setup: Setup, rejects: Int }

// Teams that tie share a place.
pub fn Day.standings(self, entries: [Entry]) -> List<Standing> {
  claim result.size == entries.size
  claim every entry in entries {
    any standing in result {
      standing.team == entry.team and standing.setup == entry.setup
    }
  }

  claim every standing in result { standing.rejects == @rejects(standing.setup) }
  claim every standing in result {
    standing.place == 1 + entries.count(rival => @rejects(rival.setup) < standing.rejects)
  }

  claim are_ranked(result)

  scores = entries.map(entry => @rejects(entry.setup))
  standings = List.filled_by(entries.size, at => Standing {
    place: 1 + scores.count(score => score < scores[at]),
    team: entries[at].team,
    setup: entries[at].setup,
    rejects: scores[at],
  })

  standings.sorted_by(standing => standing.place)
}

fn favor_the_smoother(standings: [Standing], grinder: Grinder) -> Bool {
  standings.all(one => standings.all(other => {
    grinder.roughness(one.setup, 1) > grinder.roughness(other.setup, 1)
      or (one.rejects <= other.rejects and one.place <= other.place)
  }))
}

// Fewest rejects come first, and a team's place is one more than the number that beat it.
spec fn are_ranked(standings: [Standing]) -> Bool {
  (every at in 1..standings.size { standings[at - 1].place <= standings[at].place })
    and every standing in standings {
      standing.place == 1 + standings.count(rival => rival.rejects < standing.rejects)
    }
}

proof fn ranking_favors_the_smoother(day: Day, standings: [Standing]) {
  require are_ranked(standings)
  require every standing in standings { standing.rejects == day.rejects(standing.setup) }
  claim favor_the_smoother(standings, day.grinder)

  prove every one in standings {
    every other in standings {
      if day.grinder.roughness(one.setup, 1) <= day.grinder.roughness(other.setup, 1) {
        one.rejects <= other.rejects
      }
    }
  }
}

pub data TrueEffect { effect: Effect, change_nm: Int }

// The scores, and how the grinder really worked, so that teams can see what misled them.
pub data Results is Json {
  standings: List<Standing>,
  unscored_teams: List<Text>,
  rings: Int,
  limit_nm: Int,
  best_setup: Setup,
  best_rejects: Int,
  true_effects: List<TrueEffect>,
  warming_nm_per_trial: Int,
}

pub fn Results.lists(self, team: Str, choice: Setup?) -> Bool {
  setup = choice else return @unscored_teams.has(team)
  @standings.any(standing => standing.team == team and standing.setup == setup)
}

// Whether these results reveal this grinder, and never put a rougher setup ahead of a smoother one.
pub fn Results.agree_with(self, grinder: Grinder) -> Bool {
  @reveal_all_of(grinder) and favor_the_smoother(@standings, grinder)
}

fn Results.reveal_all_of(self, grinder: Grinder) -> Bool {
  @warming_nm_per_trial == grinder.warming
    and @true_effects.size == grinder.causes.size
    and grinder.causes.all(
      cause => @true_effects.any(
        known => known.effect == cause.effect and known.change_nm == 2 * cause.swing
      )
    )
}

// Every score is its setup's rejects on one and the same day of this grinder, and the places follow
// from the scores. The day's rings aren't saved, so only a proof can tell.
pub spec fn Results.count_a_day_on(self, grinder: Grinder) -> Bool {
  are_ranked(@standings) and any day: Day {
    day.is_on(grinder)
      and @rings == day.rings.size
      and @limit_nm == day.limit
      and @best_setup == day.best
      and @best_rejects == day.rejects(@best_setup)
      and every standing in @standings { standing.rejects == day.rejects(standing.setup) }
  }
}

pub fn Day.results(self, entries: [Entry], take unscored_teams: List<Text>) -> Results {
  claim result.standings.size == entries.size and result.unscored_teams == old unscored_teams
  claim every entry in entries { result.lists(entry.team, entry.setup) }
  claim result.agree_with(@grinder) by { ranking_favors_the_smoother(self, result.standings) }
  claim if @is_on(@grinder) { result.count_a_day_on(@grinder) }

  causes = @grinder.causes.sorted_by(cause => -cause.swing.abs())
  Results {
    standings: @standings(entries),
    unscored_teams,
    rings: @rings.size,
    limit_nm: @limit,
    best_setup: @best,
    best_rejects: @rejects(@best),
    true_effects: causes.map(cause => TrueEffect {
      effect: cause.effect,
      change_nm: 2 * cause.swing,
    }),
    warming_nm_per_trial: @grinder.warming,
  }
}
