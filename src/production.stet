// The production day, on which each team's chosen setup is scored.
import json { Json }
import random { Rng }
import ./effects { Effect }
import ./grinder { Grinder, scatter }
import ./trials { Setup, Slot, all_setups, trials_per_night }

const rings_per_day = 2_000
const rings_per_trial = 25
const ring_spread = 40

type Scatter = Int where -3 * ring_spread <= it <= 3 * ring_spread

// Every team grinds the same rings, so that luck can't decide between them.
data Ring { warmth: Slot, scatter: Scatter }

// A ring that comes out rougher than `limit` is a reject.
pub type Day { grinder: Grinder, rings: List<Ring>, best: Setup, limit: Int }

// The limit is set so that the best setup rejects about one ring in fifty.
pub fn Day.new(take grinder: Grinder, edit rng: Rng) -> Day {
  best = all_setups().min_by(setup => grinder.roughness(setup, 1)) else panic("there are setups")
  limit = grinder.roughness(best, trials_per_night) + 2 * ring_spread

  // The machine warms up as it does at night, and then stays warm.
  rings = List.filled_by(rings_per_day, at => Ring {
    warmth: min(at / rings_per_trial + 1, trials_per_night),
    scatter: scatter(edit rng, ring_spread),
  })

  Day { grinder, rings, best, limit }
}

pub fn Day.rejects(self, setup: Setup) -> Int {
  @rings.count(ring => @grinder.roughness(setup, ring.warmth) + ring.scatter > @limit)
}

// A setup that's smoother in the trials never has more rejects in production.
pub proof fn smoother_never_scores_worse(day: Day, smoother: Setup, rougher: Setup, slot: Slot) {
  require day.grinder.roughness(smoother, slot) <= day.grinder.roughness(rougher, slot)
  claim day.rejects(smoother) <= day.rejects(rougher)
}

pub data Entry { team: Text, setup: Setup }
pub data Standing { place: Int, team: Text, setup: Setup, rejects: Int }

// Teams that tie share a place.
pub fn Day.standings(self, entries: [Entry]) -> List<Standing> {
  claim result.size == entries.size
  claim every entry in entries {
    any standing in result {
      standing.team == entry.team and standing.setup == entry.setup
    }
  }

  claim every standing in result { standing.rejects == @rejects(standing.setup) }
  claim every standing in result {
    standing.place == 1 + entries.count(rival => @rejects(rival.setup) < standing.rejects)
  }

  scores = entries.map(entry => @rejects(entry.setup))
  standings = List.filled_by(entries.size, at => Standing {
    place: 1 + scores.count(score => score < scores[at]),
    team: entries[at].team,
    setup: entries[at].setup,
    rejects: scores[at],
  })

  standings.sorted_by(standing => standing.place)
}

pub data TrueEffect { effect: Effect, change_nm: Int }

// The scores, and how the grinder really worked, so that teams can see what misled them.
pub data Results is Json {
  standings: List<Standing>,
  unscored_teams: List<Text>,
  rings: Int,
  limit_nm: Int,
  best_setup: Setup,
  best_rejects: Int,
  true_effects: List<TrueEffect>,
  warming_nm_per_trial: Int,
}

pub fn Results.lists(self, team: Str, choice: Setup?) -> Bool {
  setup = choice else return @unscored_teams.has(team)
  @standings.any(standing => standing.team == team and standing.setup == setup)
}

pub fn Day.results(self, entries: [Entry], take unscored_teams: List<Text>) -> Results {
  claim result.standings.size == entries.size and result.unscored_teams == old unscored_teams
  claim every entry in entries { result.lists(entry.team, entry.setup) }

  causes = @grinder.causes.sorted_by(cause => -cause.swing.abs())
  Results {
    standings: @standings(entries),
    unscored_teams,
    rings: @rings.size,
    limit_nm: @limit,
    best_setup: @best,
    best_rejects: @rejects(@best),
    true_effects: causes.map(cause => TrueEffect {
      effect: cause.effect,
      change_nm: 2 * cause.swing,
    }),
    warming_nm_per_trial: @grinder.warming,
  }
}
