// Textbook plans, for the other tests.
import ./trials { Measurement, Setup, trials_per_night }

pub fn setup(signs: Str) -> Setup { Setup.read(signs) else panic("that isn't a setup") }

pub fn setups(plan: Str) -> List<Setup> { plan.words().map(signs => setup(signs)) }

// Seven settings, A to G, in eight trials: D = AB, E = AC, F = BC and G = ABC.
pub const screening = "---+++- +----++ -+--+-+ ++-+--- --++--+ +-+-+-- -++--+- +++++++"

// The screening plan with every sign reversed.
pub const foldover = "+++---+ -++++-- +-++-+- --+-+++ ++--++- -+-+-++ +--++-+ -------"

// Plackett and Burman's twelve trials. Each of the 28 effects is high in six of them.
pub const twelve_trials = "++-+++- -++-+++ +-++-++ -+-++-+ --+-++- ---+-++ "
  + "+---+-+ ++---+- +++---+ -+++--- +-+++-- -------"

// Eight trials in which effects leak into one another, though no two are inseparable.
pub const mixed = "++++--+ --++++- +-+--+- ---+++- +--+-++ -++-+-- -----+- +-----+"

// After the screening plan and its foldover, these leave no two effects inseparable.
pub const follow_up = "-+---+- --+---- +-----+ --++++- ++++++- +++--++ ++++--- ++----+"

pub const one_at_a_time = "------- +------ -+----- --+---- ---+--- ----+-- -----+- ------+"

// Runs the plan, eight trials to a night, on a machine whose roughness is given by setup and slot.
pub fn measured(plan: Str, roughness: fn(Setup, Int) -> Int) -> List<Measurement> {
  planned = setups(plan)
  List.filled_by(planned.size, at => {
    slot = at % trials_per_night + 1
    Measurement { slot, setup: planned[at], roughness: roughness(planned[at], slot) }
  })
}
