// Textbook plans, for the other tests.
import ./trials { Setup }

pub fn setup(signs: Str) -> Setup { Setup.read(signs) else panic("that isn't a setup") }

pub fn setups(plan: Str) -> List<Setup> { plan.words().map(signs => setup(signs)) }

// Seven settings, A to G, in eight trials: D = AB, E = AC, F = BC and G = ABC.
pub const screening = "---+++- +----++ -+--+-+ ++-+--- --++--+ +-+-+-- -++--+- +++++++"

// The screening plan with every sign reversed.
pub const foldover = "+++---+ -++++-- +-++-+- --+-+++ ++--++- -+-+-++ +--++-+ -------"

pub const one_at_a_time = "------- +------ -+----- --+---- ---+--- ----+-- -----+- ------+"
