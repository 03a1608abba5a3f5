// The causes that a team can estimate, and when a plan can't tell two of them apart.
import ./trials { Setting, Setup }

pub type Effect = main(Setting) | interaction(Setting, Setting)

// The seven settings, and then their 21 pairs.
pub const all_effects: List<Effect> = list_effects()

fn list_effects() -> List<Effect> {
  var effects = Setting.all.map(setting => Effect.main(setting))
  for at, first in Setting.all {
    for second in Setting.all[at + 1..] { effects.push(:interaction(first, second)) }
  }

  effects
}

pub Effect is Shown {
  fn text(self) -> Text {
    match self {
      :main(setting) => setting.name
      :interaction(first, second) => "{first.name}*{second.name}"
    }
  }
}

pub Effect is FromText {
  fn read(text: Str) -> Effect? { all_effects.first_where(effect => "{effect}" == text) }
}

// An interaction's sign is the product of its settings' signs, so it's high when they agree.
pub fn Effect.is_high(self, setup: Setup) -> Bool {
  claim sign(self, setup) == if result { 1 } else { -1 }

  match self {
    :main(setting) => setup.is_high(setting)
    :interaction(first, second) => setup.is_high(first) == setup.is_high(second)
  }
}

pub fn are_inseparable(a: Effect, b: Effect, setups: [Setup]) -> Bool {
  claim result == identical_or_opposite(a, b, setups)

  setups.all(setup => a.is_high(setup) == b.is_high(setup))
    or setups.all(setup => a.is_high(setup) != b.is_high(setup))
}

// An effect's entry in a textbook's table of signs.
pub spec fn sign(effect: Effect, setup: Setup) -> Int {
  match effect {
    :main(setting) => level(setting, setup)
    :interaction(first, second) => level(first, setup) * level(second, setup)
  }
}

spec fn level(setting: Setting, setup: Setup) -> Int {
  if setup.highs[Int(setting)] { 1 } else { -1 }
}

pub spec fn identical_or_opposite(a: Effect, b: Effect, setups: [Setup]) -> Bool {
  (every setup in setups { sign(a, setup) == sign(b, setup) })
    or (every setup in setups { sign(a, setup) == -sign(b, setup) })
}
