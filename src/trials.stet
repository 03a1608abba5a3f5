// What a team asks the grinder to do, and what comes back.
import json { Json }

pub const trials_per_night = 8

pub type Setting =
  | wheel_speed
  | work_speed
  | feed_rate
  | depth_of_cut
  | coolant_flow
  | dress_lead
  | spark_out

const setting_count = 7

// A choice of high or low for each setting. It's written as a sign for each, as in "+--+-++".
pub data Setup { highs: [Bool; setting_count] }

pub fn Setup.is_high(self, setting: Setting) -> Bool { @highs[Int(setting)] }

pub Setup is Shown {
  fn text(self) -> Text {
    var signs = ""
    for is_high in @highs {
      signs.push(if is_high { '+' } else { '-' })
    }

    signs
  }
}

pub Setup is FromText {
  misfit = "must be seven signs, each + or -"

  fn read(text: Str) -> Setup? {
    if text.size != setting_count or text.bytes.any(sign => sign is not '+' | '-') { return none }
    var highs = [false; setting_count]
    for at in 0..setting_count { highs[at] = text[at] == '+' }
    Setup { highs }
  }
}

pub fn all_setups() -> List<Setup> {
  claim every setup: Setup { result.has(setup) }

  setups = List.filled_by(1 << setting_count, bits => {
    var highs = [false; setting_count]
    for at in 0..setting_count { highs[at] = ((bits >> at) & 1) == 1 }
    Setup { highs }
  })

  prove every setup: Setup { setups[setup.bits()] == setup }
  setups
}

spec fn Setup.bits(self) -> Int {
  range_list(0, setting_count).sum(at => if @highs[at] { 1 << at } else { 0 })
}

// One night's trials, in the order that they're to run.
pub type Plan = List<Setup> where 1 <= it.size <= trials_per_night, "must have 1 to 8 trials"

// A trial's place in its night. The first runs on a cold machine.
pub type Slot = Int where 1 <= it <= trials_per_night

// The roughness of a bearing's raceway, in nanometers. Lower is better.
pub type Roughness = Int where 0 <= it <= 2_000

pub data Measurement { slot: Slot, setup: Setup, roughness: Roughness }
pub Measurement is Json { roughness as "roughness_nm" }

pub fn follows_plan(measurements: [Measurement], plan: [Setup]) -> Bool {
  measurements.size == plan.size
    and every at, trial in measurements { trial.setup == plan[at] and trial.slot == at + 1 }
}
