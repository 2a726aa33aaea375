// How setups and adjustments are shown to clients, who know settings by their names.
import format
import json { Json }
import ./brief { Brief }
import ./runs { Decision, Trial }
import ./setup { Adjustment, Setup, Value }

pub type NamedSetup = Map<Text, Value>
pub data NamedAdjustment is Json { setting: Text, from: Value, to: Value }
pub data NamedTrial is Json { decision: Decision, adjustment: format.Flat<NamedAdjustment> }

pub fn named_setup(brief: Brief, values: Setup) -> NamedSetup {
  claim names(result, values, brief)

  var named = NamedSetup()
  for position, value in values { named[brief.settings[position].name] = value }
  named
}

pub fn named_adjustment(brief: Brief, adjustment: Adjustment) -> NamedAdjustment {
  Adjustment { setting, from, to } = adjustment
  NamedAdjustment { setting: brief.settings[setting].name, from, to }
}

pub fn named_trial(brief: Brief, trial: Trial) -> NamedTrial {
  adjustment = format.Flat(named_adjustment(brief, trial.adjustment))
  NamedTrial { decision: trial.decision, adjustment }
}

// Each value is under its setting's name.
pub spec fn names(named: NamedSetup, values: Setup, brief: Brief) -> Bool {
  every position, value in values {
    brief.settings.get(position) is some(setting) and named.get(setting.name) == value
  }
}
