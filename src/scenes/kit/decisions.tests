// The bodies that ask for a preview. None of these sends anything.
import json

pub fn acceptance(round: Str, reason: Str? = none) -> Text {
  decision = json.object().put("action", "accept_round").put("round", round)
  if reason is some(why) { decision.put("reason", why).finish() } else { decision.finish() }
}

pub fn rejection(round: Str) -> Text {
  json.object().put("action", "reject_round").put("round", round).finish()
}

pub fn retirement(point: Str, from: Str? = none) -> Text {
  decision = json.object().put("action", "retire_reference").put("point", point)
  if from is some(at) { decision.put("from", at).finish() } else { decision.finish() }
}

pub fn replacement(point: Str, at: Str) -> Text {
  json.object().put("action", "replace_marker").put("point", point).put("at", at).finish()
}

pub fn withdrawal(revision: Int) -> Text {
  json.object().put("action", "withdraw").put("revision", revision).finish()
}

// Amber and red are 10 and 20 mm, 3 and 6 mm per 30 days, and 1 and 2 mm per m.
pub const usual_triggers = `{"action":"set_triggers","settlement_mm":{"amber":10,"red":20},`
  + `"rate_mm_per_30_days":{"amber":3,"red":6},"tilt_mm_per_m":{"amber":1,"red":2},`
  + `"spans":[{"from":"P","to":"Q","distance_m":6}]}`
