// What an engineer can decide about a site. Nothing else changes its settlement figures.
import json { Json }

pub type Decision = accept_round(RoundChoice) | reject_round(RoundChoice)

pub Decision is Json { tag = :member("action") }

pub data RoundChoice { round: Text }
