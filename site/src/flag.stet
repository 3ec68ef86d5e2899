// The words that flag an arrangement that doesn't settle.
import ./circuit { Balance }

// This is none if the balance has settled.
pub fn what_is_changing(outcome: Balance) -> Str? {
  // It names all that's still changing, and blames nothing that has settled.
  claim (result is none) == outcome.is_settled
  claim if result is some(words) {
    words.contains("copper") != outcome.has_copper_settled()
      and words.contains("rock") != outcome.has_rock_settled()
  }

  match try outcome.changing {
    :copper => "The copper that's sent back is still changing."
    :rock => "The rock that's sent back is still changing."
    :both => "The copper and the rock that are sent back are both still changing."
  }
}

pub fn why_unsettled(outcome: Balance) -> Str {
  claim not result.contains("copper") and not result.contains("rock")

  if outcome.banks.cleaner.is_froth_full(outcome.last.rougher.froth) {
    "The cleaner's froth is full, so what it can't lift keeps coming back."
  } else {
    "So little of what floats can leave as concentrate that it keeps going round."
  }
}
