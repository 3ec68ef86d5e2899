// The words on how much copper a suggestion loses, beside what the board does.
import ./advice { Suggestion }
import ./circuit { Balance }
import ./figures { tenths }
import ./score { Percent }

pub fn describe_loss(suggestion: Suggestion, present: Balance) -> Text {
  // The loss is called the same just when both it and the recovery are shown as the same.
  claim (result == "loses the same")
    == (present.is_settled
      and tenths(suggestion.copper_lost) == tenths(present.copper_lost())
      and suggestion.score.recovery == tenths(present.recovery()))

  lost = tenths(suggestion.copper_lost)
  if not present.is_settled { return "loses {lost} t/day" }
  more = lost - tenths(present.copper_lost())
  if more == 0.0 {
    return slight_change(suggestion.score.recovery - tenths(present.recovery()))
  }

  if more > 0.0 { "loses {more} t/day more" } else { "saves {-more} t/day" }
}

// Two losses that show as the same tenth may still be told apart by their recoveries.
fn slight_change(recovery_gained: Percent) -> Str {
  if recovery_gained < 0.0 { return "loses under 0.1 t/day more" }
  if recovery_gained > 0.0 { "saves under 0.1 t/day" } else { "loses the same" }
}
