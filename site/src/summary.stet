// The sentence above the suggestions.
import ./idling { Idling }
import ./score { Target }
import ./survey { Survey }

// Only the working tanks' duties are surveyed, so a sentence that gives up has to say so.
const all_working = "with all these tanks working"

// If the piping or the pumps ruled arrangements out, these tanks might do better with others. So
// the sentence then speaks only of what can run.
table Scope | best: Str               | meets: Str          | runs: Str {
  whole     | "the best"              | "meets"             | "settles"
  narrowed  | "the best that can run" | "can run and meets" | "can run"
}

table what_ruled_out(piping: Bool, pumps: Bool) -> Str? {
  true  | true  => "The piping and the pumps' limits"
  true  | false => "The piping"
  false | true  => "The pumps' limits"
  false | false => none
}

pub fn summary(done: Survey, target: Target, has_suggestions: Bool) -> Text {
  if done.subject.kinds.is_empty() {
    return "No tank is in service, so there's nothing to arrange."
  }

  cause = what_ruled_out(done.is_narrowed_by_piping(), done.census.overloaded > 0)
  if done.trials.is_empty() {
    nothing = cause.map(it => "{it} ruled arrangements out, and none is left that")
      else "No arrangement of them"
    return "Nothing can run {all_working}. {nothing} settles and makes a concentrate."
  }

  scope = if cause is none { Scope.whole } else { Scope.narrowed }
  out_of_reach = "No arrangement that {scope.runs} reaches {target}% {all_working}"
  verdict = match (done.reaches(target), has_suggestions) {
    (true, true) => "Each meets {target}%, and is {scope.best} for its number of moves."
    (true, false) =>
      "Leave it as it is. Nothing that {scope.meets} the {target}% target recovers more."
    (false, true) => "{out_of_reach}. Each is the best trade of purity and recovery for its moves."
    (false, false) =>
      "{out_of_reach}, and none is a better trade of purity and recovery than this one."
  }

  if cause is some(it) { "{verdict} {it} ruled some arrangements out." } else { verdict }
}

// This follows the summary when there's a tank to idle.
pub fn way_out(idling: Idling, target: Target) -> Text {
  Idling { name, moves, score } = idling
  also = if moves == 0 { "" } else { " and making {moves.with_noun("more move", "more moves")}" }
  verdict = if score.meets(target) { "meets" } else { "misses" }
  "Idling {name}{also} gives {score.purity}% pure and {score.recovery}% recovered, which {verdict} the target."
}
