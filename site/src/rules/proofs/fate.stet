part of fate

// Each thing that another tab can do to the cloth.
pub type Choice = sew(Attempt) | pace(Pace) | kind(Kind) | start_over

spec fn after(before: Chest, choice: Choice) -> Chest {
  var chest = before
  match choice {
    :sew(attempt) => _ = chest.sew(attempt, before.cloth)
    :pace(pace) => chest.set_pace(pace)
    :kind(kind) => chest.set_kind(kind)
    :start_over => _ = chest.start_cloth(before.cloth)
  }

  chest
}

// Whatever another tab does next to the cloth, the strip counts as handed in just if it was sewn
// on.
pub proof fn only_a_sewn_strip_was_handed_in(strip: Unfinished, chest: Chest, choice: Choice) {
  require chest.cloth == strip.cloth
  claim was_handed_in(strip, chest.finished, after(chest, choice))
    == (choice is :sew(attempt)
      and attempt.model == strip.model
      and attempt.is_guided == strip.is_guided())
}
