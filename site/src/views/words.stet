// Puts patterns, scores and results into words. The words for a pattern say only how it's made, and
// never give it a name or a meaning.
import ../rules/cloth { Cloth }
import ../rules/contrast { Worth }
import ../rules/dye { Dye }
import ../rules/findings { Burden }
import ../rules/placed { PlacedStep }
import ../rules/score { Score, StandIn }
import ../rules/step { Step }
import ../rules/tally { Tally, tally }

pub fn describe_dyes(group: [Dye], one: Dye, other: Dye) -> Text {
  if not group.has(other) { return "{other.name} in place of {one.name}" }
  if not group.has(one) { return "{one.name} in place of {other.name}" }

  "{one.name} and {other.name} swapped"
}

pub fn describe_step(step: Step, woven: [Dye]) -> Text {
  match step {
    :block(dye) => "Lay {dye.name}"
    :repeat(group, 1) => "Repeat the last {group}"
    :repeat(group, 2) => "Repeat the last {group} twice"
    :repeat(group, times) => "Repeat the last {group} another {times} times"
    :reverse(group) => "Reverse the last {group}"
    :recolor(group, one, other) =>
      "Recolor the last {group}, {describe_dyes(woven[woven.size - group..], one, other)}"
  }
}

// Such as "Blocks 9 to 16 are blocks 1 to 8 reversed".
pub fn describe_hint(hint: PlacedStep, model: [Dye]) -> Text {
  how = match hint.step {
    :block(_) => panic("a guide has only copies")
    :repeat(_, 1) => "repeated"
    :repeat(_, 2) => "repeated twice"
    :repeat(_, times) => "repeated {times} times"
    :reverse(_) => "reversed"
    :recolor(_, one, other) =>
      "with " + describe_dyes(model[hint.group_start()..hint.start], one, other)
  }

  "Blocks {hint.start + 1} to {hint.end()} are blocks {hint.group_start() + 1} to {hint.start} {how}"
}

// Such as "with blue for black".
pub fn describe_stand_ins(stand_ins: [StandIn]) -> Text {
  "with " + stand_ins.map(it => "{it.woven.name} for {it.wanted.name}").join(" and ")
}

// Such as "2 errors: 1 wrong, 1 left out".
pub fn describe_errors(score: Score) -> Text {
  if score.errors() == 0 { return "No errors" }

  kinds: List<(Int, Text)> = [
    (score.marks.count(mark => mark is :changed(_, _)), "wrong"),
    (score.marks.count(mark => mark is :omitted(_)), "left out"),
    (score.marks.count(mark => mark is :extra(_)), "extra"),
  ]
  parts = kinds.filter(((count, _)) => count > 0).map(((count, kind)) => "{count} {kind}")
  "{score.errors().with_noun("error", "errors")}: {parts.join(", ")}"
}

pub fn describe_tally(total: Tally) -> Text {
  "{total.blocks_carried} of {total.blocks} blocks and {total.ideas_carried} of {total.ideas} ideas"
}

pub fn describe_totals(cloth: Cloth) -> Text { describe_tally(tally(cloth.strips)) }

pub table describe_burden(burden: Burden) -> Text {
  :nothing_dropped => "You didn't drop a single block"
  :too_little      => "Too little came across to tell what weighed on you"
  :neither         => "Neither length nor steps weighed you down"
  :steps           => "Steps weighed on you more than length did"
  :length          => "Length weighed on you more than steps did"
  :both            => "Both length and steps weighed on you"
}

pub table describe_worth(worth: Worth) -> Text {
  :more_guided(blocks) => "You carried {blocks} more blocks with a guide"
  :more_plain(blocks)  => "You carried {blocks} more blocks without a guide"
  :too_little          => "Too little came across to tell"
  :too_easy            => "These strips were too easy to tell"
  :unclear             => "No clear difference this time"
}
