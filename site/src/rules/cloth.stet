// A cloth is one run through a plan. It keeps each model and answer, and every figure is worked
// out from those.
import json { Json }
import ./dye { Strip, is_same_pattern }
import ./invent { meets }
import ./plan { Assignment, Kind }
import ./recipe { shortest_recipe }
import ./score { Score, score }

// A cloth has one pace throughout, or its strips couldn't be compared.
pub table Pace | label: Str   | seconds: Int? {
  quick        | "5 seconds"  | 5
  steady       | "10 seconds" | 10
  unhurried    | "No clock"   | none
}

pub Pace is Json

pub table Pace.quicker(self) -> Pace? {
  :quick     => none
  :steady    => :quick
  :unhurried => :steady
}

// `noticed` is whether the player said that they saw a structure, before they knew their score.
// They aren't asked about a strip that they studied with a guide.
pub data Attempt { model: Strip, answer: Strip, noticed: Bool, is_guided: Bool = false }

pub Attempt is Json

pub fn Attempt.score(self) -> Score { score(@model, @answer) }

// A saved cloth that breaks one of these claims can't be read. Early cloths were saved with no
// kind.
pub type Cloth {
  pub readonly pace: Pace,
  pub readonly kind: Kind = :nine,
  pub readonly strips: List<Attempt>,
}
  claim @strips.size <= @kind.plan.size
  claim every i, strip in @strips { strip.model.size == @kind.plan[i].length }
  claim every i in 0..@strips.size {
    shortest_recipe(@strips[i].model).size == @kind.plan[i].steps
  }
  claim every i, strip in @strips { strip.is_guided == @kind.plan[i].is_guided }
  // The review of a pair's first strip has explained it, so the second is another.
  claim every i, strip in @strips {
    if @kind == :paired and i % 2 == 1 { not is_same_pattern(@strips[i - 1].model, strip.model) }
  }
  // Once a strip is sewn on, nothing changes it, the time that it was studied for, or the kind.
  claim every method {
    (old @strips).is_prefix_of(@strips)
      and (old @strips.is_empty() or (@pace == old @pace and @kind == old @kind))
  }

pub Cloth is Json

pub fn Cloth.new(pace: Pace, kind: Kind = :nine) -> Cloth { Cloth { pace, kind, strips: [] } }

// This is none once the cloth is finished.
pub fn Cloth.next_assignment(self) -> Assignment? {
  planned = try @kind.plan.get(@strips.size)
  ends_pair = @kind == :paired and @strips.size % 2 == 1
  if ends_pair {
    Assignment { ..planned, unlike: @strips[@strips.size - 1].model }
  } else {
    planned
  }
}

pub fn Cloth.is_finished(self) -> Bool {
  claim result == (@strips.size == (if @kind == :paired { 8 } else { 9 }))
  claim result == (@next_assignment() is none)

  @strips.size == @kind.plan.size
}

pub fn Cloth.has_all_pairs(self) -> Bool { @kind == :paired and @is_finished() }

pub fn Attempt.fits(self, assignment: Assignment) -> Bool {
  meets(@model, assignment) and @is_guided == assignment.is_guided
}

// Takes only the kind of strip that's asked for next.
pub fn Cloth.sew(edit self, attempt: Attempt) -> Bool {
  claim result == ((old self).next_assignment() is some(next) and attempt.fits(next))
  claim if result { @strips == old @strips + [attempt] } else { @strips == old @strips }
  claim @pace == old @pace and @kind == old @kind

  assignment = @next_assignment() else return false
  if not attempt.fits(assignment) { return false }

  @strips.push(attempt)
  true
}

pub fn Cloth.set_pace(edit self, pace: Pace) {
  claim if old @strips.is_empty() {
    self == Cloth(pace, kind: old @kind)
  } else {
    identical(self, old self)
  }

  if @strips.is_empty() { @pace = pace }
}

pub fn Cloth.set_kind(edit self, kind: Kind) {
  claim if old @strips.is_empty() {
    self == Cloth(old @pace, kind: kind)
  } else {
    identical(self, old self)
  }

  if @strips.is_empty() { @kind = kind }
}
