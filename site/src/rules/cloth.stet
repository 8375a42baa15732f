// A cloth is one run through the plan. It keeps each model and answer, and every figure is worked
// out from those.
import json { Json }
import ./dye { Strip }
import ./invent { meets }
import ./plan { Assignment, plan }
import ./recipe { shortest_recipe }
import ./score { Score, score }

// A cloth has one pace throughout, or its strips couldn't be compared.
pub table Pace | label: Str   | seconds: Int? {
  quick        | "5 seconds"  | 5
  steady       | "10 seconds" | 10
  unhurried    | "No clock"   | none
}

pub Pace is Json

// `noticed` is whether the player said that they saw a structure, before they knew their score.
pub data Attempt { model: Strip, answer: Strip, noticed: Bool }

pub Attempt is Json

pub fn Attempt.score(self) -> Score { score(@model, @answer) }

// A saved cloth that breaks one of these claims can't be read.
pub type Cloth { pub readonly pace: Pace, pub readonly strips: List<Attempt> }
  claim @strips.size <= plan.size
  claim every i, strip in @strips { strip.model.size == plan[i].length }
  claim every i in 0..@strips.size { shortest_recipe(@strips[i].model).size == plan[i].steps }
  // Once a strip is sewn on, nothing changes it, or the time that it was studied for.
  claim every method {
    (old @strips).is_prefix_of(@strips) and (old @strips.is_empty() or @pace == old @pace)
  }

pub Cloth is Json

pub fn Cloth.new(pace: Pace) -> Cloth { Cloth { pace, strips: [] } }

// This is none once the cloth is finished.
pub fn Cloth.next_assignment(self) -> Assignment? { plan.get(@strips.size) }

pub fn Cloth.is_finished(self) -> Bool {
  claim result == (@strips.size == 9) and result == (@next_assignment() is none)

  @strips.size == plan.size
}

// Takes only a strip of the length and the number of steps that the plan asks for next.
pub fn Cloth.sew(edit self, attempt: Attempt) -> Bool {
  claim result == ((old self).next_assignment() is some(next) and meets(attempt.model, next))
  claim if result { @strips == old @strips + [attempt] } else { @strips == old @strips }
  claim @pace == old @pace

  assignment = @next_assignment() else return false
  if not meets(attempt.model, assignment) { return false }

  @strips.push(attempt)
  true
}

pub fn Cloth.set_pace(edit self, pace: Pace) {
  claim if old @strips.is_empty() { self == Cloth(pace) } else { identical(self, old self) }

  if @strips.is_empty() { @pace = pace }
}
