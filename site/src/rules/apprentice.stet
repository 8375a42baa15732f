// Where the player is, what's on their loom, and the strip that they're trying to carry.
import ./cloth { Attempt, Cloth }
import ./dye { Strip }
import ./lesson { Lesson }
import ./loom { Loom }

// A stage holds all that the page may draw of the weaver's strip.
pub type Stage =
  | ready
  | studying(model: Strip)
  | crossing(length: Int)
  | weaving(length: Int)
  | reviewing(Attempt)
  | practicing(Lesson)
  | looking_back(Cloth)

// The model is private, so other files see it only through the stage, or by handing in an answer.
pub type Apprentice { pub readonly stage: Stage, pub readonly loom: Loom, model: Strip }
  claim if @stage is :studying(shown) { shown == @model }
  claim if @stage is :crossing(length) | :weaving(length) { length == @model.size }
  // Nothing is woven until the player has crossed the courtyard.
  claim if @stage is :studying(_) | :crossing(_) {
    @loom.blocks.is_empty() and @loom.room == @model.size + 2
  }
  // There's no second look at a strip, and no going back to it once it's been handed in.
  claim every method except [study] {
    @model == old @model
      and (if @stage is :studying(_) { old @stage is :studying(_) })
      and (if @stage is :crossing(_) { old @stage is :studying(_) | :crossing(_) })
      and (if @stage is :weaving(_) { old @stage is :crossing(_) | :weaving(_) })
  }

pub fn Apprentice.new() -> Apprentice { Apprentice { stage: :ready, loom: Loom(0), model: [] } }

pub fn Apprentice.study(edit self, model: Strip) {
  claim @stage == :studying(model)

  self = Apprentice { stage: :studying(model), loom: Loom(model.size), model }
}

pub fn Apprentice.cross(edit self) {
  claim if old @stage is :studying(_) { @stage is :crossing(_) } else { identical(self, old self) }

  if @stage is :studying(_) { @stage = :crossing(@model.size) }
}

pub fn Apprentice.sit_down(edit self) {
  claim if old @stage is :crossing(_) {
    @stage is :weaving(_) and @loom == old @loom
  } else {
    identical(self, old self)
  }

  if @stage is :crossing(length) { @stage = :weaving(length) }
}

// Does nothing unless the player is sitting at the loom.
pub fn Apprentice.set_loom(edit self, loom: Loom) {
  claim @stage == old @stage
  claim if @stage is :weaving(_) | :practicing(_) { @loom == loom } else { @loom == old @loom }

  if @stage is :weaving(_) | :practicing(_) { @loom = loom }
}

// The answer is the blocks on the loom, and the model is the strip that was studied.
pub fn Apprentice.hand_in(edit self, noticed: Bool) -> Attempt? {
  claim (result is not none) == (old @stage is :weaving(_))
  claim if result is some(attempt) {
    attempt == Attempt { model: @model, answer: old @loom.blocks, noticed }
      and @stage == :reviewing(attempt)
  } else {
    identical(self, old self)
  }

  if @stage is not :weaving(_) { return none }

  attempt = Attempt { model: @model, answer: @loom.blocks, noticed }
  @stage = :reviewing(attempt)
  attempt
}

pub fn Apprentice.practice(edit self, lesson: Lesson) {
  claim @stage == :practicing(lesson) and @loom.blocks.is_empty()

  @stage = :practicing(lesson)
  @loom = Loom(lesson.model().size)
}

pub fn Apprentice.look_back(edit self, cloth: Cloth) { @stage = :looking_back(cloth) }

pub fn Apprentice.move_on(edit self) { @stage = :ready }
