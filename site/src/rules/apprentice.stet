// Where the player is, what's on their loom, and the strip that they're trying to carry.
import ./cloth { Attempt, Cloth }
import ./dye { Strip }
import ./guide { Guide, guide_to }
import ./lesson { Lesson }
import ./loom { Loom }
import ./unfinished { Progress }

// A stage holds all that the page may draw of the weaver's strip.
pub type Stage =
  | ready
  | studying(model: Strip, guide: Guide?)
  | crossing(length: Int)
  | weaving(length: Int)
  | reviewing(Attempt)
  | practicing(Lesson)
  | looking_back(Cloth)

// The model is private, so other files see it only through the stage, or by handing in an answer.
pub type Apprentice {
  pub readonly stage: Stage,
  pub readonly loom: Loom,
  pub readonly is_guided: Bool,
  model: Strip,
}
  claim if @stage is :studying(shown, guide) {
    shown == @model and (if @is_guided { guide == guide_to(@model) } else { guide is none })
  }
  claim if @stage is :crossing(length) | :weaving(length) { length == @model.size }
  // Nothing is woven until the player has crossed the courtyard.
  claim if @stage is :studying(_, _) | :crossing(_) {
    @loom.blocks.is_empty() and @loom.room == @model.size + 2
  }
  // There's no second look at a strip, and no going back to it once it's been handed in.
  claim every method except [study] {
    @model == old @model
      and @is_guided == old @is_guided
      and (if @stage is :studying(_, _) { old @stage is :studying(_, _) })
      and (if @stage is :crossing(_) { old @stage is :studying(_, _) | :crossing(_) })
      and (if @stage is :weaving(_) { old @stage is :crossing(_) | :weaving(_) })
  }

pub fn Apprentice.new() -> Apprentice {
  Apprentice { stage: :ready, loom: Loom(0), is_guided: false, model: [] }
}

pub fn Apprentice.study(edit self, model: Strip, is_guided: Bool) {
  claim @stage is :studying(shown, guide) and shown == model and (guide is not none) == is_guided

  guide: Guide? = if is_guided { guide_to(model) } else { none }
  self = Apprentice { stage: :studying(model, guide), loom: Loom(model.size), is_guided, model }
}

pub fn Apprentice.cross(edit self) {
  claim if old @stage is :studying(_, _) {
    @stage is :crossing(_)
  } else {
    identical(self, old self)
  }

  if @stage is :studying(_, _) { @stage = :crossing(@model.size) }
}

pub fn Apprentice.sit_down(edit self) {
  claim if old @stage is :crossing(_) {
    @stage is :weaving(_) and @loom == old @loom
  } else {
    identical(self, old self)
  }

  if @stage is :crossing(length) { @stage = :weaving(length) }
}

// Does nothing unless the player is sitting at the loom.
pub fn Apprentice.set_loom(edit self, loom: Loom) {
  claim @stage == old @stage
  claim if @stage is :weaving(_) | :practicing(_) { @loom == loom } else { @loom == old @loom }

  if @stage is :weaving(_) | :practicing(_) { @loom = loom }
}

// The answer is the blocks on the loom, and the model is the strip as it was studied.
pub fn Apprentice.hand_in(edit self, noticed: Bool) -> Attempt? {
  claim (result is not none) == (old @stage is :weaving(_))
  claim if result is some(attempt) {
    attempt == Attempt { model: @model, answer: old @loom.blocks, noticed, is_guided: @is_guided }
      and @stage == :reviewing(attempt)
  } else {
    identical(self, old self)
  }

  if @stage is not :weaving(_) { return none }

  attempt = Attempt { model: @model, answer: @loom.blocks, noticed, is_guided: @is_guided }
  @stage = :reviewing(attempt)
  attempt
}

pub fn Apprentice.practice(edit self, lesson: Lesson) {
  claim @stage == :practicing(lesson) and @loom.blocks.is_empty()

  @stage = :practicing(lesson)
  @loom = Loom(lesson.model().size)
}

pub fn Apprentice.look_back(edit self, cloth: Cloth) { @stage = :looking_back(cloth) }

pub fn Apprentice.move_on(edit self) { @stage = :ready }

// Takes the player on to where a kept strip has got to, and never back.
pub fn catch_up(edit apprentice: Apprentice, progress: Progress) {
  claim apprentice.model == old apprentice.model
    and apprentice.is_guided == old apprentice.is_guided
  claim if progress is :studying(_) {
    identical(apprentice, old apprentice)
  } else {
    apprentice.stage is not :studying(_, _)
  }

  claim if progress is :weaving(loom)
      and old apprentice.stage is :studying(_, _) | :crossing(_) | :weaving(_) {
    apprentice.stage is :weaving(_) and apprentice.loom == loom
  }

  if progress is :studying(_) { return }

  apprentice.cross()
  :weaving(loom) = progress else return
  apprentice.sit_down()
  apprentice.set_loom(loom)
}
