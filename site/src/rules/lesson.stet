// Three strips to copy while they're in plain sight, one for each way of copying a group.
import ./dye { Strip }

pub table Lesson | title: Str | hint: Str {
  repeat         | "Repeat"   | "Lay gold, green and red, and then press Repeat three times."
  reverse        | "Reverse"  | "Lay the first five blocks. Pick the red one on your loom to start the group there, and press Reverse."
  recolor        | "Recolor"  | "Lay the first three blocks. Recolor them with blue in place of red, and then Reverse all six."
}

pub fn Lesson.model(self) -> Strip {
  match self {
    :repeat => [:gold, :green, :red, :gold, :green, :red, :gold, :green, :red, :gold, :green, :red]
    :reverse => [:black, :gold, :red, :green, :blue, :blue, :green, :red]
    :recolor => [
      :gold, :red, :black, :gold, :blue, :black, :black, :blue, :gold, :black, :red, :gold,
    ]
  }
}

pub fn Lesson.next(self) -> Lesson? { Lesson.all.get(Int(self) + 1) }
