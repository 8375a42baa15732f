// The page's words for a pattern say only how it's made, and never give it a name or a meaning.
import ../rules/dye { Dye }

pub fn describe_dyes(group: [Dye], one: Dye, other: Dye) -> Text {
  if not group.has(other) { return "{other.name} in place of {one.name}" }
  if not group.has(one) { return "{one.name} in place of {other.name}" }

  "{one.name} and {other.name} swapped"
}
