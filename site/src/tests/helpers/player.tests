// What a player does and sees, for the page's tests.
import test_tabs { BrowserTab, css, wait }
import ../../rules/dye { Dye }
import ../../rules/step { Step }
import ../../views/words { describe_dyes }

// Reads the blocks that are drawn in an element, each of which is a child of it or inside one.
pub fn drawn(tab: BrowserTab, within: Str) -> List<Dye> {
  var blocks = List<Dye>()
  for place in 1..=tab.count(css("{within} > *")) {
    child = "{within} > :nth-child({place})"
    block = css("{child}[data-dye], {child} [data-dye]")
    if tab.count(block) == 0 { continue }

    name = tab.attribute(block, "data-dye") else panic("it was found by its dye")
    blocks.push(Dye.from_name(name) else panic("there's no such dye"))
  }

  blocks
}

pub fn walk_to_loom(tab: BrowserTab) {
  wait(1s)
  tab.click("Cross the courtyard")
  wait(3s)
}

// Studies the next strip and walks to the loom. Returns the strip.
pub fn carry(tab: BrowserTab) -> List<Dye> {
  tab.click("Uncover the strip")
  model = drawn(tab, "#model .warp")
  walk_to_loom(tab)
  model
}

pub fn lay(tab: BrowserTab, blocks: [Dye]) {
  for dye in blocks { tab.click(dye.label) }
}

pub fn on_loom(tab: BrowserTab) -> List<Dye> { drawn(tab, "#loom .warp") }

pub fn hand_in(tab: BrowserTab, noticed: Bool = true) {
  tab.click("Finish the strip")
  tab.click(if noticed { "Yes, I saw how it was made" } else { "No, I went block by block" })
}

// Weaves a recipe with the buttons that copy a group.
pub fn follow(tab: BrowserTab, recipe: [Step]) {
  for step in recipe {
    woven = on_loom(tab)
    start = woven.size - step.group_size()
    if step is not :block(_) { tab.click(css("#loom .warp > :nth-child({start + 1})")) }
    match step {
      :block(dye) => tab.click(dye.label)
      :repeat(_, times) => for _ in 0..times { tab.click("Repeat") }
      :reverse(_) => tab.click("Reverse")
      :recolor(_, one, other) => {
        (from, to) = if woven[start..].has(one) { (one, other) } else { (other, one) }
        tab.click("Recolor")
        tab.click("Change {from.name}")
        tab.click(describe_dyes(woven[start..], from, to))
      }
    }
  }
}

// Opens a cloth on the shelf, counting from 1.
pub fn look_back(tab: BrowserTab, place: Int) { tab.click(css(".shelf button:nth-child({place})")) }
