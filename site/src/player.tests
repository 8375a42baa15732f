// What a player does and sees, for the page's tests.
import test_tabs { BrowserTab, css, wait }
import ./rules/dye { Dye }

// Reads the blocks that are drawn in an element, each of which is a child of it or inside one.
pub fn drawn(tab: BrowserTab, within: Str) -> List<Dye> {
  var blocks = List<Dye>()
  for place in 1..=tab.count(css("{within} > *")) {
    child = "{within} > :nth-child({place})"
    block = css("{child}[data-dye], {child} [data-dye]")
    if tab.count(block) == 0 { continue }

    name = tab.attribute(block, "data-dye") else panic("it was found by its dye")
    blocks.push(Dye.from_name(name) else panic("there's no such dye"))
  }

  blocks
}

// Studies the next strip and walks to the loom. Returns the strip.
pub fn carry(tab: BrowserTab) -> List<Dye> {
  tab.click("Uncover the strip")
  model = drawn(tab, "#model .warp")
  wait(1s)
  tab.click("Cross the courtyard")
  wait(3s)
  model
}

pub fn lay(tab: BrowserTab, blocks: [Dye]) {
  for dye in blocks { tab.click(dye.label) }
}

pub fn on_loom(tab: BrowserTab) -> List<Dye> { drawn(tab, "#loom .warp") }
