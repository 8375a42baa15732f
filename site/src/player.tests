// What a player does and sees, for the page's tests.
import test_tabs { BrowserTab, css }
import ./rules/dye { Dye }

// Reads the blocks that are drawn in an element, each of which is a child of it or inside one.
pub fn drawn(tab: BrowserTab, within: Str) -> List<Dye> {
  var blocks = List<Dye>()
  for place in 1..=tab.count(css("{within} > *")) {
    child = "{within} > :nth-child({place})"
    block = css("{child}[data-dye], {child} [data-dye]")
    if tab.count(block) == 0 { continue }

    name = tab.attribute(block, "data-dye") else panic("it was found by its dye")
    blocks.push(Dye.from_name(name) else panic("there's no such dye"))
  }

  blocks
}
