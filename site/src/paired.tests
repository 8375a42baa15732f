// Choosing a paired cloth, and weaving it.
import test_tabs { css }
import ./player { open_with_paired_strips, open_with_saved, saved_before_kinds }
import ./rules/sample { sample_attempts }

with test_tabs

test "cloths that were saved before there were kinds are cloths of nine" {
  begun = saved_before_kinds("quick", sample_attempts()[..3])
  whole = saved_before_kinds("steady", sample_attempts())
  tab = open_with_saved("\{\"cloth\":{begun},\"finished\":[{whole},{whole}]}")
  expect tab.is_visible("Strip 4 of 9") and tab.count(css("#unreadable")) == 0
  expect tab.texts(css("#totals")) == ["You've carried 35 of 36 blocks and 11 of 12 ideas."]
  expect tab.texts(css(".shelf span")) == List.filled(2, "89 of 108 blocks and 44 of 54 ideas")
}
