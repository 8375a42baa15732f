import ./letters { strip }
import ./sample { loom_of }

test "each repeat adds one more copy of the same group" {
  var loom = loom_of(12, "KYG")
  loom.start_group_at(1)
  for _ in 0..2 { loom.weave(:repeat(loom.group_size(), 1)) }
  expect loom.blocks == strip("K YG YG YG")
}

test "a reversal joins the group, ready to be repeated with it" {
  var loom = loom_of(12, "YGR")
  loom.weave(:reverse(loom.group_size()))
  loom.weave(:repeat(loom.group_size(), 1))
  expect loom.blocks == strip("YGRRGY YGRRGY")
}

test "a copy that doesn't fit is refused whole" {
  var loom = loom_of(12, "YGRBKWYG")
  loom.weave(:reverse(7))
  expect loom.blocks.size == 8
  loom.weave(:reverse(6))
  expect loom.blocks.size == 14
}

test "unpicking the last of a group makes the whole strip the group" {
  var loom = loom_of(12, "YGR")
  loom.start_group_at(2)
  loom.unpick()
  expect loom.blocks == strip("YG") and loom.group_size() == 2
}
