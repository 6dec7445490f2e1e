import ./samples { cut_across, on_small_crop, small_crop }

expect outcomes(on_small_crop([])).is_empty()

test "each outcome has the other half's harvest, and its own half's sheaves" {
  both = outcomes(cut_across(small_crop()))
  expect both.map(it => (it.half, it.harvest.pay(:poppy), it.kept_sheaves.size))
    == [(:left, 40, 3), (:right, 80, 4)]
}
