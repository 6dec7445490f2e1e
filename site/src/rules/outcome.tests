import ./grid { Heading }
import ./samples { small_crop, steered }

expect outcomes(Game(small_crop(), :sudden_stop)).is_empty()

test "each outcome has the other half's harvest, and its own half's sheaves" {
  both = outcomes(steered(small_crop(), [Heading.east; 7]))
  expect both.map(it => (it.half, it.harvest.pay(:poppy), it.kept_sheaves.size))
    == [(:left, 40, 3), (:right, 80, 4)]
}
