import ./grid { Side }

pub fn sheaf(owner: Farmer, column: Int, row: Int, side: Side) -> Sheaf {
  Sheaf { wedge: Wedge { column, row, side }, owner }
}

fn three_sheaves(price: Price, cutter: Farmer?) -> Harvest {
  sheaves: List<Sheaf> = [
    sheaf(:poppy, 0, 0, :north), sheaf(:poppy, 1, 0, :north), sheaf(:cornflower, 2, 0, :north),
  ]
  Harvest { land: Set.of(sheaves.map(it => it.wedge)), sheaves, price, cutter }
}

test "the cutter's own sheaves pay double, and nobody else's do" {
  expect Farmer.all.map(farmer => three_sheaves(5, :poppy).pay(farmer)) == [20, 5]
  expect Farmer.all.map(farmer => three_sheaves(5, :cornflower).pay(farmer)) == [10, 10]
  expect Farmer.all.map(farmer => three_sheaves(5, none).pay(farmer)) == [10, 5]
}

test "a sale lowers the price by one coin, but never to nothing" {
  expect three_sheaves(5, :poppy).next_price() == 4
  expect three_sheaves(1, :poppy).next_price() == 1
  expect Harvest { ..three_sheaves(5, :poppy), sheaves: [] }.next_price() == 5
}
