import ./harvest { count_owned, sheaf }

expect mirrored(sheaf(:poppy, 2, 1, :north)) == sheaf(:cornflower, 2, 4, :south)
expect mirrored(sheaf(:cornflower, 6, 0, :east)) == sheaf(:poppy, 6, 5, :east)
expect sow(1) != sow(2)

test "each farmer has sixteen sheaves, one to a square, mirroring the rival's" (
  number: FieldNumber,
) {
  sheaves = sow(number)
  expect count_owned(sheaves, :poppy) == 16 and count_owned(sheaves, :cornflower) == 16
  expect Set.of(sheaves.map(it => (it.wedge.column, it.wedge.row))).size == 32
  expect sheaves.all(it => sheaves.has(mirrored(it)))
}
