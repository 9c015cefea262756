import ./refusal { Refusal }
import ./samples { bought_out, march }

test "a buyout is charged on the first and last day of a period, and not outside it" {
  entries = [1, 2, 8, 9].map(day => bought_out(day, day, "B", "A"))
  listed = charges(entries, march(2), march(8))
  expect listed.map(buyout => buyout.slip) == ["B2", "B8"]
  expect total(listed, rent: 0.75) == 850.75
}

test "an amount or a total that would overflow is refused" {
  (count, rent) = each((1 << 60, 0), (1, Int.max_value()))
  listed = charges([bought_out(2, count, "B", "A")], march(2), march(8))
  expect total(listed, Euro.units(rent)) fails Refusal {
    reason: "the buyouts are too large to add up",
  }
}
