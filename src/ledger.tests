import ./refusal { Refusal }
import ./samples { bought_out, march, no_renames, trolleys }

test "entries are played in order of date, up to the day that's asked for" {
  entries = [trolleys(3, 4, :handover("A", "B")), trolleys(2, 10, :purchase("A"))]
  var ledger = Ledger.on(entries, march(2), no_renames)
  expect ledger.pools["trolley"].on_hand("B") == 0

  for day in [3, 3, 1, 9] {
    ledger.advance(entries, march(day))
    expect ledger.pools["trolley"].on_hand("B") == 4
  }
}

test "nobody may end a day with less than nothing" {
  verify([trolleys(2, 4, :handover("A", "B")), trolleys(2, 4, :purchase("A"))], no_renames)
  bought_too_late = [trolleys(2, 4, :handover("A", "B")), trolleys(3, 4, :purchase("A"))]
  expect verify(bought_too_late, no_renames) fails Refusal {
    reason: "A would end 2026-03-02 with -4 trolley on hand",
  }

  expect verify([trolleys(2, 1, :loss("A"))], no_renames) fails Refusal { .. }
}

test "counts that would overflow are refused" {
  most = trolleys(2, Int.max_value(), :purchase("A"))
  verify([most], no_renames)
  expect verify([most, trolleys(3, 1, :purchase("B"))], no_renames) fails Refusal {
    reason: "with slip S3, the counts are too large to add up",
  }
}

test "a buyout follows its day's other slips, though it was recorded before them" {
  entries: List<Entry> = [
    bought_out(2, 3, "B", "A"),
    trolleys(2, 4, :purchase("A")),
    trolleys(2, 4, :handover("A", "B")),
  ]
  held = Ledger.on(entries, march(2), no_renames).pools["trolley"].holdings()
  expect (held["B"].on_hand, held["B"].borrowed, held["B"].net(), held["A"].net()) == (4, 1, 3, 1)
  expect verify(entries + [trolleys(2, 2, :handover("B", "A"))], no_renames) fails Refusal {
    reason: "slip B2, of 2026-03-02, would buy out 3 trolley when B owes A 2",
  }
}
