test "names sort in small letters and without accents, character by character" {
  in_order: List<Text> = [
    "'t Hart", "4 Seizoenen", "Aker", "de Jong", "De-Bruin", "Dekker", "Elan", "Élan", "élan",
    "Elzen", "Işık", "Ivo", "van Dam", "Zon", "Ørsted",
  ]
  expect in_order.reversed().sorted_by(name => sort_key(name)) == in_order
}
