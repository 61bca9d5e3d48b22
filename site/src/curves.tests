import json
import ./samples { row, three_rows }

test "rows that break a rule make no curves" {
  first = row((40, 30), (35, 30))
  expect Curves.from_rows([first, row((60, 50), (55, 50))]) is not none
  expect Curves.from_rows([first]) is none
  expect Curves.from_rows([first, first]) is none
  expect Curves.from_rows([first, row((60, 20), (55, 50))]) is none
  expect Curves.from_rows([first, row((60, 50), (55, 49))]) is none
  expect Curves.from_rows([first, row((60, 50), (61, 50))]) is none
}

test "saved curves that break a rule aren't read" {
  saved = json.encode(three_rows())
  expect json.try_decode<Curves>(saved) == three_rows()
  (good, bad) = each(
    (`"stall":0`, `"stall":31`),
    (`"limit":20`, `"limit":2`),
    (`"percent":40`, `"percent":29`),
    (`"degrees":50`, `"degrees":50.5`),
    (`"degrees":50`, `"degrees":85`),
  )
  expect json.try_decode<Curves>(saved.replace(good, bad)) is none
}
