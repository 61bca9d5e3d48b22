import test_tabs { css, open_tab }

with test_tabs

const factory_csv = """
  point,rising_celsius,rising_percent,falling_celsius,falling_percent
  1,30,25,28,25
  2,40,28,38,28
  3,54,54,52,54
  4,70,58,68,58
  5,85,100,83,100

  """

test "the table that's shown is the one that's copied and downloaded" {
  tab = open_tab("/")
  expect tab.texts(css("th")) == ["Point", "Rising °C", "Rising %", "Falling °C", "Falling %"]
  expect tab.texts(css("tbody tr"))
    == ["1 30 25 28 25", "2 40 28 38 28", "3 54 54 52 54", "4 70 58 68 58", "5 85 100 83 100"]
  tab.click("Copy")
  expect tab.copied() == factory_csv
  tab.click("Download")
  expect tab.downloads().map(file => file.text()) == [factory_csv]
}

test "a printout has the table alone" {
  tab = open_tab("/")
  expect tab.is_visible(css("#curve-plot")) and tab.is_visible("Print")
  tab.set_printing(true)
  expect tab.texts(css("tbody tr")).size == 5
  expect not tab.is_visible(css("#curve-plot")) and not tab.is_visible("Print")
}

test "an edit reaches the table, the copy and the download" {
  tab = open_tab("/")
  tab.press_in("Falling point 2", "shift+up")

  // All five numbers differ, so no two columns could change places unnoticed.
  expect tab.texts(css("tbody tr"))[1] == "2 40 28 38 33"
  tab.click("Copy")
  tab.click("Download")
  edited = factory_csv.replace("2,40,28,38,28", "2,40,28,38,33")
  expect tab.copied() == edited and tab.downloads()[0].text() == edited
}
