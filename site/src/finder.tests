import json
import test_tabs { css, open_tab, wait }
import ./heat { Machine }
import ./plain_model
import ./presets { Preset }
import ./workload { Load }
import ./steps {
  Step, aim, ceiling_field, enter, factory_rows, figure, find, find_button, has_tick, headline,
  notice_count, notices, open_with, perform, report_warnings, says_searching, set_speed, table_rows,
  widen_button,
}

with test_tabs

const first_find = "Found a quiet table: 20% at rest, 55% when busy."
const as_quiet = "Your table is already as quiet."

test "Find replaces both curves in one step, and has nothing to add the second time" {
  set_time_limit(120s)
  tab = open_tab("/")
  find(tab)
  expect notices(tab, "success") == [first_find]
  expect table_rows(tab) == ["1 75 20 65 20", "2 85 55 75 55", "3 90 55 80 55", "4 95 100 85 100"]
  expect figure(tab, "Peak temperature") == "90 °C" and figure(tab, "Time spent loud") == "None"
  expect has_tick(tab)
  expect tab.is_visible("4 of 8 points. Every entry is off, or at least 20%.")
  find(tab)
  expect notices(tab, "info") == [as_quiet]
  tab.click("Undo")
  expect table_rows(tab) == factory_rows and tab.is_disabled("Undo")
}

test "Find warns of the noise that a low ceiling costs, and keeps a table that beats its own" {
  set_time_limit(120s)
  tab = open_tab("/")
  tab.click("Plateaus")
  enter(tab, ceiling_field, "85")
  find(tab)
  expect notices(tab, "warning") == [
    "Found a quiet table: 20% at rest, 70% when busy. Time spent loud rose from 34 min to 2 h 58 min.",
  ]
  expect figure(tab, "Peak temperature") == "84 °C"
  set_speed(tab, "Falling point 3", "69")
  find(tab)
  expect notices(tab, "info") == [as_quiet] and table_rows(tab)[2] == "3 85 69 75 69"
}

test "Find improves on a table that passes, with a speed just short of loud" {
  set_time_limit(120s)
  tab = open_tab("/")
  tab.click("Plateaus")

  // With no Enter, it's the press on Find that enters the ceiling.
  tab.type(ceiling_field, "89")
  find(tab)
  expect notices(tab, "success") == ["Found a quiet table: 20% at rest, 59% when busy."]
  expect figure(tab, "Time spent loud") == "None"
}

test "Find leaves out rows to fit a limit of 3 or 2" {
  set_time_limit(120s)
  (limit, resting, rows) = each(
    ("3", 33, "1 65 33 55 33, 2 80 45 70 45, 3 85 100 75 100"),
    ("2", 45, "1 80 45 70 45, 2 85 100 75 100"),
  )
  tab = open_tab("/")
  enter(tab, "Chip's full power (W)", "65")
  enter(tab, ceiling_field, "80")
  enter(tab, "Stall speed", "33")
  enter(tab, "Point limit", limit)
  find(tab)
  expect table_rows(tab).join(", ") == rows
  expect notices(tab, "success") == ["Found a quiet table: {resting}% at rest, 45% when busy."]
}

test "a ceiling that full speed can't meet changes nothing, and one degree more is met" {
  set_time_limit(120s)
  tab = open_tab("/")
  enter(tab, ceiling_field, "76")
  find(tab)
  expect notices(tab, "warning") == ["Even at full speed the chip reaches 77 °C."]
  expect table_rows(tab) == factory_rows
  tab.click("Undo")
  expect tab.value(ceiling_field) == "90" and tab.is_disabled("Undo")
  enter(tab, ceiling_field, "77")
  find(tab)
  expect table_rows(tab)
    == ["1 62 20 47 20", "2 72 100 57 100", "3 77 100 62 100", "4 82 100 67 100"]
}

test "a weak chip needs no fan, and no fan is enough for a strong one" {
  set_time_limit(120s)
  tab = open_tab("/")
  enter(tab, "Chip's full power (W)", "10")
  find(tab)
  expect notices(tab, "success") == ["Found a quiet table: 0% at rest, 0% when busy."]
  expect figure(tab, "Peak temperature") == "68 °C"
  enter(tab, "Chip's full power (W)", "250")
  expect headline(tab) == "The chip overheats"
  expect report_warnings(tab).map(it => it.starts_with("Too hot")) == [true]
  find(tab)
  expect notices(tab, "warning") == ["Even at full speed the chip reaches 100 °C."]
}

test "Cancel ends a search with no result, and another can then be run" {
  set_time_limit(120s)
  tab = open_tab("/")
  tab.click(find_button)
  expect says_searching(tab)
  tab.click("Cancel")
  expect not says_searching(tab) and not tab.is_visible("Cancel")
  wait(1s)
  expect table_rows(tab) == factory_rows and notice_count(tab) == 0
  find(tab)
  expect notices(tab, "success") == [first_find]
}

test "a change to the room, in this tab or another, ends the search for good" {
  set_time_limit(120s)
  (tab, other) = (open_tab("/"), open_tab("/"))
  enter(tab, ceiling_field, "77")
  tab.click(find_button)
  expect says_searching(tab)
  enter(each(tab, other), "Room (°C)", "30")
  expect not says_searching(tab)
  wait(1s)
  expect notice_count(tab) == 0
  wait(1h)
  expect table_rows(tab) == factory_rows and table_rows(other) == factory_rows
}

test "any other change to the setup ends the search, even if it's undone at once" {
  set_time_limit(120s)

  // With two rows there are few tables, so each search is cheap.
  tab = open_with(Setup { curves: Preset.factory.curves(20, 2) })
  for button in ["02:00, Idle", "03:00, Idle", "Undo"] { tab.click(button) }
  edits: List<Step> = [
    :click("Redo"),
    :click("Undo"),
    :click("Plateaus"),
    :click(widen_button),
    :click("04:00, Idle"),
    :enter("Stall speed", "21"),
    :enter("Point's temperature", "70"),
    :enter("Fan is loud from (%)", "45"),
    :enter(ceiling_field, "85"),
  ]
  for step in edits {
    tab.click(find_button)
    expect says_searching(tab)
    perform(tab, step)
    expect not says_searching(tab)
    tab.click(if step == :click("Undo") { "Redo" } else { "Undo" })
    wait(1s)
    expect table_rows(tab) == ["1 30 25 28 25", "2 85 100 83 100"]
  }
}

test "beginning a drag ends the search, even if the drag is dropped" {
  set_time_limit(120s)
  tab = open_tab("/")
  tab.click(find_button)
  aim(tab, 54.0, 54.0)
  expect says_searching(tab)
  tab.pointer_down()
  expect not says_searching(tab)
  tab.press("escape")
  tab.pointer_up()
  wait(1s)
  expect table_rows(tab) == factory_rows and notice_count(tab) == 0
}

test "Find in the middle of a drag drops it, so that letting go can't spoil the table" {
  set_time_limit(120s)
  tab = open_tab("/")
  aim(tab, 54.0, 54.0)
  tab.pointer_down()
  aim(tab, 54.0, 30.0)
  tab.press_in(find_button, "enter")
  expect table_rows(tab) == factory_rows
  tab.pointer_up()
  wait(1s)
  expect notices(tab, "success") == [first_find] and has_tick(tab)
}

test "a search goes on through a second Find, and through all that leaves the setup alone" {
  set_time_limit(120s)
  tab = open_tab("/")
  for button in [find_button, find_button, "Factory", "Rising", "Play", "Download"] {
    tab.click(button)
    expect says_searching(tab)
  }

  wait(1s)
  expect notices(tab, "success") == [first_find] and notice_count(tab) == 1
}

test "if two tabs search at once, the first table that goes in ends the other search" {
  set_time_limit(120s)
  (first, second) = (open_tab("/"), open_tab("/"))
  first.click(find_button)
  wait(5ms)
  second.click(find_button)
  expect says_searching(first) and says_searching(second)
  wait(1s)
  expect notices(first, "success") == [first_find] and notice_count(second) == 0
  expect table_rows(second) == table_rows(first)
}

test "a winner doesn't replace a save that its tab hasn't heard of" {
  set_time_limit(120s)
  tab = open_tab("/")
  tab.click(find_button)
  newer = json.encode(Setup { machine: Machine { room: 30 } })
  tab.store(:local, "setup", newer, is_heard: false)
  wait(1s)
  expect tab.stored(:local, "setup") == newer and table_rows(tab) == factory_rows
  expect tab.is_visible("Another tab had changed the setup. Here it is, so try that again.")
  expect notice_count(tab) == 1
}

test "the page searches with the owner's own fan, computer and day" {
  set_time_limit(120s)
  given = Setup {
    curves: Preset.plateaus.curves(33, 2),
    machine: Machine { watts: 150, cooler: :twin_tower, room: 18 },
    day: List.filled_by(24, hour => if hour < 3 { Load.office } else { Load.idle }),
    loud: 65,
    ceiling: 60,
  }

  :found(plan) = plain_model.search(given, workload.demand(given.day)) else panic("it finds one")
  tab = open_with(given)
  find(tab)
  expect notices(tab, "success")
    == ["Found a quiet table: {plan.busy}% at rest, {plan.busy}% when busy."]
}

test "a rise in the time spent loud is given as from none" {
  set_time_limit(120s)
  tab = open_tab("/")
  set_speed(tab, "Falling point 5", "50")
  enter(tab, ceiling_field, "85")
  find(tab)
  expect notices(tab, "warning") == [
    "Found a quiet table: 20% at rest, 70% when busy. Time spent loud rose from none to 2 h 58 min.",
  ]
}

test "Find stays under the pointer when a new ceiling brings a warning, or a search begins" {
  set_time_limit(120s)
  tab = open_tab("/")
  tab.resize(each(1280, 390), 1400)
  before = tab.bounding_box(find_button)
  enter(tab, ceiling_field, "81")
  expect report_warnings(tab).size == 1 and tab.bounding_box(find_button) == before
  enter(tab, ceiling_field, "95")
  tab.click(find_button)
  expect says_searching(tab) and tab.bounding_box(find_button) == before
}
