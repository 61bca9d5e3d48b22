import test_tabs { open_tab }

test "the fan is heard only while Listen is on and the day is playing" with test_tabs {
  tab = open_tab("/")

  // This moves the test to Chromium, which has Web Audio.
  tab.set_reduced_motion(true)
  tab.type("Time of day", "0")
  for (button, speed) in [("Listen", "25"), ("Pause", "0"), ("Play", "25"), ("Listen", "0")] {
    tab.click(button)
    expect tab.attribute("Listen", "data-heard-speed") == speed
  }
}
