import test_tabs { css, open_tab }

test "the help's wheel follows its slider, and leaves the camera alone" with test_tabs {
  tab = open_tab("/")
  tab.click("How it works")
  expect tab.texts(css("output")) == ["Gap 9. Turns 9 steps, which looks like −1."]
  tab.type("Gap between frames", "5")
  expect tab.texts(css("output")) == ["Gap 5. Turns 5 steps, which is a tie."]
  tab.click("Close")
  expect tab.is_checked("Gap 1")
}

test "the help says that Back restores a finished film" with test_tabs {
  tab = open_tab("/")
  tab.click("How it works")
  expect tab.has_text(css("li", showing: "Cut a finished film"), "Back button restores it")
}

test "the help says where the workshop is" with test_tabs {
  tab = open_tab("/")
  tab.click("How it works")
  expect tab.has_text(css("li", showing: "workshop"), "Make a scene, in Scenes")
}
