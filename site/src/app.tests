import test_tabs { css, open_tab }

with test_tabs

test "each conversation is plotted with its own speakers" {
  tab = open_tab("/")
  expect tab.texts(css(".legend li")) == ["Before", "Maya", "Theo", "Pauses"]
  tab.type("Conversation", "Three friends, one loud")
  expect tab.texts(css(".legend li")) == ["Before", "Maya", "Priya", "Gus", "Pauses"]
  expect tab.count(css(".after")) == 4
}
