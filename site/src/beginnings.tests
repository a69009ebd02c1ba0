// What the page says of a word's beginning, when the readings don't divide its 60 ms.
import test_tabs { css }
import ./helpers/steps { open_with_curve, use_readings }

with test_tabs

test "each reading counts for as much of a beginning as it covers" {
  tab = open_with_curve([(-80, -70), (-40, -30), (0, -30)], attack: 10)
  tab.type("Lets go in", "0")
  var found = List<List<Text>>()
  for step in [40, 33, 20] {
    use_readings(tab, "-2 Ana\n-36 -36 Ben", step: step)
    found.push(tab.texts(css("#flags tbody tr:has(.swallowed)")))
  }

  expect found == [
    [],
    ["0:00.03 Swallowed beginning A word from Ben begins 4.2 dB too quietly"],
    ["0:00.02 Swallowed beginning A word from Ben begins 8.6 dB too quietly"],
  ]
}
