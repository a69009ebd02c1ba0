import ./compressor { Settings, Timing }
import ./curve { curve_of }
import ./recording { ana, ben, pause, recording_of }
import ./setup { first_guess }

test "the settings give each stretch of the curve as a ratio" {
  curve = curve_of([(-80, -80), (-60, -60), (-40, -30), (-10, -20), (0, -20)])
  settings = Settings { curve, timing: Timing { attack: 5, release: 200 } }
  expect settings_in_words(Setup { ..first_guess(), settings }) == """
    Attack: 5 ms
    Release: 200 ms
    Curve:
      -80.0 dB in, -80.0 dB out
        then one to one
      -60.0 dB in, -60.0 dB out
        then expand 1:1.50
      -40.0 dB in, -30.0 dB out
        then compress 3.00:1
      -10.0 dB in, -20.0 dB out
        then limit
      0.0 dB in, -20.0 dB out
    """
}

test "the switch adds a last line, which gives the ceiling" {
  var setup = first_guess()
  setup.limits.ceiling = -1250
  expect settings_in_words(Setup { ..setup, catches_peaks: true })
    == settings_in_words(setup) + "\nCatch peaks at -12.5 dB"
}

test "the download has a row for each reading, even one that would clip" {
  recording = recording_of([(ana, -3, 1), (pause, -120, 1), (ben, -30, 1)])
  expect csv.rows(levels_as_csv(recording, [125, -12_550, -2001]), ',').map(row => row.join("|"))
    == [
      "seconds|who|before_db|after_db",
      "0.000|Ana|-3.00|1.25",
      "0.010|pause|-120.00|-125.50",
      "0.020|Ben|-30.00|-20.01",
    ]
}
