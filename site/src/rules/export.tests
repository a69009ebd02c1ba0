import ./compressor { Timing }
import ./curve { curve_of }

test "the settings give each stretch of the curve as a ratio" {
  curve = curve_of([(-80, -80), (-60, -60), (-40, -30), (-10, -20), (0, -20)])
  expect settings_in_words(Settings { curve, timing: Timing { attack: 5, release: 200 } }) == """
    Attack: 5 ms
    Release: 200 ms
    Curve:
      -80.0 dB in, -80.0 dB out
        then one to one
      -60.0 dB in, -60.0 dB out
        then expand 1:1.50
      -40.0 dB in, -30.0 dB out
        then compress 3.00:1
      -10.0 dB in, -20.0 dB out
        then limit
      0.0 dB in, -20.0 dB out
    """
}
