// All that the host chooses, as one value that can be saved and undone.
import json { Json }
import ./compressor { Settings, Timing }
import ./curve { Curve, Point }
import ./level { db }
import ./limits { Limits }

// `catches_peaks` is kept apart from the settings, which are what a suggestion replaces.
pub data Setup { settings: Settings, limits: Limits, catches_peaks: Bool = false }

Setup is Json

// The page opens on a plausible guess, which shows both what a compressor mends and what it spoils.
pub fn first_guess() -> Setup {
  corners = [(-80, -70), (-60, -42), (-40, -27), (-20, -17), (0, -12)]
  points = corners.map(((input, output)) => Point { input: input * db, output: output * db })
  curve = Curve.through(points) else panic("the corners are in order")
  Setup {
    settings: Settings { curve, timing: Timing { attack: 10, release: 500 } },
    limits: Limits { ceiling: -6 * db, noise: -50 * db },
  }
}
