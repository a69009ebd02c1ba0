// Each speaker has one color all over the page. The classes are in style.css.
import ../rules/recording { Mark }

const voice_classes: List<Literal> = [
  "voice-1", "voice-2", "voice-3", "voice-4", "voice-5", "voice-6",
]

pub fn class_of(mark: Mark) -> Literal {
  match mark {
    :pause => "pause"
    :speech(speaker) => voice_classes[speaker % voice_classes.size]
  }
}
