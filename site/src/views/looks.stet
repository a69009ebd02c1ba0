// Each speaker and each kind of flag looks the same all over the page. The colors are in style.css.
import icons { Icon }
import ../rules/flags { Fault }
import ../rules/recording { Mark }

const voice_classes: List<Literal> = [
  "voice-1", "voice-2", "voice-3", "voice-4", "voice-5", "voice-6",
]

pub fn class_of(mark: Mark) -> Literal {
  match mark {
    :pause => "pause"
    :speech(speaker) => voice_classes[speaker % voice_classes.size]
  }
}

pub view FaultIcon(fault: Fault) {
  match fault {
    :swallowed => <Icon name={icons.scissors}/>
    :hiss => <Icon name={icons.wind}/>
    :peak => <Icon name={icons.zap}/>
  }
}
