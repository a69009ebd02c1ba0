// The strip under the plot that says who's speaking, and what they say if that's known.
import ./recording { Mark, Recording, second }
import ./span { Span }

pub data Caption { key start: Int, end: Int, mark: Mark, text: Text }

// A view that's shorter than this has room for each word under its own sound.
const word_by_word_length = 5 * second

pub fn captions(recording: Recording, span: Span) -> List<Caption> {
  length = recording.duration_of(span)
  is_word_by_word = not recording.words.is_empty() and length <= word_by_word_length
  all = if is_word_by_word { words_of(recording) } else { turns_of(recording) }

  // One that's under a hundredth of the plot would be too narrow to see.
  all.filter(it => span.overlaps(it.start, it.end) and (it.end - it.start) * 100 >= span.size())
}

fn words_of(recording: Recording) -> List<Caption> {
  spoken = recording.stretches().filter(stretch => stretch.mark != :pause)
  spoken.map(word => Caption {
    start: word.start,
    end: word.end,
    mark: word.mark,
    text: recording.words.get(word.start) else recording.name_of(word.mark),
  })
}

// A turn lasts until someone else speaks.
fn turns_of(recording: Recording) -> List<Caption> {
  var turns = List<Caption>()
  for word in words_of(recording) {
    if turns.last()?.mark != word.mark {
      turns.push(word)
      continue
    }

    edit turn = turns[turns.size - 1]
    turn.end = word.end
    if not recording.words.is_empty() { turn.text.add(" {word.text}") }
  }

  turns
}
