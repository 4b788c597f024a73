// What the page calls things.
import ./rules/head { Answer }
import ./rules/proposal { Merit, Outcome }
import ./rules/statute_book { Decision }

pub table ruling(answer: Answer) -> Str {
  :approved  => "Approved"
  :rejected  => "Rejected"
  :undecided => "Undecided"
}

// What came of an appeal against `earlier`. Any change overturns it, for better or worse.
pub fn appeal_result(earlier: Decision, answer: Answer) -> Text {
  verdict = if answer == earlier.answer { "Upheld" } else { "Overturned" }
  "{verdict}: it was {ruling(earlier.answer)} on {earlier.day.title}"
}

pub table gesture(answer: Answer) -> Str {
  :approved  => "Nod"
  :rejected  => "Shake"
  :undecided => "Steady"
}

pub table motion(answer: Answer) -> Str {
  :approved  => "nodding"
  :rejected  => "shaking"
  :undecided => "nearly still"
}

pub table advice(merit: Merit) -> Str {
  :good   => "A good idea. Make a brief stop before the line, then walk on."
  :bad    => "A bad idea. Near the line, take a quick sidestep toward the side with room."
  :thorny => "A trap! Walk evenly, and let his head settle."
}

pub table exclamation(outcome: Outcome) -> Str {
  :wise    => "Hooray!"
  :dither  => "Well…?"
  :blunder => "Oh no!"
}

pub table mark(outcome: Outcome) -> Str {
  :wise    => "✓"
  :dither  => "?"
  :blunder => "✗"
}

// Breaks text between words, into lines of at most `width` characters.
pub fn wrap(text: Str, width: Int) -> List<Text> {
  var lines = List<Text>()
  for word in text.split(' ') {
    if lines.last() is some(line) and line.char_count() + word.char_count() < width {
      lines[lines.size - 1].add(" {word}")
    } else {
      lines.push(word)
    }
  }

  lines
}

expect wrap("Mend the old bridge", 8) == ["Mend the", "old", "bridge"]
