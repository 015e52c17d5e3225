// What the page says about a question.
import ./length { in_feet, in_inches }
import ./question { Question }

// A length in the units that this question uses.
pub fn amount(question: Question, size: Int) -> Text {
  if question.is_in_feet { in_feet(size) } else { in_inches(size) }
}

pub fn order(question: Question) -> Text {
  match question.task {
    :read => "How long is this board?"
    :mark => "Mark a piece {amount(question, question.piece)} long."
    :add_saw(saw) => "Measure to the line, and add {in_inches(saw.kerf)} for the saw."
  }
}

pub fn story(question: Question) -> Text {
  match question.task {
    :read => "A customer wants another just like it. It'll be cut to the length that you give."
    :mark => "Drag the pencil along the whole board, then set it on a tick in the close-up."
    :add_saw(saw) =>
      "The {saw.title} cuts just past the line. How much board do the piece and the cut use up?"
  }
}
