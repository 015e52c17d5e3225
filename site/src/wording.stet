// What the page says about a question.
import ./drill { Drill }
import ./length { in_feet, in_inches, inch }
import ./order { Snag }
import ./question { Question }
import ./scene { Scene }
import ./slips { Skill }
import ./work { Work }

// A length in the units that this question uses.
pub fn amount(question: Question, size: Int) -> Text {
  if question.is_in_feet { in_feet(size) } else { in_inches(size) }
}

pub fn heading(work: Work) -> Text {
  if work is :order(order) {
    saw = order.saw
    return "Cut {order.items.size} pieces with the {saw.title}, which takes {in_inches(saw.kerf)}."
  }

  question = work.first()
  match question.task {
    :read => "How long is this board?"
    :mark | :mark_next(_) => "Mark a piece {amount(question, question.piece)} long."
    :add_saw(saw) => "Measure to the line, and add {in_inches(saw.kerf)} for the saw."
  }
}

const tiebreak_story =
  "That miss had more than one explanation. Do this one your usual way, and it'll show which."

// The line below the heading.
pub fn story(drill: Drill) -> Text {
  // A tip is help too, so it only comes with labels.
  claim every skill: Skill {
    (result == tip(skill)) == (drill.has_labels and skill == drill.skill)
  }

  claim if drill.answer_would_count() { result == tiebreak_story or result == setting(drill.work) }

  if drill.has_labels { return tip(drill.skill) }
  if drill.purpose == :tiebreak and not drill.is_another_try() {
    tiebreak_story
  } else {
    setting(drill.work)
  }
}

fn setting(work: Work) -> Text {
  :single(question) = work
    else return "Set a line for each piece, in the order listed. The saw cuts just past each line."
  match question.task {
    :read if question.is_in_feet => "This tape counts in feet and inches. A red 2F means two feet."
    :read => "A customer wants another just like it. It'll be cut to the length that you give."
    :mark | :mark_next(_) =>
      "Drag the pencil along the whole board, then set it on a tick in the close-up."
    :add_saw(saw) =>
      "The {saw.title} cuts just past the line. How much board do the piece and the cut use up?"
  }
}

table tip(trouble: Skill) -> Str {
  :whole_inch => "Go by the last number that the piece has passed, even when the next one is nearer."
  :counting   => "The inch line is zero. Count the gaps after it, and not the lines."
  :sixteenths => "The smallest ticks are sixteenths. It takes two of them to make an eighth."
  :offset     => "Look at where the board starts. The tape before that isn't measuring any wood."
  :feet       => "A foot is 12 inches and not 10. Turn the feet into inches, and then add the rest."
  :saw        => "The saw turns its own width into dust. Count on past the line by that many ticks."
}

// What a hand with every notch still has to do.
pub fn owed(drill: Drill) -> Text {
  mark = "mark a length in eighths on a bare tape"
  if drill.eighths == :passed { return "fill an order on a bare tape" }
  if drill.orders == :passed { mark } else { "{mark}, and then fill an order on one" }
}

pub fn advice(snag: Snag) -> Text {
  match snag {
    :unset(at) => "Piece {at + 1} has no line yet. Pick it, and move the pencil."
    :no_length(0) => "Piece 1 would have no length. Move its line along the board."
    :no_length(at) =>
      "Piece {at + 1} would have no length. Its line has to be past the cut before it."
    :off_the_board => "The last cut would run off the end of the board. Move its line back."
  }
}

// A whole inch as it's printed on this question's tape.
pub fn printed(question: Question, whole: Int) -> Text {
  if not question.has_feet_tape() or whole < 12 { return "{whole}" }
  if whole % 12 == 0 { "{whole / 12}F" } else { "{whole / 12}F {whole % 12}" }
}

// What a screen reader calls the bench, while the pencil is on this piece.
pub fn bench_name(scene: Scene, piece: Int) -> Text {
  if not scene.is_marking { return picture(scene) }
  if scene.is_laying_out() { "Pencil for piece {piece + 1}" } else { "Pencil" }
}

// Describes the bench for a screen reader, and leaves the sum to the listener.
pub fn picture(scene: Scene) -> Text {
  question = scene.question
  start = if question.start() == 0 { "hook" } else { "{question.start_inch}" }
  ticks = (scene.point % inch).with_noun("tick", "ticks")
  "{ticks} past {printed(question, scene.point / inch)}, on a board that starts at the {start}"
}
