// A try that has been answered.
import ./length { Length }
import ./slips { Skill }
import ./work { Cut, Work }

// Which try at a question this is.
pub type Attempt = Int where it >= 1

// This is how the cut list keeps a try.
pub data Entry {
  number: Int,
  work: Work,
  answer: List<Length>,
  had_labels: Bool,
  attempt: Attempt = 1,
} where work.fits(answer)

pub fn Entry.cuts(self) -> List<Cut> { List.filled_by(@work.size(), at => @work.cut(@answer, at)) }

// Where one piece lies, as positions on the tape. It starts wherever his earlier cuts left it.
pub data Extent {
  start: Int,
  // Where the piece itself should end.
  right_line: Int,
  // How far the right answer reaches. That's the line, except that a question which adds the saw's
  // width is answered past the cut.
  right_end: Int,
  // How far his answer reaches.
  given_end: Int,
}

pub fn Entry.extent(self, at: Int) -> Extent {
  Cut { question, answer } = @work.cut(@answer, at)
  used = if @work is :order(order) { order.used_before(@answer, at) } else { 0 }
  start = @work.first().start() + used
  Extent {
    start,
    right_line: start + question.piece,
    right_end: start + question.right_answer(),
    given_end: start + answer,
  }
}

// The verdict, the flags, the close-up and the cut list all explain this piece.
pub fn Entry.deciding_piece(self) -> Int { @work.deciding_piece(@answer) }

pub fn Entry.deciding(self) -> Cut { @work.deciding(@answer) }

pub fn Entry.deciding_extent(self) -> Extent { @extent(@deciding_piece()) }

pub fn Entry.is_right(self) -> Bool { @deciding().is_right() }

pub fn Entry.suspects(self) -> List<Skill> { @deciding().suspects() }

// It has two explanations or more.
pub fn Entry.is_tie(self) -> Bool {
  spec cut = @deciding()
  claim result == (Skill.all.count(skill => skill.explains(cut.question, cut.answer)) >= 2)
  claim every one: Skill {
    every other: Skill {
      if one != other
          and one.explains(cut.question, cut.answer)
          and other.explains(cut.question, cut.answer) {
        result
      }
    }
  }

  @suspects().size > 1
}

// He had seen neither the labels nor a verdict, which gives away the answer.
pub fn Entry.counts(self) -> Bool { not @had_labels and @attempt == 1 }

// He marked a length in eighths, such as 20 3/8, rightly and unaided. An order won't do.
pub fn Entry.passes_eighths(self) -> Bool {
  claim result
    == (@work is :single(question)
      and question.task == :mark
      and question.piece % 16 is 2 | 6 | 10 | 14
      and @answer[0] == question.piece
      and not @had_labels
      and @attempt == 1)

  :single(question) = @work else return false
  question.task == :mark and question.piece % 4 == 2 and @is_right() and @counts()
}

// He filled an order rightly and unaided.
pub fn Entry.passes_order(self) -> Bool {
  claim result
    == (@work is :order(order)
      and not @had_labels
      and @attempt == 1
      and every at in 0..order.items.size { @answer[at] == order.items[at].piece })

  @work is :order(_) and @is_right() and @counts()
}
