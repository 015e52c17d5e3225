// A try that has been answered.
import ./length { Length }
import ./slips { Skill }
import ./work { Cut, Work }

// Which try at a question this is.
pub type Attempt = Int where it >= 1

// This is how the cut list keeps a try.
pub data Entry {
  number: Int,
  work: Work,
  answer: List<Length>,
  had_labels: Bool,
  attempt: Attempt = 1,
} where work.fits(answer)

pub fn Entry.cuts(self) -> List<Cut> { List.filled_by(@work.size(), at => @work.cut(@answer, at)) }

// Where on the tape a piece began.
pub fn Entry.begins(self, at: Int) -> Int {
  @work.first().start() + (if @work is :order(order) { order.begins(@answer, at) } else { 0 })
}

pub fn Entry.deciding(self) -> Cut { @work.deciding(@answer) }

pub fn Entry.is_right(self) -> Bool { @deciding().is_right() }

pub fn Entry.suspects(self) -> List<Skill> { @deciding().suspects() }

// It has two explanations or more.
pub fn Entry.is_tie(self) -> Bool {
  spec cut = @deciding()
  claim result == (Skill.all.count(skill => skill.explains(cut.question, cut.answer)) >= 2)
  claim every one: Skill {
    every other: Skill {
      if one != other
          and one.explains(cut.question, cut.answer)
          and other.explains(cut.question, cut.answer) {
        result
      }
    }
  }

  @suspects().size > 1
}

// He had seen neither the labels nor a verdict, which gives away the answer.
pub fn Entry.counts(self) -> Bool { not @had_labels and @attempt == 1 }

// He marked a length in eighths, such as 20 3/8, rightly and unaided. An order won't do.
pub fn Entry.passes_eighths(self) -> Bool {
  claim result
    == (@work is :single(question)
      and question.task == :mark
      and question.piece % 16 is 2 | 6 | 10 | 14
      and @answer[0] == question.piece
      and not @had_labels
      and @attempt == 1)

  :single(question) = @work else return false
  question.task == :mark and question.piece % 4 == 2 and @is_right() and @counts()
}

// He filled an order rightly and unaided.
pub fn Entry.passes_order(self) -> Bool {
  claim result
    == (@work is :order(order)
      and not @had_labels
      and @attempt == 1
      and every at in 0..order.items.size { @answer[at] == order.items[at].piece })

  @work is :order(_) and @is_right() and @counts()
}
