import ./drill { Drill }
import ./length { Length }
import ./question { Question, Task }
import ./written

pub fn size(text: Str) -> Length {
  written.parse(text) catch _ { panic("not a length") }
}

pub fn job(task: Task, piece: Str, start: Int = 0, is_in_feet: Bool = false) -> Question {
  Question { task, piece: size(piece), start_inch: start, is_in_feet }
}

// One of the ways that a drill can open.
pub fn opening() -> Drill { Drill(job(:read, "14 13/16")) }
