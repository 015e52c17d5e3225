# Reviews

## 2027-01-08, at ecab7ac (after Try it again)

### What was tried

The built page, in Chromium, by mouse, keys and emulated touch, from 340 to 1366 pixels wide.

- About 1,750 random tries at questions and orders, with labels, other tries and reloads, against a separate tally of scrap, notches, and the tiebreaks and lessons that were due. They all agreed, and no print was sliced.
- About 115 odd spellings of a length, and 73 kinds of tie on an order, none of which fell back on the fixed tiebreak.
- Double clicks, a drag that's let go off the bench, two tabs pressing at once, 130 tries at one board, full storage, damaged saves, and a rollback to each of the last two tickets' builds.

None of the rules that README.md calls proved was seen to break, but see question 1.

### Bugs, worst first

**1. On a short screen the next question is out of sight, and he can be scored on what he wasn't shown.**

- *Input:* a window of 390 by 664, about what a phone's browser leaves. Answer a Feet and inches reading rightly (2' 5 7/16"), and tap Next board. The saw's turn comes next. Don't scroll by hand.
- *Right:* the new question is in view. It's the only place that gives the task, the saw's width or the length to mark.
- *Seen:* the page is left scrolled down. The screen shows the tape, the Length box with the focus, and Cut it. "Measure to the line, and add 3/16" for the saw" is over 200 pixels above the top, and nothing in view mentions adding a saw. Typing just what the tape showed, 22 15/16, was "losing the saw's width". It cleared that skill's notch and scrapped 1' 10 15/16".
- *Also seen:* miss a mark of 20 3/8" and tap Try it again. Neither the length to mark nor "Another try" is in view, though the ticket has the page say that it's another try. The question was out of sight at 360 by 640 too, and after a miss at 390 by 750 and in a laptop's 1366 by 625. It stayed in view at 390 by 800 and 1280 by 720.

**2. A double click on Try it again starts the new try with a line already set.**

- *Input:* at 1280 by 800, miss the order of the ticket's case 3, without labels, and double-click Try it again.
- *Right:* no lines. The ticket says that he starts with none, and the page's other double clicks count as one.
- *Seen:* piece 1 is shown as set, with its line at 1 9/16". Take an order does the same, and at 390 by 700 a double tap moves a single mark's pencil. It costs nothing if he notices and moves the line.

**3. A fraction's top from twenty-one up is refused without its hyphen.**

- *Input:* `fourteen and twenty six thirty-seconds`, or `fourteen and fifty two sixty-fourths`.
- *Right:* 14 13/16", by rule 1. Each has just one reading, and no limit in README.md covers it.
- *Seen:* it's refused as not a length, at no cost. With `twenty-six` it's accepted. Few hands will ever type this.

### For the owner to decide

README.md names these gaps, and each was tried. Those that earlier tickets settled aren't asked again.

1. **Should every trouble that his tries showed get its lessons?** A 20 1/4" board starts at the 3. He answers 23 1/4, which is ignoring the start, tries again, and answers 20 5/16, a tick over. Only lessons on counting follow. Had he pressed Next board, he'd have had the lessons on offset starts. Rule 10 says that lessons are for the latest miss, but also that trying again gets him out of nothing.
2. **Should a tiebreak earn a notch in a skill whose trap it lacks?** Read 20 13/16" from the 1 as 21 13/16, on The right inch. The tiebreak can be 15 3/16", where the nearest number is the right one, and it still earns that skill's notch.
3. **Is a rollback allowed to turn another try into the mark in eighths?** Miss a mark of 20 3/8", and get it at the second try. Save once in the build from before Try it again, and come back. The cut list has lost "again", and his next answer settles the mark that he owed. README.md's limit on rollbacks only speaks of a try that's waiting.
4. **Should the page say so at once when it can't save?** With storage full, he misses and tries again, and nothing warns him. A reload takes that scrap back out of the bin. If there's room by then, the same question comes back as a first try, and counts, though he has seen its answer.
