# Reviews

## 2027-01-08, at ecab7ac (after Try it again)

### What was tried

The built page, in Chromium, by mouse, keys and emulated touch, from 340 to 1366 pixels wide.

- About 1,750 random tries at questions and orders, with labels, other tries and reloads, against a separate tally of scrap, notches, and the tiebreaks and lessons that were due. They all agreed, and no print was sliced.
- About 115 odd spellings of a length, and 73 kinds of tie on an order, none of which fell back on the fixed tiebreak.
- Double clicks, a drag that's let go off the bench, two tabs pressing at once, 130 tries at one board, full storage, damaged saves, and a rollback to each of the last two tickets' builds.

None of the rules that README.md calls proved was seen to break, but see question 1.

### Bugs, worst first

**1. On a short screen the next question is out of sight, and he can be scored on what he wasn't shown.**

- *Input:* a window of 390 by 664, about what a phone's browser leaves. Answer a Feet and inches reading rightly (2' 5 7/16"), and tap Next board. The saw's turn comes next. Don't scroll by hand.
- *Right:* the new question is in view. It's the only place that gives the task, the saw's width or the length to mark.
- *Seen:* the page is left scrolled down. The screen shows the tape, the Length box with the focus, and Cut it. "Measure to the line, and add 3/16" for the saw" is over 200 pixels above the top, and nothing in view mentions adding a saw. Typing just what the tape showed, 22 15/16, was "losing the saw's width". It cleared that skill's notch and scrapped 1' 10 15/16".
- *Also seen:* miss a mark of 20 3/8" and tap Try it again. Neither the length to mark nor "Another try" is in view, though the ticket has the page say that it's another try. The question was out of sight at 360 by 640 too, and after a miss at 390 by 750 and in a laptop's 1366 by 625. It stayed in view at 390 by 800 and 1280 by 720.

**2. A double click on Try it again starts the new try with a line already set.**

- *Input:* at 1280 by 800, miss the order of the ticket's case 3, without labels, and double-click Try it again.
- *Right:* no lines. The ticket says that he starts with none, and the page's other double clicks count as one.
- *Seen:* piece 1 is shown as set, with its line at 1 9/16". Take an order does the same, and at 390 by 700 a double tap moves a single mark's pencil. It costs nothing if he notices and moves the line.

**3. A fraction's top from twenty-one up is refused without its hyphen.**

- *Input:* `fourteen and twenty six thirty-seconds`, or `fourteen and fifty two sixty-fourths`.
- *Right:* 14 13/16", by rule 1. Each has just one reading, and no limit in README.md covers it.
- *Seen:* it's refused as not a length, at no cost. With `twenty-six` it's accepted. Few hands will ever type this.

### For the owner to decide

README.md names these gaps, and each was tried. Those that earlier tickets settled aren't asked again.

1. **Should every trouble that his tries showed get its lessons?** A 20 1/4" board starts at the 3. He answers 23 1/4, which is ignoring the start, tries again, and answers 20 5/16, a tick over. Only lessons on counting follow. Had he pressed Next board, he'd have had the lessons on offset starts. Rule 10 says that lessons are for the latest miss, but also that trying again gets him out of nothing.
2. **Should a tiebreak earn a notch in a skill whose trap it lacks?** Read 20 13/16" from the 1 as 21 13/16, on The right inch. The tiebreak can be 15 3/16", where the nearest number is the right one, and it still earns that skill's notch.
3. **Is a rollback allowed to turn another try into the mark in eighths?** Miss a mark of 20 3/8", and get it at the second try. Save once in the build from before Try it again, and come back. The cut list has lost "again", and his next answer settles the mark that he owed. README.md's limit on rollbacks only speaks of a try that's waiting.
4. **Should the page say so at once when it can't save?** With storage full, he misses and tries again, and nothing warns him. A reload takes that scrap back out of the bin. If there's room by then, the same question comes back as a first try, and counts, though he has seen its answer.

## 2027-01-08, at fe9f1d8 (a second look at the same code)

### What was tried

The released page, in Chromium, by mouse, keys and emulated touch. No real phone or on-screen keyboard was used. The bugs and questions above weren't mended in between, and aren't repeated.

- Going back to a line that's set: by its knob, with an unsteady press, a pinch, a long press, a scroll, or two mouse buttons.
- 600 runs of a miss, two lessons and a recheck, comparing each question with those before it.
- Start over, the Back button after another tab has played on, blocked and full storage, and a tab from before orders left open beside a new one. No saved progress was lost.
- Sorting and paging a full cut list, and the words and sums of 33 verdicts, most on an offset tape or in feet. All were right.
- Dark mode, high contrast, a phone on its side, 320 pixels wide, and a machine with no narrow font.

### Bugs, worst first

**1. Picking an order's line by its knob can move the line, and spoil a right order.**

- *Input:* at 390 by 844, with two notches in The saw's width, set the chop saw's order for 14 3/8", 1' 8 1/2" and 11 5/16" rightly, at 14 3/8, 35 and 46 7/16. Tap knob 1 to check that line, 4 pixels right of its center, and let the finger slip 1 pixel straight down. Press Cut them.
- *Right:* dead on. Nothing was dragged along the board, and a perfectly still tap on the same spot picks the line and leaves it at 14 3/8.
- *Seen:* line 1 jumps to 15 5/16. It's a miss, both notches go, and 1' 8 1/2" is scrapped. The close-up shows the new place, but he never sees the old one, so he has to work the line out again to notice.
- *Also seen:* at 1280 by 800 with a mouse, the same slip moves it, and so does a double click on the knob, by 5/16" from 4 pixels off center.

**2. A pinch on the tape moves his mark, and doesn't zoom.**

- *Input:* at 390 by 844, set a mark of 20 3/8" rightly. Spread two fingers on the close-up to see the ticks better, and press Cut it.
- *Right:* the mark stays at 20 3/8", as it does when a touch turns into a scroll. On a reading, the same pinch doubles the page's size.
- *Seen:* nothing zooms, and the line follows the first finger to 19 3/4". It's a miss, and the piece is all scrap.

**3. The recheck can be the very board that he has just had with labels, and it counts.**

- *Input:* mark 20 3/8" at 20 3/16, and get both lessons and the recheck right. It depends on the draw, so repeat it.
- *Right:* the recheck is a board whose answer he hasn't just been shown. That's why another try doesn't count, and why a page that can't save redraws. An earlier ticket called it an unearned notch when a labeled question came back bare.
- *Seen:* in 12 runs of 600, the recheck was one of the two lessons or the missed board itself. In 7 it was the lesson just before. One run asked for 39 5/8" and 17 3/8" with labels, and then 17 3/8" bare. That earned a notch, and settled the mark in eighths that rule 6 asks for.

**4. After Start over, the new hand's first question is out of sight, even on a tall screen.**

- *Input:* at 390 by 844, answer one question, scroll down to Start over, and press Clear it all.
- *Right:* the question and the tape are in view.
- *Seen:* the screen begins at the Length box, with no question, board or tape. At 1280 by 800 the question is about 200 pixels above the top. The first review's bug 1 needed a short screen, and this doesn't.
- *Also seen:* at 390 by 664, forget the saw on a board that starts at the 10. The verdict scrolls the tape and both flags out of sight, and leaves a sliced strip of labels. At 844 by 390, a question on the saw opens with its words and its line out of sight.

**5. In high contrast, earned notches and the cut board aren't drawn.**

- *Input:* turn on forced colors, as Windows' contrast themes do. Earn a notch, and cut an order.
- *Right:* earned notches show, and the verdict draws the cut board.
- *Seen:* only the empty slots show, so a skill has fewer marks the more he earns. The cut board is its pieces' numbers on a blank, and the bin's offcuts are gone too. The words and figures are all there, and the tape is fine.

### For the owner to decide

Nothing new. The first review's question 4 may need no answer. With storage full, a miss brought up "Your changes couldn't be saved on this device" at the foot of the window, without a reload.
