# Reading the Tape Measure

A drill for a new hand at a lumber yard. The page lays a tape on a board and asks him to read it, mark a cut, add a saw's width or fill an order of several pieces. From a wrong answer it works out what he did, zooms and relabels the tape for that trouble, and throws the wasted wood in a scrap bin.

Type a length, or drag the pencil (the arrow keys move it too), and press **Cut it**. For an order, set a line for each piece and press **Cut them**. **Show labels** gives help, at the price of that question's notch. After a miss, **Try it again** puts the same question back, for practice. Three notches master a skill, and six skills clear him for the saw, once he has marked a length in eighths and filled an order. Progress stays in the browser, and there's no server.

It's written in Stet, whose pages are experimental. It has been tried only in Chromium.

    stet run --watch    # serves the page, with Node 22.15 or later
    stet test           # runs the tests, some of which need Chromium
    stet prove          # proves the claims
    stet release        # writes the site to site/dist

## The rules

1. **Lengths are whole sixteenths, and every equal way of writing one is accepted.** `41 3/8`, `41-6/16`, `331/8`, `41.375`, `41⅜`, `3' 5 3/8"` and `three foot five and three eighths` are one answer. After the whole inches a fraction's top needs no hyphen, as in `fourteen and twenty six thirty-seconds`. Text that isn't a length, or falls between ticks, gets advice and isn't a miss. The page asks what he meant in two cases, at no cost in notches or wood:
   - A number stands straight before a singular fraction word, and as its top would make one or more, as in `fourteen half`, `five quarter` or `20 16th`. Plurals and `three quarter` are fractions.
   - Halves or quarters follow "feet and" with no unit, as in `three feet and a quarter` or `3 ft and 1/2`. The words "and a half" are half a foot, and any other fraction after feet is of an inch.
2. **An answer given with helper labels never counts toward mastery, reload or not.** It neither earns a notch nor loses one. A page that opens and can't save draws a new question in place of a bare one that's waiting, and says so. With no save, the opening question is newly drawn. Labels and lessons work either way.
3. **A miss that fits two explanations prompts a question that separates them.** On a board held at the 1, an answer that's an inch long could come from the wrong inch or from ignoring the start, so the tiebreak starts further along. It can't have labels. If it's answered right, no new lesson follows.
4. **A miss that fits one explanation brings labels for that trouble.** They stay for two right answers in a row, unless a miss points to some other trouble first. Then the skill is asked again on a bare tape. Any other miss on those three starts them again, after its tiebreak if it has one. After a mix-up of sixteenths and eighths in counting the ticks, all three are questions on which it would miss again, however often they start: eighths if he halved the ticks, and odd sixteenths if he only doubled them.
   - **A recheck never has an answer that he was shown in the three questions before it.** That goes for each piece of an order, and a question's tries count as one question.
5. **On a bare tape, a right answer at the first try earns a notch.** A miss clears the notches of the skill that was asked, and of the one to blame if there's just one.
6. **Nobody is cleared without having marked a length in eighths, and filled an order, rightly on a bare tape.** After its first notch, Sixteenths asks for that mark until he has made one. After its second, The saw's width asks for an order until he has filled one. So a hand who's always right is still cleared in 18, and one who never leaves room for the saw between pieces is never cleared. A tiebreak or a recheck can be that order, but no piece of an order is the mark. One who gets every notch without them is told so, and practice asks for what he owes, the mark first. A hand who's cleared stays cleared until he misses, even in a save from before this rule.
7. **A short piece is all scrap, and a long one loses only its trimming.** Boards are 6 feet long, and cost a made-up $0.90 a foot.
8. **An order is two to four pieces from one board, and the saw takes its width just past each line.** A piece runs from the board's start, or the far side of the cut before it, to its own line, and is judged by its own length wherever it lies. Good wood, scrap, sawdust and what's left add up to exactly 6 feet, and only the scrap goes in the bin. A line that isn't set, a piece with no length or a last cut that runs off the board gets advice, at no cost. A bare tape shows his lines, and labels draw and count the cut past each one. The verdict's sum for a line takes those before it as right, and where they weren't, it also says where the line goes from his. A reload keeps the order, its labels and its verdict, but not uncut lines.
9. **An order is one question, which is right only if every piece is, and only its first wrong piece is explained.** Rules 2 to 5 hold for it, and it's asked for The saw's width.
   - Its first piece is explained as a single mark. A later one is explained as a mark of its length from the hook, or by a mistake with the saw's width. Leaving that out or taking it off is trouble with the saw, and doubling or halving it is trouble with sixteenths, as on a single question.
   - A tiebreak after an order is a two-piece order. So are the lessons and the recheck when the saw is to blame for an order, however often they start. Its other lessons are single marks.
   - **Take an order** is offered whenever practice would come next. The skills' turns then go on from The saw's width.
10. **After any miss he can try the very same question again, on fresh wood, as often as he misses.** Each missed try adds its own scrap, once, and no try takes any out of the bin. Each has its own rows in the cut list, where those after the first are marked "again". A reload keeps a try that's waiting, or its verdict.
    - **Another try never counts toward mastery,** since the verdict has shown him the answer. As with labels, it neither earns a notch nor loses one, and it isn't the mark or the order of rule 6. Labels that were on for the question stay on, and those that only came with the verdict go with it.
    - **Trying again gets him out of nothing.** Rules 3 and 4 hold for a miss on any try, even if a later one is right, and a lesson or a recheck that was missed still starts the lessons again.
    - **If his tries call for several things, the tiebreaks come first.** There's one for each different miss with two explanations, the latest first. Lessons then follow for the latest miss that had just one.
11. **A question's words are in view when it comes up,** with its badge and any pieces, and the tape below them. A verdict's headline is in view with the close-up and its flags. Where the window can't hold both, the words come first. The box, the pencil or **Next board** has the focus either way, and a reload doesn't go back to where he had scrolled.
12. **Picking a line, scrolling or zooming never moves a line.** A press on any knob leaves its line alone, and so does a slip of up to three pixels along the board. A drag of a knob moves its line by the distance dragged, to the nearest tick. A press anywhere else on the tape puts the pencil there. A pinch zooms the page, and a second finger, wherever it lands, puts every line back as it was before the first.

| Trouble | For example | What the labels do |
|-|-|-|
| The wrong inch | 7 3/4 read as 8 3/4 or 8 1/4 | Name each quarter with its inch |
| Miscounted ticks | 9/16 read as 5/8 | Number the ticks from zero |
| Sixteenths and eighths | 3/16 read as 3/8 | Put the sixteenths over their eighths |
| A start past zero | 3 to 10 read as 10 | Renumber the tape from the board's start |
| Feet and inches | 3' 5" marked at 35 | Give each inch both ways |
| The saw's width | Left out, or taken off | Draw the cut, and count across it |

A close-up shows the tape's print whole or not at all. On a tape in feet and inches, it always says which foot he's in.

## Limits

- **Only feet and inches are taken,** in figures or English words. Yards and metric units are refused, at no cost, and so are "hundred", "point", "third" and a unit with no number, as in "foot and a half".
- **Text with two readings gets one of them,** unless rule 1 asks about it, and a wrong pick is a miss. "twenty-three-eighths" is 23/8, "fifty nine quarters" is 50 and 9/4, "15 - 1/8" is 15 1/8, and "1,000" is 1. With no whole inches before it, "twenty six thirty-seconds" is 20 and 6/32.
- **A screen reader's description isn't a helper label.** It says "5 ticks past 23", which does the counting, and the answer still earns its notch.
- **A mark that's made with keys counts.** The pencil starts at the board's end and moves by inches and ticks, so keys or buttons can place it without a look at the tape or its start. On an order, it starts each later line from the one before, so he still has to allow for the saw.
- **The page can't always tell that a save was lost.** If storage was full when labels or a verdict came up, and has room again before the reload, that question comes back bare and counts. So does one in a second tab that was already open, or one that a killed browser has rolled back to. Whatever wasn't saved is forgotten at a reload, misses as well as notches.
- **Lessons that were under way in an older save** don't know which mix-up brought them, until he makes it again. Rule 6 still holds for him.
- **A build from before orders can't read a newer save.** After a rollback it starts a new drill, and keeps the old text under `drill.unread`.
- **A build from before Try it again reads a newer save, but knows nothing of tries.** After a rollback, a try that's waiting counts as a first one, and what an earlier try called for is forgotten. Once that build has saved, any other try in the cut list has become a first one too, so it can settle the mark in eighths.
- **A recheck that's already waiting in an older save is kept,** even if he has seen its length.
- **Lessons are only for the latest miss with one explanation.** If an earlier try showed some other trouble, that one gets none.
- **A tiebreak that's right earns its notch,** even if it lacks the trap of the skill that was asked.
- **The cut list keeps the latest 100 tries.** Older ones drop off it, and their scrap stays in the bin.
- **A later piece is explained in its own inches.** "The piece ends between 20 and 21" counts from the cut before it, as the verdict says, while the flags and the sums give places on the tape.
- **Two mistakes at once usually go unexplained,** since a miss is matched against one at a time. About 3 in 100 such pairs are blamed on a third trouble, and 2 in 100 cancel out.
- **A double click on Next board, Try it again or Take an order can set a line,** if its second press lands on the new question's tape. It costs nothing if he notices and moves the line.
- **A page that he has zoomed stays zoomed,** so the next words may not fit across it. While he's marking, one finger going along the tape still drags the pencil, so it takes two to move the page sideways there.
- **In high contrast, earned notches, the cut board and the bin's offcuts aren't drawn.** The tape, the words and the figures are.
- **No real phone or on-screen keyboard has been tried.** Touch and small windows were emulated in Chromium, and a keyboard that opens may push a question's words out of view.

## What's proved, and where each proof stops

Three gaps are shared by all of these proofs.

- **They stop at the save.** They cover each step of one drill, but saving it is only tested. A save that fails, is lost or is rolled back can still undo notches and scrap, as Limits says, and no claim stops code in session.stet from replacing the drill.
- **They don't cover what the page draws or says.** The tape and its print, what's in view, where the pencil goes and the explanations are only tested.
- **They take each question's right answer, and the answer that each mistake leads to, as given.** Those are only tested, and the list of mistakes hasn't been tried on real learners.

**Rule 1** (written.stet, meaning.stet)

- Once text is split into numbers and units, its feet, inches and fractions add up to exactly the length that was written, with no rounding. It's accepted just when it has one of the forms in meaning.stet, comes to whole sixteenths, is at most 100 feet and isn't one that the page asks about. A lone number and singular fraction word are never taken as an inch or more. Nothing after a leading whole number of feet or inches makes the length shorter, other than a slash, as in `1"/2`. No text makes the reader panic.
- *Only tested:* the splitting, with its words, plurals, dashes, decimal points and symbols; how the page writes a length; and that text which is refused or asked about costs nothing. Every length up to 8 feet is read back in six spellings, every fraction in each of its terms down to sixty-fourths, and every number up to 99 in words, alone and as a fraction's top.

**Rule 2** (drill.stet, labels.stet, lens.stet, wording.stet, app.stet)

- Only a first try on a bare tape changes a drill's notches, and labels can't be taken off a question. That covers any method that's added later. Every answer is checked against both the save and a tab's copy of the drill. If either had labels on or was on another try, it changes no notch, and isn't the order that he owes.
- Redrawing puts another length, or an order with another first piece, in place of a bare question that has never been answered, and changes nothing else. The page only does it after storage has refused a write.
- While an answer would count, on any task and skill, the views are given no labels, no drawing of the saw's cut, no zoom, no tip and no verdict.
- *Only tested:* that the copy is the one that his own tab was showing, that a reload doesn't shake off labels that were saved, that a page which can't save does redraw, that a missing save brings a new opening question, and that the views pass on the present drill and draw no help of their own. Each task is tried with each skill, in practice, a tiebreak and a recheck, against a list of all that a bare bench may show, and so is an order.

**Rule 3** (drill.stet, tiebreak.stet, slips.stet)

- When he goes on from a miss with two or more explanations, the next question is a tiebreak with no labels. Whichever of the listed mistakes was behind the miss, making it again gives a wrong answer that only its own trouble explains. No answer to it has two explanations. A right answer is never put down to a mistake.
- If he gets the tiebreak right at the first try, and no other miss is waiting, he goes back to practice. If it interrupted his lessons, they start again instead.
- After an order, the tiebreak has two pieces, and the one that's like the missed piece tells the explanations apart. Neither piece can leave a tie, and the board can be cut whichever listed mistakes he makes.
- *Only tested:* that tiebreaks vary, and start at the hook just when the miss did.

**Rule 4** (drill.stet, lessons.stet)

- When he goes on from a miss with one explanation, he gets labels for that trouble, unless an earlier try's tiebreak is due first. (If he tries it again instead, see rule 10.) They stay for two right answers, and then the same skill is asked on a bare tape, where a right answer earns its notch. No miss on those three ends the lessons. If he doesn't try again, they start again at once or after one tiebreak, for the same trouble unless an answer pointed to another.
- When lessons begin because he halved or doubled the ticks, that mix-up would miss every lesson and recheck, until they end or turn to another trouble.
- When a recheck is drawn, none of its pieces has a right length from the three questions before it. One that's redrawn has none from the recheck that it replaces, nor from what the cut list has of those three.
- *Only tested:* that a recheck like that is always found; that the lessons and the recheck keep to reading or to marking, as the miss was; that doubling brings odd sixteenths; what each trouble's labels say; and that they're drawn in the right place, whole or not at all.

**Rules 5 and 6** (drill.stet, mastery.stet, dealer.stet, lessons.stet, app.stet)

- At a first try on a bare tape, a right answer earns one notch for the skill asked, up to three, and changes no other. A miss clears the skill asked, and the one to blame if there's just one. Every other skill keeps its notches.
- A hand who's cleared has three notches in all six skills. He starts with none, and gains at most one for each right answer on a bare tape, so it takes at least eighteen.
- Nobody becomes cleared without having marked a length in eighths on a single question, and filled an order, each rightly at a first try on a bare tape. With those and every notch he is cleared, and stays so until he misses.
- An order in which any line leaves no room for the saw never counts as filled, and doesn't clear a hand who owes one.
- Practice goes on to the next skill in turn that isn't mastered. After lessons, the turns go on from the lessons' skill. Once he has every notch, it asks for the mark and then the order that he owes.
- Practice only brings an order by itself on the saw's turn, when that skill has two notches or more and he has filled none. Then it always does.
- Every question can be missed through trouble with the skill that it's for, provided that the first one can. That says little for the inch, the ticks and sixteenths, through which any question can be missed.
- The page's way to start over is only taken after a yes.
- *Only tested:* that eighteen right answers are enough, that an older save keeps its progress and its clearance, that odd sixteenths still come up, that the banner and the notches on the page match the drill, and that practice and lessons on the inch, the ticks and sixteenths have that skill's trap, such as a board that ends just short of a number. A tiebreak may not have it, and still earns the notch.

**Rule 7** (drill.stet, question.stet)

- A question can't be skipped, other than by redrawing, and each try's answer is taken and its scrap tallied only once. A right cut wastes nothing, every miss wastes something, and none wastes more than a board.
- *Only tested:* how the bin is shown, the price and the cut list.

**Rules 8 and 9** (order.stet, work.stet, drill.stet)

- Lines are cut just when all are set, each piece has some length and the last cut is on the board. Each piece then runs from the start, or the far side of the cut before it, to its own line.
- Good wood, scrap, sawdust and what's left add up to exactly 6 feet, and none is negative. A short piece is all scrap and a long one loses its trimming, the sawdust is one cut for each piece, and only the scrap is tallied.
- An order is right just when every piece is, and every order can be filled rightly. The claims of rules 2 to 7 cover orders too, going by the first wrong piece.
- After an order, a tiebreak, or a lesson or a recheck on the saw, is a two-piece order, and any other lesson is a single mark. An order can be taken just when practice would come next, and it's bare and for the saw's width.
- *Only tested:* which mistakes explain each piece; that the page cuts the lines that he set, and that advice costs nothing; the verdict's sums and its drawing; that orders vary; and that at 1280 and 390 pixels wide an order can be filled by pointer or by keys, with no text sliced or overlapping.

**Rule 10** (drill.stet)

- He can try again just when his answer was wrong. Another try is the very question that he missed, under the same number, with any labels that were on, and it's never redrawn. A tab that's behind can't try again some other miss, or answer some other try.
- A try's scrap is added as it's answered, exactly once. No other step of the drill adds to the bin, and none takes any out.
- Another try changes no notch, and is never the mark or the order that he owes.
- However often he tries again, each miss with two explanations gets a tiebreak that separates them.
- A miss with one explanation is followed by lessons, after any tiebreaks. But they may be for a later miss's trouble, and then its own trouble gets none. If they're on sixteenths, and he halved the ticks on an earlier try, they ask for eighths.
- Once he's in lessons, only a recheck that's right at the first try takes him back to practice.
- *Only tested:* the order of the tiebreaks, and which of several misses is the latest; that the box, the lines and the verdict are cleared; that advice costs nothing; the button, the badge and the cut list's rows; and that a reload or an older save keeps all of this.

**Rules 11 and 12** (pencil.stet)

- Nothing that's done to the pencil changes a line, other than a nudge, a drag or putting one back. A drag changes none but the one that's picked.
- *Only tested:* all of rule 11, on windows from 320 by 568 to 1366 by 625; that a press or a slip on a knob isn't taken for a drag, and how far a drag goes; and that a scroll or a pinch puts the line back.

**Checked at run time:** a save is checked as it's read. A new drill replaces it if a length or a count of notches is out of range, a tiebreak has labels, or an order or its answer doesn't fit the board. Nothing stops a hand from editing notches into his own save. The proofs about the drill are about calls that return, and an overflow would end that click. The three claims about handlers rely on Stet's experimental model of a page.

## The code

It's all in site/src.

- **Rules:** `length`, `tokens`, `written`, `question`, `order`, `work`, `slips`, `tiebreak`, `mastery`, `dealer` and `drill`.
- **Only for proofs:** `meaning` and `lessons`.
- **Geometry and words:** `lens`, `pencil`, `labels`, `wording` and `feedback`.
- **Saved state:** `session`, and `older_save` for saves from before orders.
- **Views:** the rest, starting from `app`.

The page uses Stet's look, icons, dialog, tabs and data table. It leaves out extra/zoomable, which magnifies a finished picture that's dragged to pan. Here the drill chooses the zoom, the tape stretches only lengthwise so that its print stays one size, and dragging moves the pencil. It also leaves out shortcuts, since the only keys are the pencil's own, and toasts, since a verdict should stay until it's been read.
