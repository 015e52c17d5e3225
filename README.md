# Reading the Tape Measure

This page is a drill for a new hand at a lumber yard who keeps cutting boards to the wrong length. It lays a tape on a board and asks him to read it, mark a cut or add a saw's width. From a wrong answer it works out what he did, zooms and relabels the tape for that trouble, and throws the wasted wood in a scrap bin. His progress stays in the browser, and there's no server.

The page and these notes use a few words of their own.

- **Labels** are help that's written along the tape. A tape without them is **bare**.
- A **notch** is the credit for one right answer that he gave without help. Three notches master a skill, and he needs all six skills to be cleared for the saw.
- A **lesson** is a question with labels for a trouble that he has just shown. Lessons come in pairs.
- A **recheck** follows the lessons, and asks for the same skill on a bare tape.
- A **tiebreak** follows a miss that two troubles could explain, and is chosen to show which one he has.
- **Practice** is any other question. The skills take turns at it.
- An **order** is a question that asks for several pieces from one board.

## Try it

You need Stet, and Node 22.15 or later. Run this in the project's folder, and open http://127.0.0.1:8080.

    stet run --watch

The page opens on "How long is this board?" The board is drawn at random, and these steps work for any of them. If you've answered any before, first press **Start over** and **Clear it all**.

1. Type `9` and press **Cut it**. That's too short, so all 9" go in the scrap bin. A green flag on the tape gives the right length.
2. Press **Try it again**, and answer with one inch more than the flag said. The page says "That looks like counting from the wrong inch", and labels the tape. The bin now has 10".
3. Press **Next board** for the first lesson. Find the last number that the board has passed, and count the ticks from there to its end. If that's 13 ticks past the 14, you would type `14 13/16`. Answer it, and then do the same for the second lesson.
4. The next board is the recheck, which says "Labels off: this one counts". Answer it rightly, and the page says "The right inch: 1 of 3 notches."

To mark a cut, drag the pencil or move it with the arrow keys, and press **Cut it**. For an order, set a line for each piece and press **Cut them**. **Show labels** gives help, at the price of that question's notch.

These are the six troubles, one for each skill.

| Trouble | For example | What the labels do |
|-|-|-|
| The wrong inch | 7 3/4 read as 8 3/4 or 8 1/4 | Name each quarter with its inch |
| Miscounted ticks | 9/16 read as 5/8 | Number the ticks from zero |
| Sixteenths and eighths | 3/16 read as 3/8 | Put the sixteenths over their eighths |
| A start past zero | 3 to 10 read as 10 | Renumber the tape from the board's start |
| Feet and inches | 3' 5" marked at 35 | Give each inch both ways |
| The saw's width | Left out, or taken off | Draw the cut, and count across it |

## The rules

1. **Lengths are whole sixteenths, and every equal way of writing one is accepted.** `41 3/8`, `41-6/16`, `331/8`, `41.375`, `41⅜`, `3' 5 3/8"` and `three foot five and three eighths` are one answer. After the whole inches a fraction's top needs no hyphen, as in `fourteen and twenty six thirty-seconds`. Text that isn't a length, or falls between ticks, gets advice and isn't a miss. The page asks what he meant in two cases, at no cost in notches or wood.
   - A number stands straight before a singular fraction word, and as its top would make one or more, as in `fourteen half`, `five quarter` or `20 16th`. Plurals and `three quarter` are fractions.
   - Halves or quarters follow "feet and" with no unit, as in `three feet and a quarter` or `3 ft and 1/2`. The words "and a half" are half a foot, and any other fraction after feet is of an inch.
2. **Only a first try on a bare tape counts toward mastery.** If it's right, it earns a notch. If it's a miss, it clears the notches of the skill that was asked, and of the one to blame if there's just one. An answer with labels, or on another try, neither earns a notch nor loses one, reload or not.
   - A page that opens and can't save may have forgotten that he had help. So it draws a new question in place of a bare one that's waiting, and says so. With no save, the opening question is newly drawn. Labels and lessons work either way.
3. **A miss that fits two explanations brings a tiebreak that separates them.** On a board held at the 1, an answer that's an inch long could come from the wrong inch or from ignoring the start, so the tiebreak starts further along. It can't have labels. If it's answered right, no new lesson follows.
4. **A miss that fits one explanation brings lessons on that trouble, and then a recheck.** The labels stay for two right answers in a row, unless a miss points to some other trouble first. Any other miss on those three questions starts them again, after its tiebreak if it has one.
   - After a mix-up of sixteenths and eighths in counting the ticks, all three are questions on which it would miss again, however often they start. They're eighths if he halved the ticks, and odd sixteenths if he only doubled them.
   - A recheck never has an answer that he was shown in the three questions before it. That goes for each piece of an order, and a question's tries count as one question.
5. **After any miss he can try the very same question again,** on fresh wood, as often as he misses. Labels that were on for the question stay on, and those that only came with the verdict go with it. Each try has its own rows in the cut list, where those after the first are marked "again". A reload keeps a try that's waiting, or its verdict.
   - Trying again gets him out of nothing. Rules 3 and 4 hold for a miss on any try, even if a later one is right, and a lesson or a recheck that was missed still starts the lessons again.
   - If his tries call for several things, the tiebreaks come first. There's one for each different miss with two explanations, the latest first. Lessons then follow for the latest miss that had just one.
6. **To be cleared he needs every notch, a mark in eighths and a filled order.** The mark and the order have to be right, on answers that count. A hand who's always right is cleared in 18 questions, and one who never leaves room for the saw between pieces is never cleared. A hand who's cleared stays cleared until he misses, even in a save from before this rule.
   - After its first notch, Sixteenths asks for that mark until he has made one. After its second, The saw's width asks for an order until he has filled one. A tiebreak or a recheck can be that order, but no piece of an order is the mark.
   - One who gets every notch without them is told so, and practice asks for what he owes, the mark first.
7. **A short piece is all scrap, and a long one loses only its trimming.** Each missed try adds its own scrap, once, and no try takes any out of the bin. Boards are 6 feet long, and cost a made-up $0.90 a foot.
8. **An order is two to four pieces from one board, and the saw takes its width just past each line.** A piece runs from the board's start, or the far side of the cut before it, to its own line, and is judged by its own length wherever it lies. Good wood, scrap, sawdust and what's left add up to exactly 6 feet, and only the scrap goes in the bin.
   - A line that isn't set, a piece with no length or a last cut that runs off the board gets advice, at no cost. A bare tape shows his lines, and labels draw and count the cut past each one. A reload keeps the order, its labels and its verdict, but not uncut lines.
   - The verdict's sum for a line takes those before it as right. Where they weren't, it also says where the line goes from his.
9. **An order is one question on The saw's width, which is right only if every piece is.** Rules 2 to 5 hold for it, and only its first wrong piece is explained.
   - Its first piece is explained as a single mark. A later one is explained as a mark of its length from the hook, or by a mistake with the saw's width. Leaving that out or taking it off is trouble with the saw, and doubling or halving it is trouble with sixteenths, as on a single question.
   - A tiebreak after an order is a two-piece order. So are the lessons and the recheck when the saw is to blame for an order, however often they start. Its other lessons are single marks.
   - **Take an order** is offered whenever practice would come next. The skills' turns then go on from The saw's width.
10. **A question's words are in view when it comes up,** with its badge and any pieces, and the tape below them. A verdict's headline is in view with the close-up and its flags. Where the window can't hold both, the words come first. The box, the pencil or **Next board** has the focus either way, and a reload doesn't go back to where he had scrolled.
11. **Picking a line, scrolling or zooming never moves a line.** A press on any knob leaves its line alone, and so does a slip of up to three pixels along the board. A drag of a knob moves its line by the distance dragged, to the nearest tick. A press anywhere else on the tape puts the pencil there. A pinch zooms the page, and a second finger, wherever it lands, puts every line back as it was before the first.
12. **A close-up shows the tape's print whole or not at all.** On a tape in feet and inches, it always says which foot he's in.

## Limits

**Typing a length**

- Only feet and inches are taken, in figures or English words. Yards and metric units are refused, at no cost, and so are "hundred", "point", "third" and a unit with no number, as in "foot and a half".
- Text with two readings gets one of them, unless rule 1 asks about it, and a wrong pick is a miss. "twenty-three-eighths" is 23/8, "fifty nine quarters" is 50 and 9/4, "15 - 1/8" is 15 1/8, and "1,000" is 1. With no whole inches before it, "twenty six thirty-seconds" is 20 and 6/32.

**Notches that come too easily**

- A screen reader's description isn't a label. It says "5 ticks past 23", which does the counting, and the answer still earns its notch.
- A mark that's made with keys or buttons counts. The pencil starts at the board's end and moves by inches and ticks, so he can place it without a look at the tape or its start. On an order, it starts each later line from the one before, so he still has to allow for the saw.
- A tiebreak that's right earns its notch, even if it lacks the trap of the skill that was asked.

**Explaining a miss**

- Two mistakes at once usually go unexplained, since a miss is matched against one at a time. About 3 in 100 such pairs are blamed on a third trouble, and 2 in 100 cancel out.
- Lessons are only for the latest miss with one explanation. If an earlier try showed some other trouble, that one gets none.
- A later piece of an order is explained in its own inches. "The piece ends between 20 and 21" counts from the cut before it, as the verdict says, while the flags and the sums give positions on the tape.

**Saving**

- The page can't always tell that a save was lost. If storage was full when labels or a verdict came up, and has room again before the reload, that question comes back bare and counts. So does one in a second tab that was already open, or one that a killed browser has rolled back to. Whatever wasn't saved is forgotten at a reload, misses as well as notches.
- An older save goes on from where it was. A recheck that's waiting in it is kept, even if he has seen its length. Lessons that were under way don't know which mix-up brought them until he makes it again, though rule 6 still holds for him.
- Rolling back to an older build loses what that build doesn't know. One from before orders starts a new drill, and keeps the text that it can't read under `drill.unread`. One from before Try it again counts a waiting try as a first one, and forgets what earlier tries called for. Once it has saved, any other try in the cut list has become a first one too, and so can settle the mark in eighths.
- The cut list keeps the latest 100 tries. Older ones drop off it, and their scrap stays in the bin.
- Nothing stops a hand from editing notches into his own save.

**Screens**

- Stet's pages are experimental, and this one has been tried only in Chromium, where touch and small windows were emulated. No real phone or on-screen keyboard has been tried, and a keyboard that opens may push a question's words out of view.
- A double click on Next board, Try it again or Take an order can set a line, if its second press lands on the new question's tape. It costs nothing if he notices and moves the line.
- A page that he has zoomed stays zoomed, so the next words may not fit across it. While he's marking, one finger going along the tape still drags the pencil, so it takes two to move the page sideways there.
- In high contrast, earned notches, the cut board and the bin's offcuts aren't drawn. The tape, the words and the figures are.

## What's proved, and what's only tested

| Rule | What's proved | What's only tested |
|-|-|-|
| 1 | Once text is split into numbers and units, it's accepted just when it has a form in meaning.stet, comes to whole sixteenths, is at most 100 feet and isn't one that the page asks about. It adds up with no rounding, and no text makes the reader panic. | The tests cover the splitting, how the page writes a length, and that refused text costs nothing. |
| 2 | Only a first try on a bare tape changes the notches, and it changes them as the rule says. Labels can't be taken off a question. While an answer would count, the views are given no labels, zoom, tip or verdict. A question is only redrawn after storage has refused a write. | The tests cover reloads and other tabs, that a page which can't save does redraw, and that the views add no help of their own. |
| 3 | A miss with two explanations brings a tiebreak with no labels. Making the same mistake on it shows which trouble he has, and no answer to it is another tie. | The tests check that tiebreaks vary, and start at the hook just when the miss did. |
| 4 | A miss with one explanation brings two lessons and a recheck, after any tiebreaks, and no miss ends them. Lessons on halved or doubled ticks would catch that mix-up again. Each recheck is checked as it's drawn, so it repeats no right length from the three questions before it. A redrawn one goes by what the cut list has of them. | The tests check that such a recheck is always found, that lessons keep to reading or to marking, and that doubling brings odd sixteenths. |
| 5 | He can try again just when he was wrong, and it's the very same question. Each miss with two explanations still gets its tiebreak, and one with just one is followed by lessons, though they may be for a later miss. | The tests cover the order of the tiebreaks, which miss is the latest, and the cut list. |
| 6 | Nobody becomes cleared without all 18 notches, the mark and the order, and he stays cleared until he misses. Notches come one at a time. Practice goes on to the next skill that isn't mastered, and at the end asks for what he owes. Starting over takes a yes. | The tests check that 18 right answers are enough, and that questions on the inch, the ticks and sixteenths have that skill's trap. |
| 7 | A right cut wastes nothing, and a miss wastes what the rule says, up to one board. Each try's scrap is tallied once, and nothing else in a drill changes the bin. | The tests cover the price, and how the bin is shown. |
| 8, 9 | Lines are cut just when they can be, the board adds up to 6 feet, and an order is right just when every piece is. The proofs above cover orders too. The questions that follow an order, and when one can be taken, are as rule 9 says. | The tests cover which mistakes explain each piece, that the page cuts the lines that he set, and the verdict's sums. |
| 10 to 12 | Nothing that's done to the pencil changes a line, other than a nudge, a drag or putting one back. A drag changes only the one that's picked. | The tests cover all the rest, such as telling a press from a drag. They try rule 10 on windows from 320 by 568 to 1366 by 625. |

All of the proofs stop at the same three points.

- **They stop at the save.** They cover each step of one drill, but saving it and opening an older save are only tested, and no claim stops session.stet from replacing the drill. A save is checked as it's read. A new drill replaces it if a length or a count of notches is out of range, a tiebreak has labels, or an order or its answer doesn't fit the board.
- **They don't cover what the page draws or says.** The tape, the labels, the pencil and the explanations are only tested.
- **They take each question's right answer, and the answer that each mistake leads to, as given.** Those are only tested, and the list of mistakes hasn't been tried on real learners.

The proofs about the drill are about calls that return, and an overflow would end that click. The three claims in app.stet rely on Stet's experimental model of a page.

## The code

    stet test       # runs the tests, some of which need Chromium
    stet prove      # proves the claims
    stet release    # writes the site to site/dist

The code is all in site/src.

- **Lengths** are in `length`, and typed ones are read by `tokens` and `written`.
- **What's asked** is a `question` or an `order`, and `work` is either. An `entry` is a try that has been answered. `slips` has the mistakes, `dealer` and `tiebreak` make up questions, and `mastery` holds the notches.
- **The drill's** state, and the claims on every change to it, are in `drill`. Its parts are in drill/: `scoring` takes an answer, `misses` queues those that he tries again, `planning` decides what's next, `drawing` picks that question, and `saving` has the save and its older form. `session` keeps the drill in the browser.
- **Three files are only for proofs:** `meaning`, `lessons` and drill/`promises`. They're kept apart from the code that they check.
- **The words** about a question are in `wording`, those about an answer in `feedback`, and those on the tape in `labels`.
- **The page** starts at `app`, which shows `pieces`, `bench`, `answer`, `verdict`, `cut_board`, `skills`, `scrap_bin` and `cut_list`.
- **The bench** goes by a `scene`, through a `lens` that `zoom` moves. `controls` and `pointer` move the `pencil`. It's drawn by `overview`, `knob`, `closeup`, `tape`, `strip` and `outcome`.
- **The tests** of a file are beside it, and those that span several are named for their subject, such as `another_try.tests`. They share `helpers.tests` for making questions, `drill.tests` for making drills and `driver.tests` for working the page.

In the code, a *cut* is one piece and the length that he gave it. A *place* is in sixteenths from the board's start, a *position* is in sixteenths from the tape's hook, and an *x* is in pixels.

The page uses Stet's look, icons, dialog, tabs and data table. It leaves out extra/zoomable, which magnifies a finished picture that's dragged to pan. Here the drill chooses the zoom, the tape stretches only lengthwise so that its print stays one size, and dragging moves the pencil. It also leaves out shortcuts, since the only keys are the pencil's own, and toasts, since a verdict should stay until it's been read.
