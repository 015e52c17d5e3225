# Reading the Tape Measure

A drill for a new hand at a lumber yard. The page lays a tape on a board and asks him to read it, mark a cut or add a saw's width. From a wrong answer it works out what he did, zooms and relabels the tape for that trouble, and throws the wasted wood in a scrap bin.

Type a length, or drag the pencil (the arrow keys move it too), and press **Cut it**. **Show labels** gives help, at the price of that question's notch. Three notches master a skill, and six skills clear him for the saw. Progress stays in the browser, and there's no server.

It's written in Stet, whose pages are experimental. It has been tried only in Chromium.

    stet run --watch    # serves the page, with Node 22.15 or later
    stet test           # runs the tests, some of which need Chromium
    stet prove          # proves the claims
    stet release        # writes the site to site/dist

## Open questions

- **How far does "every equal way of writing" go?** Here it means feet and inches, in figures or English words. Yards and metric units are refused, at no cost.
- **What does a miss waste?** Here a short piece is all scrap, and a long one loses only its trimming. Boards are 6 feet long, and cost a made-up $0.90 a foot.

## The rules

1. **Lengths are whole sixteenths, and every equal way of writing one is accepted.** `41 3/8`, `41-6/16`, `331/8`, `41.375`, `41⅜`, `3' 5 3/8"` and `three foot five and three eighths` are one answer. Text that isn't a length, or falls between ticks, gets advice and isn't a miss.
2. **An answer given with helper labels never counts toward mastery.** It neither earns a notch nor loses one.
3. **A miss that fits two explanations prompts a question that separates them.** On a board held at the 1, an answer that's an inch long could come from the wrong inch or from ignoring the start, so the tiebreak starts further along. It can't have labels. If it's answered right, no lesson follows.
4. **A miss that fits one explanation brings labels for that trouble.** They stay for two right answers in a row, unless a miss points to some other trouble first. Then the skill is asked again on a bare tape.
5. **On a bare tape, a right answer earns a notch.** A miss clears the notches of the skill that was asked, and of the one to blame if there's just one.

| Trouble | For example | What the labels do |
|-|-|-|
| The wrong inch | 7 3/4 read as 8 3/4 or 8 1/4 | Name each quarter with its inch |
| Miscounted ticks | 9/16 read as 5/8 | Number the ticks from zero |
| Sixteenths and eighths | 3/16 read as 3/8 | Put the sixteenths over their eighths |
| A start past zero | 3 to 10 read as 10 | Renumber the tape from the board's start |
| Feet and inches | 3' 5" marked at 35 | Give each inch both ways |
| The saw's width | Left out, or taken off | Draw the cut, and count across it |

A miss is matched against one mistake at a time, so two made at once usually go unexplained.

## What's proved

- Submitting an answer with labels on leaves mastery exactly as it was. Without them, a right answer earns a notch for the skill asked, up to three, and for no other. No miss earns one. (drill.stet)
- After a miss with two or more explanations, the next question is a tiebreak with no labels. Whichever of the listed mistakes was behind the miss, making it again gives a wrong answer that only its own trouble explains. (drill.stet, tiebreak.stet)
- After a miss with one explanation, the next question has its labels on, for that trouble. A right answer is never put down to a mistake. (drill.stet, slips.stet)
- A question can't be skipped, and its answer is taken and its scrap tallied only once. A right cut wastes nothing, every miss wastes something, and none wastes more than a board. (drill.stet, question.stet)
- Once a number has been picked out of the typed text, it's turned into sixteenths exactly, or refused if it isn't whole sixteenths. It's never rounded. (written.stet)

## What's only tested

- Picking numbers and units out of text. Every length up to 8 feet is read back in six spellings, and the other spellings have examples.
- The answer that each mistake leads to. The proofs take that list, in slips.stet, as given. It hasn't been tried on real learners.
- Which notches a miss clears, how long labels stay, and the order of practice questions.
- All that the page draws, says and saves: the tape, the labels, the pencil, the explanations, the totals, and that a reload or a second tab doesn't shake off labels.

## The code

It's all in site/src.

- **Rules:** `length`, `tokens`, `written`, `question`, `slips`, `tiebreak`, `mastery`, `dealer` and `drill`.
- **Geometry and words:** `lens`, `pencil`, `labels`, `wording` and `feedback`.
- **Saved state:** `session`.
- **Views:** the rest, starting from `app`.

The page uses Stet's look, icons, dialog and data table. It leaves out extra/zoomable, which magnifies a finished picture that's dragged to pan. Here the drill chooses the zoom, the tape stretches only lengthwise so that its print stays one size, and dragging moves the pencil. It also leaves out shortcuts, since the only keys are the pencil's own, and toasts, since a verdict should stay until it's been read.
