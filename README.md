# The Seal Trains You

This is a game about being trained. The seal has a trick in mind, and her only word is a bark. You string together steps, spins, bows and headers around her pool, and work out from her barks what she wants. At the end she performs the trick, and you see every useless flourish that you came to believe in.

It's a web page that draws on a 2D canvas, written in Stet. Stet's pages are experimental, and this one has only been tried in Chromium. You need Node 22.15 or later to run it, and Chromium to test it.

    stet run --watch                  # serves it at http://127.0.0.1:8080
    stet prove --thorough             # proves the claims
    stet test --thorough --scripts    # runs every test
    stet release                      # writes the site to site/dist

## A first lesson

| Step left | Step right | Spin | Bow | Header | Ta-da, to finish a try | Go easier |
|-|-|-|-|-|-|-|
| ← | → | S | ↓ | ↑ | T | E |

Each key has a button too, which you'll need for S, T and E if your keyboard's layout isn't Latin. Her flag shows her *standard*, which is how many of her moves she wants in order.

Run the page, and open http://127.0.0.1:8080/?trick=matinee-12. If you've played that trick before, use a private window. Press these keys, and let each try end before you begin the next.

| Try | Keys | She barks at | Her flag then says |
|-|-|-|-|
| 1 | → S ↓ T | Spin and Bow | 2 of 4 |
| 2 | → S ← ↓ T | Step left and Bow | 3 of 4 |
| 3 | → S ← ↓ ↑ | Bow and Header | 4 of 4 |
| 4 | → S ← ↓ ↑ | Header | |

The page says "Trained in 4 tries!", and you have 7 fish. Her trick was Spin, Step left, Bow, Header. She never wanted your step to the right, so the ending lists it as a superstition, The Lucky Sidestep.

## The rules

The brief in SPEC.md gives these three.

1. **Progress is an exact count of the routine's moves performed in order.**
2. **The seal never rewards a try below her standard, and changes it only between tries.**
3. **A move is called a superstition only if removing it loses no progress.**

### Tries and barks

- A trick's *routine* has 3, 4 or 6 moves. A try's progress is the length of the longest sequence that it has in common with the routine. Extra moves do no harm, a missing move doesn't spoil those after it, and where you stand never matters.
- She barks at the move that brings a try up to her standard, and at each later one that adds progress. Every bark comes with a fish.
- A try ends at Ta-da, and ends by itself when it's full or has the whole trick in it. Ta-da with no moves isn't a try.
- You can type the next try ahead once you've pressed Ta-da. Otherwise, keys pressed while a try ends by itself are dropped, since the page can't tell which try they were meant for.
- The notebook keeps your tries, and Repeat performs one again.
- The lesson ends when you've done the whole trick twice, or give up. The question about giving up closes if its lesson ends in any tab, or is left, so it never gives up another.

### Her standard

Her standard starts at one. It rises by one when you beat it or have met it twice. It falls by one after three silent tries in a row, or when you press Go easier. Her counts of hits and silences start again when it moves, so silences that can't take it below one don't cancel an earlier hit.

- You can ask her to go easier as often as you like until the ending, with the slate open or closed. A key that's held down asks once. The line under the picture says that you asked until your next move, even after a reload.
- Asking isn't a move or a try, and costs no fish and makes no sound. It leaves the slate and the finished tries alone, and the notebook, the chart and the slate's check go by the standard that each try was held to.
- The button looks unavailable, and it and its key do nothing, at a standard of one and in the middle of a try. A try has begun as soon as it has a move, even one that's still waiting.
- Once you've pressed Ta-da, you can ask ahead. The request waits until she has judged that try, and is dropped whenever waiting moves are. While her flag still says one, you can ask ahead only if the try in hand has the whole trick in it.

### The ending

- A *flourish* is a move that a try didn't need. If more than one choice of its moves would give its full progress, the earliest count: the first is as early as it can be, then the second, and so on. Every other move is a flourish, even one that she barked at. All of the ending's marks and its curtain call follow that one choice, in saved lessons too.
- A *superstition* is the same flourish, ahead of the same needed move, in two or more rewarded tries. So what you do after a try's last bark is never one.
- "The same needed move" goes by its kind, and not by its place in the routine. If she wants two headers, an extra left step before the first in one try, and before the last in another, make one superstition.
- A superstition is *outgrown* if you earned a bark in a try without it, and never went back to it, even in a silent try. Otherwise you believed it to the end.
- The ending lists every superstition, with those from the most tries first, and marks every other flourish too.

### The slate

Each lesson has a slate for plans and guesses, which is empty at first. The Slate button opens and closes it, even while moves play. While it's open, the five move keys and buttons write on it at the cursor. Writing never makes a move or a sound, or changes a try, a fish, her standard or the moves that are waiting.

| Move the cursor | To the start or end | Remove the move before it | Perform |
|-|-|-|-|
| Shift ← and Shift → | Home and End | Backspace | T |

- The cursor is at the end each time that the slate opens, and a click or a touch puts it at the nearest gap. Buttons step it, remove a move and clear the slate.
- The slate holds as many moves as a try, and then refuses more and says so.
- Copy to slate replaces it with a try from the notebook, and opens it. Repeat leaves it as it is.
- Perform takes Ta-da's place, and works when Repeat does and the slate has moves. It closes the slate, which keeps its moves, and plays them as if you'd typed them. The try stays open for more, and any moves past the whole trick are dropped.
- A slate with exactly as many moves as her trick is a *hunch*, even if she'd never deal it. A finished try *rules it out* if, had the hunch been her trick, she'd have barked at different moves. The notebook marks each such try at the first move that differs.
- The open slate says that it isn't a hunch, that there are no tries, that it fits them all, or which is the latest to rule it out and how many more do. That depends only on its moves, the level and what the notebook shows, so it gives nothing away. Her real trick always fits.
- At the ending it closes for good. Any moves on it are shown under "Your slate", with their flourishes and a tally. It isn't a try, so it has no barks and adds no superstition.

### Addresses

- The address names the trick on the page, so a friend can try the same one. It always names the same routine, since links and saves hold only that name.
- After New trick, Back returns to the lesson that you left, finished or not, and Forward to the new one. Opening the page adds no step for Back.
- An address that gives no trick resumes your latest lesson if it's unfinished, and otherwise deals a Matinee. So does one whose trick can't be read, even an empty `?trick=`, but then a notice says that the link is damaged, until you dismiss it or reload. A link that's cut down to another valid name, as `gala-31` to `gala-3`, can't be noticed.

### Sound and screens

- Sound begins with your first click or game key, so an ending that you reopen is quiet until then. If the browser suspends it, the next click or game key brings it back, unless it's muted. Sounds that came meanwhile aren't played late. Mute applies to every tab.
- The page scrolls to what you ask to see, unless that's in view already. Repeat and Perform show the picture, the try in hand and Ta-da before their first move. Watch again and giving up show the whole picture before she starts. Choosing a level shows the top of the page. Not now never scrolls it, and nor does anything that's done in another tab.
- On any sideways screen from 568 by 320 up, the whole picture, the try in hand and its eight buttons are in view together, with the slate open or closed. A short screen has the buttons beside the picture, or a smaller picture.
- If you've asked for less motion, the scenery holds still, there's no confetti, and the page jumps when it scrolls. The moves, and what answers them, still play.

## The fine points of saving and tabs

A move, a request or an edit to the slate is saved as it's made, and a Ta-da once it's over. A reload, Back or Forward drops whatever is still waiting, and closes the slate. Each lesson is saved with its slate, under its own trick and no other.

Nothing that you do in one trick undoes anything in another. Tabs with the same trick share one lesson, and nothing that you do in one changes a finished try that another has saved, or a lesson that has ended.

- A tab shows what another has saved, without a reload, and goes on from there. Once the other has played or asked, this one drops what it had waiting, and is only *following*. It then makes no sound, even at the ending, until you play or ask in it, give up or press Watch again.
- Watching never changes a lesson. A tab in which you press nothing never costs another what it has waiting, though a hidden tab may play slowly.
- A try is finished once, however many tabs show it. If its own tab is closed or slow while it's ending by itself, another finishes it a moment later. That isn't playing, even if you press Ta-da there, so the first tab keeps what it has waiting.
- Tabs share the slate too, and the latest edit wins. Writing isn't playing, so it never drops another tab's waiting moves, or changes which tab is heard. A move never undoes an edit.
- Each tab opens the slate separately, and has its own cursor. After another's edit, a cursor that was at the end stays there, and any other keeps its position if the slate is still that long.

There are four exceptions to what's kept.

- **The browser keeps the twelve lessons that you played last.** A move on a slate counts as playing, and an edit makes its lesson the latest. A trick that you've only chosen, or whose slate you cleared before any move, isn't one of them, and is kept until you play or choose another.
- **Of two moves, requests or edits at the same instant, one may be lost,** but only if they're in the same trick. The tabs then agree.
- **If a save is unreadable or has been dropped,** an open tab keeps its lesson and slate, and saves both at its next move or edit. A fresh tab follows that save like any other. If the fresh tab starts the trick again first, the open one follows it, but writing on the slate doesn't count as starting.
- **If saving fails,** the tab says so and keeps what it has. It follows no other tab until it has saved again. If another has saved meanwhile, in any trick, it can't save until it's reloaded, since that could erase the other's work.

Lessons that any earlier version saved still open, with an empty slate if they had none. A tab that's still running a version that kept all lessons together doesn't see this one's saves, and in a trick that both play, this one's lesson is kept.

## Known limits

- In forced colors, a hunch's mark picks out no move, and the slate is hard to read.
- The top bar runs off a screen 700 wide with text at 24 pixels.
- A double click on Perform also finishes the try.
- The open slate hides the line under the picture, and can crop the sky.
- A save that can't be read is lost without a notice.
- Going back to an earlier version hides newer saves, and one from before Go easier can rewrite older lessons' barks.
- Saved lessons are replayed, so changing her rules would change their barks.

## What's proved

These hold for every routine, and every sequence of moves and requests to go easier.

**Progress and barks** (progress.stet, attempt.stet, lesson.stet)
- Progress is exact: the routine and the try do share that many moves in order, and no more.
- A try gets a bark if and only if its progress reaches its standard, and the barks come at just the moves described above. The lesson reports each one as it's earned, and counts a fish for each.
- A try takes every move until it's full or has the whole trick in it, and none after that. No finished try is empty.

**Her standard** (lesson.stet, standard.stet, coach.stet)
- It starts at one, and rises and falls exactly as described above. Each try is held to the standard that the tries and requests before it call for.
- Making a move never changes it. Finishing a try changes it by one at most, never upward after silence or downward after a bark. It stays between one move and the whole routine.
- Asking lowers it by exactly one, and starts both counts again. It does nothing at a standard of one, in the middle of a try, or after the ending. It never makes a move, or changes a finished try, its barks or its fish.

**The ending** (lesson.stet, flourishes.stet, superstitions.stet)
- A lesson counts as mastered exactly when two finished tries have had the whole trick in them, and no try comes after that. Giving up keeps the try that was under way. The best try is the latest of those that got furthest.
- Any flourish can be removed from its try without losing progress, and so can all of them at once. The moves that count are the earliest that give its full progress.
- The superstitions, their tries, their order and whether they were outgrown are exactly as described above, and each is listed once.
- In each try that a superstition names, you really made that move, she barked later in that try, and it could have been removed without losing progress.

**The slate** (slate.stet, hunches.stet)
- A move goes in at the cursor, Backspace removes just the one before it, and the others keep their order. A move is refused only when the slate is full, and it never holds more than its limit.
- Hunches, the tries that rule them out and those tries' marks are exactly as described above. No try ever rules out her real trick.
- The check gives nothing away. If two tricks of one size have the same moves, standards and barks in their notebooks, any slate gets the same answer and marks in both.

**Tricks and saving** (trick.stet, diary.stet, shelf.stet)
- Every trick deals a routine of its level's size, with no move twice running. The name in its address reads back as the same trick.
- A saved lesson comes back with the same tries, barks and standards, and is as mastered or given up as it was. A trick with nothing saved starts afresh. Whatever is saved, you get a lesson in the routine that you asked for.
- Saving a lesson keeps all its moves and requests, or else is refused and changes nothing. It's never refused if nothing is saved for that trick, or if it's the saved lesson or one move, request, Ta-da or giving up further on.
- Saving a lesson never removes or changes that trick's finished tries or its slate, or changes its lesson once that has ended. That it doesn't save over an unfinished try, or a request since the last finished one, is only tested.
- An edit to the slate is saved unless the lesson has ended, and changes none of that lesson's saved moves, barks or standards.
- The twelve lessons that you played last are kept, and a move or an edit in a thirteenth drops the oldest. That their separate saves read back as the same twelve is only tested, and so is which are dropped from an older version's text.
- A trick is saved under a key that no other trick can have. Saving it removes only saves that the tab has read, and of those only its own, ones that have been replaced, and ones whose trick is no longer kept.

**The page** (timing.stet, app.stet, art/scene.stet). Only three small things are proved of it, and they assume that Stet's experimental model of pages is right.
- It asks for her bark at each move that earns one as it's played, and at no other time.
- Every sound goes through one function.
- The player's swaying keeps time with the scenery, on both sides of the pool.

One rule is checked on every save. A lesson has to have the routine and the move limit of the trick that it's saved under, and its slate has to be within that limit.

## What's only tested

What a key does, what's drawn or heard, and what reaches the browser's storage are only tested. The page tests run in Chromium with a simulated clock, and the scripts in test/ drive the built site in real time.

- **Playing.** Tests press keys at random times, ending each try with Ta-da, and compare the page with the rules. After every event, the lesson has to be in the trick that the address names, and until it ends, the flag has to be at her standard. Slow models check her standard and the slate's marks, and a player who only tinkers blindly masters a typical trick of each size.
- **What's shown.** Tests read back the tiles, the notebook, the slate, the narration, the ending, the chart and some of the canvas's pixels. They use the keyboard, the mouse and touch, and play the first lesson above.
- **Addresses.** Tests pin eighteen routines, a digest of 10,000 for each level, and each level's move limit. They try damaged links, random walks through Back and Forward, and a page that the browser has kept frozen.
- **Saving.** Tests pin the stored keys and text, open older versions' saves, and try storage that's full, unreadable or has lost the lesson.
- **Tabs.** Tests take random steps in two tabs, with one trick and with two, and hold their saves back or mix their writes. Scripts play and watch in hidden tabs, and close one.
- **Screens.** Tests press each button that scrolls from three places on three screens. A script measures about 170 sideways sizes, for a mouse and for touch, in whatever fonts Chromium has.
- **Sound.** Tests listen in the synthesizer's place for which sounds are played, and for silence when a tab is muted or following. A script meters Chromium's output, and suspends it. Nothing checks what the sounds are like.
- **Less motion.** Tests watch a line of pixels across each of nine ornaments, and a patch that confetti falls on. A new ornament needs a row in page_tests/stage.tests.

## The code

The code is in site/src, and it calls a try an *attempt*. The rules' tests are beside their files. The tests that open the page are in page_tests/, by subject, and their shared steps are in test_helpers/.

| Part | Files |
|-|-|
| The rules, with no vars or views | moves, trick, progress, attempt, coach, lesson, flourishes, superstitions, slate, hunches |
| Her standard as the claims define it, and lemmas | standard, proofs/ |
| The lesson in hand, and playing it out | game, cues, timing, slate_state, curtain_call, narration, scrolling, sound |
| Addresses, Back and Forward | address, history |
| What's saved, under which keys, and when | diary, cleared, shelf, saved |
| Keeping up with other tabs | roles, finishing |
| Views | app, menu, stage, controls, slate_view, tiles, notebook, how_to_play, ending, chart |
| The canvas's drawings, and the sounds | art/, motion, layout, synth |

The styles are in site/styles. picture.css decides the picture's size on every screen, and stacked.css, compact.css and sideways.css lay out the smaller ones.

The page uses Stet's look, icons, dialog, toasts, tabs, tooltips and shortcuts. It leaves extra/data_table, because the notebook is a running list of tile strips, with no columns to sort or filter. It leaves extra/sortable, because the slate is edited at a cursor and not by dragging, and widgets/list_keys, because the plain arrows are moves.
