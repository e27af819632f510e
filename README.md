# The Seal Trains You

The seal is the coach today. She has a trick in mind, and her only word is a bark. You string together steps, spins, bows and headers around her pool, and work out from her barks what she wants. At the end she performs the trick, and you see every useless flourish that you came to believe in.

It's a web page that draws on a 2D canvas, written in Stet. Stet's pages are experimental, and this one has only been tried in Chromium.

    stet run --watch                  # serves it at http://127.0.0.1:8080
    stet prove --thorough             # proves the claims
    stet test --thorough --scripts    # needs Node 22.15 or later, and Chromium
    stet release                      # writes the site to site/dist

## How to play

| Step left | Step right | Spin | Bow | Header | Ta-da, to finish a try | Go easier |
|-|-|-|-|-|-|-|
| ← | → | S | ↓ | ↑ | T | E |

Each has a button too. Her flag shows how many of her moves she wants in order, and she barks at the move that gets you there. If she wants too much, [ask her to go easier](#going-easier). The notebook keeps your tries and can repeat one, and [the slate](#the-slate) lets you plan a try or check a guess. Do the whole trick twice to finish, or give up and she'll show you.

A trick has 3, 4 or 6 moves. The page's address names it, so a friend can try the same one. An address always names the same routine, since links and saved lessons hold only that name.

## The rules

The brief gives the three in bold. The rest is how this page reads them.

**Progress is an exact count of the routine's moves performed in order.** It's the length of the longest sequence that the routine and the try have in common. Extra moves do no harm, and a missing move doesn't spoil those after it. Where you stand never matters.

**The seal never rewards a try below her standard, and changes it only between tries.**
- She barks at the move that brings a try up to her standard, and at each later one that adds progress. Every bark comes with a fish.
- Her standard starts at one move. It rises by one when you beat it or have met it twice, since that much is then usual. It falls by one after three silent tries in a row, or when you ask. Both counts start again when it moves, so silences that can't take it below one don't cancel an earlier hit.
- A try ends at Ta-da, when it's full, or as soon as it has the whole trick in it. Ta-da with no moves isn't a try.

**A move is called a superstition only if removing it loses no progress.**
- A *flourish* is a move that a try didn't need. Where more than one choice of a try's moves would give its full progress, the earliest count: the first counted move is as early as it can be, then the second, and so on. Every other move is a flourish. So if either of two moves would have done, only the later is one.
- A move that she barked at can be a flourish too, if an earlier one does as well, or if the try's full progress can't be reached with it.
- A *superstition* is the same flourish, ahead of the same needed move, in two or more rewarded tries. So what you do after a try's last bark is never one. The ending lists them all, with those from the most tries first, and marks every other flourish too.
- A superstition is *outgrown* if you earned a bark in a try without it, and never went back to it, even in a silent try. Otherwise you believed it to the end.
- The question marks under "Your version", "Your slate" and "Every try", the curtain call and the superstitions all follow that one choice of moves, in saved lessons too.

Keys pressed while a try ends by itself are dropped, since the page can't tell which try they were meant for. To type the next try ahead, press Ta-da first. S, T and E need a Latin keyboard layout, and have their buttons.

The browser keeps the twelve lessons that you played last. A trick that you've only chosen isn't one of them, and is kept until you play or choose another. A move is saved as it's made, and a Ta-da once it's over, so a reload drops any that are still to come.

The lesson on the page is always in the trick that its address names, and is never saved under another. After New trick, Back returns to the lesson that you left, finished or not, and Forward to the new one. Moves still waiting are dropped, as at a reload. Opening the page adds no step for Back.

The question about giving up closes when its lesson ends, in whichever tab, or is left by Back or Forward. It never gives up another lesson.

An address that gives no trick resumes your latest lesson if it's unfinished, and otherwise deals a Matinee. So does one whose trick can't be read, even an empty `?trick=`, but then a notice says that the link is damaged, until you dismiss it or reload. A link that's cut down to another valid name, as `gala-31` to `gala-3`, can't be noticed.

Nothing that you do in one trick undoes or drops anything in another's lesson or slate, even at the same instant, apart from the limit of twelve and a failed save. Each trick is saved by itself. Lessons from when they were all saved together open as they did, but a tab that's still running that version doesn't see what this one saves, and in a trick that both play, this one's lesson is kept.

Tabs with the same trick share one lesson, and nothing that you do in one removes or changes a finished try that another has saved, or changes a lesson that has ended. The limit of twelve lessons still applies, as does the one on the same instant.
- A tab shows what another has saved, without a reload, and its next move goes on from there. Moves that it still had waiting are dropped.
- A tab that's only following makes no sound, even at the ending. It's heard again once you play or ask in it, give up or press Watch again.
- Watching never changes a lesson. A tab in which you press nothing never costs another its waiting moves, Ta-das or requests, though a hidden tab may play them slowly.
- A try is finished once, however many tabs show it. If its own tab is closed or slow while it's ending by itself, another finishes it a moment later. That isn't playing, even if you press Ta-da there, so it drops nothing that the first tab has waiting.
- Of two moves made in different tabs at the same instant, one may be lost, but the tabs then agree.
- If the saved lesson is unreadable or has dropped out of the twelve, an open tab keeps what it has, and saves it at its next move. If another tab starts that trick afresh first, it follows that one.
- If saving fails, the tab says so and keeps what it has. It follows no other tab until it has saved again. If another has saved meanwhile, in any trick, it can't save until it's reloaded, since that could erase the other's work.

Sound begins with your first click or game key, so an ending that you reopen is quiet until then. If the browser suspends the sound, the next click or game key brings it back, unless it's muted. Sounds that came meanwhile aren't played late.

When you ask to see something performed, the page brings it into view. It doesn't move if that's in view already, and it jumps there for those who ask for less motion. Nothing done in another tab scrolls it.
- Repeat and Perform show the picture, the try in hand and Ta-da, and their first move waits for that.
- Watch again and giving up show the whole picture before she starts.
- Choosing a level shows the top of the page. Not now leaves it where it was.

On any sideways screen from 568 by 320 up, the whole picture, the try in hand and its eight buttons are in view together, with the slate open or closed. A short screen has the buttons beside the picture, or a smaller picture.

For those who ask for less motion, the scenery holds still and there's no confetti. The moves, and what answers them, still play.

## Going easier

The Go easier button is there until the ending, whether the slate is open or closed.
- Between tries, it lowers her standard by one, and her counts of hits and silences start again. From there she raises and eases it as usual. The line under the picture says that you asked until your next move, even after a reload.
- It costs no fish, makes no sound, and isn't a move or a try. You can ask as often as you like, but a key that's held down asks once.
- It looks unavailable, and it and its key do nothing, at a standard of one and in the middle of a try. A try has begun as soon as it has a move, even one that's still waiting.
- Once you've pressed Ta-da, you can ask ahead. The request waits until that try is over and she has judged it, and is dropped whenever waiting moves are. While her flag still says one, you can ask ahead only if the try in hand has the whole trick in it.
- It never changes a finished try, its barks or its fish. The notebook, the chart and the slate's check go by the standard that each try was held to, and the open slate stays as it was.
- It's saved with the lesson, and tabs share it as they share a move. Lessons that were saved before you could ask open as they did.

## The slate

Each lesson has a slate for plans and hunches, which is empty at first. The Slate button opens and closes it until the ending, even while moves play.

**Writing.** While it's open, the five move buttons and keys write on it at the cursor, and perform nothing. Writing never makes a move or a sound, or changes a try, a fish or her standard.

| Move the cursor | To the start or end | Remove the move before it | Perform |
|-|-|-|-|
| Shift ← and Shift → | Home and End | Backspace | T |

- A click or a touch puts the cursor at the nearest gap. Buttons step it, remove a move and clear the slate. The cursor is at the end each time that the slate opens.
- It holds as many moves as a try, and then refuses more and says so.
- Copy to slate replaces it with a try from the notebook, and opens it. Repeat still performs that try, and leaves the slate as it is.

**Performing.** Perform takes Ta-da's place. It closes the slate and plays its moves as Repeat would, so they earn just what typing them would, and the try stays open for more. It works only when Repeat does and the slate has moves. Any that are left once the try has the whole trick are dropped. The slate keeps its moves, and editing it never alters those already waiting.

**Hunches.** A slate with exactly as many moves as her trick is a *hunch*, even if she'd never deal it.
- A finished try *rules it out* if, had the hunch been her trick, she'd have barked at different moves, at the standard that the try was held to. The try in hand doesn't count.
- The open slate says that it isn't a hunch, that there are no tries, that it fits them all, or which is the latest to rule it out and how many more do. The notebook marks each of those at the first move that differs.
- That depends only on the slate's moves, the level and what the notebook shows, so it gives nothing away. Her real trick always fits.

**Keeping.** The slate is saved with its lesson at each edit. It survives reloads, Back and Forward, which close it. Lessons that were saved before there was a slate open with an empty one.
- A lesson with moves on its slate counts as played, for the limit of twelve, and an edit makes it the latest. If you clear the slate before any move, the trick is again one that you've only chosen.
- Tabs share it, and the latest edit wins. Each opens it separately and has its own cursor. After another tab's edit, a cursor that was at the end stays there, and any other keeps its position if the slate is still that long.
- An edit never drops another tab's waiting moves or silences it, and a move never undoes an edit, apart from the limit on the same instant. Writing isn't playing, so a tab that's following stays quiet.
- If the saved lesson is unreadable or has dropped out of the twelve, an open tab keeps the slate too, and saves both at its next move or edit. A fresh tab follows that save like any other. Writing on that trick's slate in a fresh tab doesn't count as starting it afresh.

**The ending.** The slate closes for good. If it has moves, they're shown under "Your slate", with their flourishes and a tally, and no barks. It isn't a try, and adds no superstition.

## What's proved

These hold for every routine, and every sequence of moves and requests to go easier.

**Progress and barks** (progress.stet, attempt.stet, lesson.stet)
- Progress is exact: the routine and the try do share that many moves in order, and no more.
- A try gets a bark if and only if its progress reaches its standard, and the barks come at just the moves described above. The lesson reports each one as it's earned, and counts a fish for each.
- A try takes every move until it's full or has the whole trick in it, and none after that. No finished try is empty.

**Her standard** (lesson.stet, standard.stet, coach.stet)
- It starts at one, and rises and falls exactly as described above. Each try is held to the standard that the tries and requests before it call for.
- Making a move never changes it. Finishing a try changes it by one at most, never upward after silence or downward after a bark. It stays between one move and the whole routine.
- Asking lowers it by exactly one, and starts both counts again. It does nothing at a standard of one, in the middle of a try, or after the ending. It never makes a move, or changes a finished try, its barks or its fish.

**The ending** (lesson.stet, flourishes.stet, superstitions.stet)
- A lesson counts as mastered exactly when two finished tries have had the whole trick in them, and no try comes after that. Giving up keeps the try that was under way. The best try is the latest of those that got furthest.
- Any flourish can be removed from its try without losing progress. So can all of them at once, which leaves only moves that count.
- The moves that count are the earliest that give the try's full progress, and no flourish could have counted in place of a later move.
- The superstitions are exactly the flourishes that came ahead of the same needed move in two or more rewarded tries. Each is listed once and names all its tries, and those from the most tries come first.
- In each try that a superstition names, you really made that move, she barked later in that try, and it could have been removed without losing progress.
- A superstition counts as outgrown exactly as described above.

**The slate** (slate.stet, hunches.stet)
- A move goes in at the cursor, Backspace removes just the one before it, and the others keep their order. A move is refused only when the slate is full, and it never holds more than its limit.
- A slate is a hunch exactly when it's the size of her trick. A finished try rules it out exactly as described above, and is marked at the first move that differs, with whether she'd have barked there. The slate names the latest such try, and counts the others correctly.
- No try ever rules out her real trick.
- The check gives nothing away. If two tricks of one size have the same moves, standards and barks in their notebooks, any slate gets the same answer and marks in both.

**Tricks and saving** (trick.stet, diary.stet, shelf.stet)
- Every trick deals a routine of its level's size, with no move twice running. The name in its address reads back as the same trick.
- A saved lesson comes back with the same tries, barks and standards, whether or not you asked her to go easier, and is as mastered or given up as it was. A trick with nothing saved starts afresh. Whatever is saved, you get a lesson in the routine that you asked for.
- Saving a lesson keeps all its moves and requests, or else is refused and changes nothing. It's never refused if nothing is saved for that trick, or if it's the saved lesson or one move, request, Ta-da or giving up further on.
- Saving a lesson never removes or changes that trick's finished tries or its slate, or changes its lesson once that has ended. That it doesn't save over an unfinished try, or a request since the last finished one, is only tested.
- An edit to the slate is saved unless the lesson has ended, and changes none of that lesson's saved moves, barks or standards.
- The twelve lessons that you played last are kept, and saving a thirteenth drops the oldest. One move on a slate is enough to count as playing, so an edit can drop a lesson too.
- A trick is saved under a key that no other trick can have. Saving it removes only saves that the tab has read, and of those only its own, ones that have been replaced, and ones whose trick is no longer kept. That the separate saves read back as the same twelve lessons is only tested, and so is which are dropped from an older version's text.

**Where the proofs stop.** They cover the rules, and not the page around them. What a key does, what's drawn, and what's written to the browser's storage are only tested. Three small things are proved of the page itself, assuming that Stet's experimental model of pages is right:
- It asks for her bark at each move that earns one as it's played, and at no other time. That each sound is the right one is only tested. (game.stet, app.stet)
- Every sound goes through one function. That this function heeds Mute, and is quiet in a following tab, is only tested. (app.stet)
- The player's swaying keeps time with the scenery, on both sides of the pool. That both stop for less motion is only tested. (art/scene.stet)

## What's only tested

- That an address still names the routine that it always has. Tests pin eighteen routines, a digest of 10,000 for each level, and each level's move limit. They open four of those addresses in Chromium too.
- That the page saves each move and reads its lessons back, including text that's already in browsers. Tests also check which lesson it resumes when the address names none, and which links get the notice.
- That one trick never undoes another. Tests take random steps in two tricks while each tab's saves are held back from the other, mix their writes in any order, and compare the saves with a diary that's kept whole. A script plays two tricks in hidden tabs.
- That tabs follow each other. Tests take random steps in two tabs, and try moves at the same instant, a missed save, a closed tab, and storage that's full, unreadable or has lost the lesson.
- That watching changes nothing. Tests open a second tab just as a try is ending, and hold its saves back. A script watches a hidden tab, and closes one.
- Back and Forward, by random walks through the history, and by a script for a page that the browser has kept frozen. Also when the question about giving up closes.
- That writing on the slate makes no move or sound, that Perform plays what's written, and that the slate's words and marks are drawn as they were found. Tests use the keyboard alone, the mouse and touch, and compare the marks with a slow model.
- That the page saves the slate, closes it on leaving, and shares it between tabs. Tests write in one tab while another plays, and try a missed edit, a missed Clear, and storage that's full or has lost the lesson.
- That Go easier and its key ask once, and wait for a Ta-da that's still to come. Also that the request is saved and shared, and makes no sound. Tests ask at random times, race a request against another tab's move, and compare every run of seven tries and requests with a slow model.
- That the page plays the lesson that the rules give, with keys at random times, so long as each try is ended with Ta-da. After every event of every page test, the lesson has to be in the trick that the address names, and until it ends, the flag has to be set to her standard.
- All that the page shows. Tests play it in Chromium, and read back the tiles, the notebook, the narration, the ending, the chart and some of the canvas's pixels. They try interrupted moves, typing ahead, reloads and small screens.
- That what you ask to see comes into view. Tests press each such button from three places on three screens, and play in a second tab.
- That a lesson fits a sideways screen. A script measures the picture, the try, the slate and each button's label at about 170 sizes, for a mouse and for touch, in whatever fonts Chromium has.
- Which sounds are played, that Mute silences them, that a following tab makes none, and that they're heard from the first click or game key. Tests listen in the synthesizer's place.
- That a move's note and her bark really reach the audio output, and come back after the browser has suspended the sound. A script meters Chromium's output. Nothing checks what they sound like.
- That the scenery holds still for less motion. Tests watch a line of pixels across each of nine ornaments, in the lesson and after the curtain call, and a patch that confetti falls on. A new ornament needs a row in stage.tests.
- That it can be won. A simulated player who only tinkers blindly masters a typical trick of each size.

One rule is checked on every save: a lesson has to have the routine and the move limit of the trick that it's saved under, and its slate has to be within that limit.

## The code

It's in site/src, with each file's tests beside it. The scripts in test/ drive the built site in Chromium, in real time.

| Part | Files |
|-|-|
| The rules, with no vars or views | moves, trick, progress, attempt, coach, lesson, flourishes, superstitions, slate, hunches |
| Her standard as the claims define it | standard |
| Other plain functions | cues, diary, shelf, narration, motion, layout |
| State and timing | game, saved, writing, curtain_call, scrolling, sound |
| Views | app, menu, stage, controls, chalkboard, tiles, notebook, ending, chart |
| The canvas's drawings, and the sounds | art/, synth |
| Lemmas for the claims in flourishes and superstitions | proofs/ |

The page uses Stet's look, icons, dialog, toasts, tabs, tooltips and shortcuts. It leaves extra/data_table, because the notebook is a running list of tile strips, with no columns to sort or filter. It leaves extra/sortable, because the slate is edited at a cursor and not by dragging, and widgets/list_keys, because the plain arrows are moves.
