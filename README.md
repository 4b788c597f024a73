# The Mayor Nods Along

A game in a web page. You are the legs inside a giant papier-mache mayor, whose head sits on a spring. Whatever it's doing as he passes a petition becomes law, and the next morning's *Wobbling Bugle* prints it all. There are three parades of under a minute each, with geese in the road and a brass band behind you that won't wait. Play one by itself, or serve a term: all three, then Polling Day, and then the voters.

| To | Do this |
|-|-|
| Walk | Hold → or D |
| Nod at a good idea | Let go before its line, and then walk on |
| Shake at a bad one | Sidestep with ↑ and ↓, or W and S |
| Say nothing to a trap | Walk evenly, or cancel the wobble with a well-timed step |
| Pause, restart or mute | Press P or Escape, R, or M |

The buttons under the street do the same for a mouse or two thumbs, and a gauge beside them shows how close the band is. A key that's held through a pause stays held, unless you leave the window. The browser remembers your best ratings and your term, from the moment that he reaches the town hall.

It's written in Stet, whose pages are experimental, and has only been tried in Chromium.

    stet run --watch    # serves the page
    stet test           # runs the tests, some of them in Chromium
    stet test --scripts # also runs test/, which needs Python 3.10 and Chromium
    stet prove          # proves the claims
    stet release        # writes the site to site/dist

## The rules

- **After a pause, the parade waits for a move.** The street stands still in plain view, the band stops playing, and a prompt says how to go on. The first key or button that walks or sidesteps sets it going from just where it was. If one is already held as the pause ends, there's no wait. So a pause changes no answer, if you go on with the moves that you held before it.
  - Any such key ends the wait, even a tap. Going on with only a sidestep makes a mayor who was walking brake, and to go on with two moves at once, hold both before the pause ends.
  - It waits before his first step too, since a sidestep may have set his head going, but only the prompt to set off shows.
  - It doesn't wait during the bow, and the paper comes out by itself.
  - While it waits, pausing, leaving the window, restarting and muting work as they do while he walks. A restart ends the wait.
- **A move may cancel its own wobble,** as a stop of about two seconds or a sidestep of a little under one does. The pause screen says so, and the clerk asks for a brief stop, or a quick sidestep toward the side with room.
- **The band may pass a law.** That's the price of dawdling. Being walked into from a standstill, with a still head, makes a nod of up to 22% on Goose Fair, which counts for about half a second, and of 35% on Lantern Night, which counts for about two and a half. On Market Day it's only 9%.
- **Leaving during the bow skips the paper,** whether by starting over or by going back to the poster. The rating is kept, or in a term the decisions.
- **A paper's buttons take two rows at most,** in windows down to 320 wide.
- **A second thumb can press any button above the street or on the pause screen,** while the first holds a move. A tap acts once, as the finger lifts from the button, and presses nothing that comes up under it. A finger that stays down through a pause stays held, as a key does.
- **A printed paper has every story once,** in the screen's order, on as many sheets as it takes, and none is split between two. It has no buttons or tablecloth, and its answers need no backgrounds. While the statute book is open, that's printed instead.
- **The street's screen fits at any default font from 16 to 24 px,** in every window that it fits at 16, and the street keeps at least three quarters of its height. Its text grows only as far as the window has room, which on most phones is little or not at all. The other screens follow the setting, the pause screen among them, and scroll if they must.
- **In a high-contrast theme,** light or dark, each gauge shows its whole length and its level, and Nod and Shake their 20% marks. The walking buttons are outlined.
- **P, R and M go by the letter that a key types.** A key that types a non-Latin letter, or a vowel sign as in Hindi, goes by its place on a US keyboard. W, S and D always go by their places, and a key for a move is only that move.

### Limits

- A mouse has to let go of "Hold to walk" to reach Pause, which brakes.
- The walking buttons take no new touch while the pause screen shows, so taking up two moves during a pause needs a keyboard.
- A tap that begins with no other finger down is lost if another finger lands and lifts before it ends.
- Where a sidestep's key types R, as on Colemak, starting over is on the pause screen.
- A saved term that can't be read counts as none, without a word.

### A term in office

- **A term is Market Day, Goose Fair, Lantern Night and Polling Day,** in order, each with its paper. No proposal comes up twice in it, except on appeal. A single parade never touches a term, and a term never changes a best rating.
- **Polling Day** has no geese, and Goose Fair's band. Three good proposals, three bad ones and two traps stand in a shuffled order, every 10 m from 10 m. The clerk is impartial: no color, chalk or advice hints at a petition's wise answer until it's been answered.
- **The statute book** takes a parade's decisions as he reaches the town hall. It lists each proposal once, in the order first heard, with that day and its latest answer. It opens from the poster, the term's papers and the result.
  - Each entry is marked as the paper would mark it: wise, dithering or a blunder.
  - Above the entries is his vote so far, as the sum that the result shows, and what it takes to be re-elected or get a statue. Once Polling Day is over, it's the result's vote. An empty book shows none.
- **Each parade after the first ends with up to three appeals,** every 10 m after its last ordinary petition, with the town hall 7 m beyond. They're the book's blunders and then its dithers, each in the book's order. Nothing is appealed twice, and an appeal's answer replaces the book's even if it's worse.
- **A paper prints its appeals in a Court of Appeal,** after the other stories and in the order of the route. Each says whether it was upheld or overturned, for better or worse, with the answer that the book had as the parade started, and that answer's day. "Copy the headlines" follows the printed order.
  - The paper leads with the day's worst decision, the earliest of several, even if that's an appeal. No petition is printed twice, so that appeal has its line in the lead, and the Court has only the others. With no others, there's no Court.
- **Laws show.** Each good or bad proposal that stands approved as a parade starts has a captioned drawing along that street, which obstructs nobody and hides no placard, line, goose or other drawing.
- **His vote** is the book's approval, worked out like a paper's, less one for each goose startled in the finished parades, and never below 0. At 95 or more he gets a statue, at 80 to 94 he's re-elected, and below that a goose wins. Going on from the result to the poster ends the term.
- **Short of the town hall, nothing counts.** After starting over, leaving or reloading, that parade comes again with the same petitions. From the town hall on, it can't be started over or walked again.
- **Resigning** asks first, and then forgets the term. A damaged saved term counts as none. Neither costs a best rating.
  - A saved term is damaged if no play could have made it. It names each proposal by its plea, so rewording a plea ends any term that has it.
  - If the browser can't save, the term goes on until the page is closed or reloaded.
- **Tabs share the term.** If another tab finishes the parade that this one is walking, or ends the term, this one goes back to the poster.

### What's proved and what's tested

These are **proved** of the game's rules. The proofs stop short of three things, which are only tested:

- **What the page shows,** and which key or button makes which move.
- **Saving and reading back.** That's more than reloads: the book, the appeals, the laws and the vote all come from the term as it's read back.
- **Scoring short of perfect.** It's proved which answers are wise, and that approval is 100% exactly when they all are. Whether a wrong answer is dithering or a blunder, that a blunder is worse, and any approval under 100% are only tested. The lead story, the appeals and the vote rest on those.

The head:

- **The larger motion gives the answer.** It's undecided exactly when both swings are under 20% of a full one. Otherwise it's approved if the nod is wider than the shake, and rejected if it isn't.
- **A swing's width is measured fairly.** It counts bend and momentum alike, and the neck can't bend beyond it in the next tick, of which there are 240 a second. Its percentage is that width, rounded down and at most 100, and never contradicts the answer.
- **Braking makes a nod.** Any braking throws a resting head forward. A full stop from full speed, going straight, leaves a nearly still head nodding. That needs a clear road: the band at least 35 cm behind, and no goose in the next 105 cm.
- **Swerving makes a shake.** Any swerve sets a resting head moving sideways. A twelfth of a second into a sidestep, a nearly still head is shaking. That needs a clear road, 10 cm of room, a shake that was under 10%, and a mayor who was standing or going straight at full speed. What's left of a nod or a shake by the time he reaches a line is only tested.
- **A swing goes on long after its cause.** Left alone it dies down, but a swing of 1% to 100% keeps at least 99.7% of its energy in each tick. A swerve can't disturb a nod, nor a change of pace a shake.
- **The keys never move the head directly.** It moves only as time passes, by its own swing and by real changes in the walker's speed. A nod can't grow without a change of pace, nor a shake without a swerve. The drawing of the street never asks which keys are held, but that nothing else tells it is only tested.

A parade:

- **A petition is answered as he passes it,** from the head as it is in that tick, and never sooner. A new parade starts with a still head, and with every petition that it was given in its place and unheard.
- **A decision stands for the rest of the parade.** Short of starting over or leaving, no step of the rules takes one back or moves him backward, and nor does pausing or resuming. That the rest of the page never puts back an earlier copy of the game is only tested.
- **A pause leaves the parade as it was,** and so does the wait after it. He waits exactly when he's short of the town hall. Pausing and resuming do nothing on the poster or the paper. That it takes a move to end the wait is only tested. Letting go of "Hold to walk" to reach Pause, as a mouse must, comes before the pause, so it brakes like any other stop.
- **A goose stops him dead** if it's standing up to 70 cm ahead and less than 34 cm to either side, unless the band is pushing him. The band never slows him, and pushes only while it touches him, at no more than its own pace. Clear of both, he walks as he would on an empty road, and neither hinders a sidestep.
- **A parade can't get stuck.** From his first step to the town hall, the band keeps up at least its own pace, and never passes him.
- **The keys don't steer him during the bow.**
- **The clerk has no hint for an unanswered petition on Polling Day,** and otherwise hints at the wise answer.

The paper:

- **The newspaper lists every petition exactly once,** with its answer, its headline and any decision that it appealed against, and has no other stories. It can be printed exactly when the parade is over, and is always about the parade that was just walked.
- **It leads with the day's worst decision,** the earliest of several, whether or not it's an appeal. The Court of Appeal has every other appeal, in the order of the route, and nothing else.
- **A saved rating outside 0 to 100 counts as none.** A new rating replaces that or a worse one, and other days keep theirs.

A term:

- **The book lists every proposal of the finished parades exactly once,** with its last answer, and has no other entries. A parade hands in each of its petitions with the answer that his head gave it, and nothing short of the town hall. The book is put together in the order first heard, with each entry's first day, but that they stay so afterward is only tested.
- **No parade counts twice,** or out of its turn, and entering one leaves the earlier ones as they were. That the parade which is due does get entered is only tested.
- **The appeals chosen are the book's blunders and then its dithers, three at most,** leaving out any that have been appealed before. No wise answer is chosen. That those are the ones on the route, marked as appeals, is only tested.
- **An appeal's earlier answer is the one that the book had as its parade started,** with the day on which that answer was given. A single parade has no appeals.
- **The laws in force are those of the proposals that stand approved.** That each good or bad proposal has its own is only tested.
- **The vote is the book's approval less the geese startled in the finished parades,** and never below 0. The election is held only after the fourth parade, and gives a statue exactly at 95 or more, and the goose exactly below 80. That the book's approval is worked out like a paper's is only tested.
- **The book's vote is that same sum,** and there's one exactly when the book has an entry. After the fourth parade, it's never anything but the result's.
- **A term's parade earns no best rating, and a single parade enters nothing in a term.**
- **Starting over does nothing once a term's parade has reached the town hall.** That nothing else offers that parade again is only tested.
- **The game ends a term only once its four parades are over, or the player has said yes to a question.** That doesn't stop one from being lost because it can't be saved or read back. That beginning a term never replaces another is only tested.

These are **only tested** too.

- Which stops and sidesteps count, as listed below, how big a nod the band's shove makes, and that a swing halves in three seconds.
- What's on each day's route. No proposal comes up twice in a term except on appeal, nor in the first run through the three single parades.
- That each parade can be walked without a mistake or a startled goose. That's tried with every run of appeals, and in all 560 of Polling Day's orders.
- That a parade which is left comes again with the same petitions, that a damaged term counts as none, that one from before the Court of Appeal goes on as it was, and that two tabs share a term.
- The frame loop: he walks at the same pace at 10, 50 and 144 frames a second, and a stall moves him on by only a tenth of a second. The paper comes out after the bow.
- The stars, the order of the stories between the lead and the Court, and that the copied headlines follow the printed order.
- What the page draws from the rules, since no claim can say what a view shows: the head, the gauges, the lines, the stamps, the printed paper, the book with its marks and its sum, and the result. That includes wording an appeal as upheld or overturned, handing the book the right term, and showing no hint on Polling Day.
- That each street has room for all its laws, clear of the placards, the lines and the geese.
- That no key moves the drawn head by itself, and that the street's screen, the pause screen, the book and the result fit windows down to 320 by 568 and 480 by 320, where a paper's buttons take two rows at most.
- What's held after a pause, and that a tooltip takes no press from a shortcut.
- The wait and its prompts, against a model, and that a paused parade's paper matches an unpaused one's. The band's hopping is a CSS animation, so a test sees only the class that stops it.
- Saving, and that a saved rating which isn't a whole number counts as none too.

The second thumb, printing, large fonts, high contrast and keyboard layouts are **all five tested, and none is proved.** The tests use headless Chromium's emulation, so none has been tried on a real phone, printer, theme or keyboard, or in another browser.

| What | Where | What's tested | What isn't |
|-|-|-|-|
| A second thumb | site/src/thumbs.tests, test/double_taps.py | A tap on each button does what a click does, a pause by thumb changes no answer on Market Day, and a double tap presses nothing else | A pen, and a touch that scrolls the pause screen |
| Printing | test/printing.py | A term's four papers as PDFs, on A4, Letter, A5 and A4 sideways, at 16 and 24 px: each story is whole, once and in order, with no button, and the screen is unchanged. Also the print styles' colors | How the sheets look, since the script reads only their words |
| Large fonts | test/large_fonts.py | Lantern Night's start at 20 and 24 px in 80 windows, and that a paper and the pause screen follow the setting | The longest pleas and a route with appeals, which are tested only at 16 px |
| High contrast | test/forced_colors.py | Each bar's length, level and mark, read from pictures of a light theme and a dark one | The other screens |
| Keyboard layouts | test/keyboard_layouts.py | The 26 letters' keys on twelve layouts | Input methods, as for Japanese |

The proofs assume that nothing panics. Overflow, as of the distance walked or the count of ticks, is **checked at run time**. No parade comes near it.

A test checks that the sound plays without an error, but nobody has listened to it.

## Which moves count

A move jolts the head as it starts and again as it ends, so it can cancel its own wobble. That's fair play. Each move here begins with a still head, clear of the geese and the band, and is judged half a second after it ends. One that falls between two rows may go either way.

| Move | The head is |
|-|-|
| Letting go at full speed for 0.1 to 1.9 s, and walking on | nodding |
| The same for 0.05 s or less | nearly still |
| The same for 2 s, when setting off cancels what's left of the nod | nearly still |
| Stopping after walking for 0.4 to 3 s (he reaches full speed in 1) | nodding |
| Stopping after walking for 0.35 s or less | nearly still |
| Setting off | nearly still |
| A sidestep of 0.15 to 0.65 s, with 15 cm or more of room | shaking |
| A sidestep of 0.95 s or more, with 105 cm or more of room | shaking |
| A sidestep of 0.75 to 0.85 s, about as long as one shake, with 85 cm or more of room | nearly still |
| A longer one with 85 to 100 cm of room, since the curb ends it at that time | nearly still |
| A sidestep of 0.05 s or less, or with 10 cm or less of room | nearly still |

Wherever the line is in the second that he takes to set off again, a stop of 0.1 to 1.7 s counts. One of 1.8 to 2.2 s leaves the head nearly still for part of that second.

Room is the distance to the curb that he's stepping toward, and the road is 132 cm wide.

## Where the brief was silent

- **What if the nod and the shake are exactly equal?** The petition is rejected, since that leaves the town as it was. The gauges round down, so two that read the same are seldom a tie.
- A motion's size is the width of its swing. So a head that's rushing through the middle of a nod is still nodding.
- He passes a petition when his feet cross its line, on whichever side of the road he is.
- Besides good and bad proposals there are traps, which are best left undecided.
- Approval is the average, rounded down, of 100 for a wise answer, 40 for dithering and 0 for a blunder. Stars come at 60, 80 and 100.
- After the lead, the paper's ordinary stories go from blunders to dithering to wise ones. It numbers each story by its place on the route.
- A law's drawing is on a billboard over the sidewalk. They're spread along the street in the book's order, and don't change until the next parade.
- Once a petition is answered on Polling Day, its placard and line take their usual color and chalk.
- The poster has the statute book only while there's a term.

## The code

The game is all in site/src. rules/ has the rules and their claims, with no vars or views, and parade.stet there is the place to start. carnival.stet ties a parade to its paper, term.stet ties four of them to statute_book.stet and election.stet, term_record.stet is how a term is saved, moves.stet has the proofs about stops and sidesteps, and the claims about the whole page are in app.stet. game.stet, input.stet and saved.stet have the state. art/ has the drawings, screens/ has the HTML around them, and sound/ has the band. The scripts in test/ drive the built site in Chromium, for what a page test can't do.

The page uses Stet's look, icons, dialog, tooltips and shortcuts, and extra/data_table for the statute book. The walking keys are handled by hand, since shortcuts doesn't report a key that's held. So is Escape, since a tooltip that's showing would keep it from shortcuts. The newspaper doesn't use extra/data_table, since it's a page of stories and not a table. Decisions aren't toasts, since they have to show where the player is looking.
