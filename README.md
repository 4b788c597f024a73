# The Mayor Nods Along

This is a game in a web page. You are the legs inside a giant papier-mache mayor, whose head sits on a spring. Whatever it's doing as he passes a petition becomes law, and the next morning's *Wobbling Bugle* prints it all. There are geese in the road, and a brass band behind you that won't wait. You can walk one of three parades by itself, or serve a term and face the voters.

## Your first paper

You need Stet, and node 22.15 or later. Stet's pages are experimental, and this one has only been tried in Chromium.

    $ stet run
    Open http://127.0.0.1:8080

Open that address, press Enter to start Market Day, and hold → for about 36 seconds. He walks evenly, so his head says nothing, and the paper prints six petitions as Undecided, with an approval of 40%. Choose "Walk it again", and do as the clerk's note advises.

| To | Do this |
|-|-|
| Walk | Hold → or D |
| Nod at a good idea | Let go before its line, and then walk on |
| Shake at a bad one | Sidestep with ↑ and ↓, or W and S |
| Say nothing to a trap | Walk evenly, or cancel the wobble with a well-timed step |
| Pause, start over or mute | Press P or Escape, R, or M |

The buttons do the same for a mouse or two thumbs. Gauges show the nod, the shake and how close the band is.

## The rules

1. **Each petition is answered from the head's larger motion,** as his feet cross its line, on either side of the road. It's undecided if both swings are under 20% of a full one. Otherwise a wider nod approves it, and a wider shake rejects it. So does an exact tie, since that leaves the town as it was. A motion's size is the width of its swing, so a head that's rushing through the middle of a nod is still nodding.
2. **The newspaper lists every petition exactly once, with that answer.**
3. **The keys never move the head directly.** Braking makes it nod, swerving makes it shake, and a swing takes three seconds to halve.

### Which moves count

A move jolts the head as it starts and again as it ends, so it can cancel its own wobble. The pause screen says so, and the clerk asks for moves that are too brief for that. Each move here begins with a still head, clear of the geese and the band, and is judged half a second after it ends. One that falls between two rows may go either way. Room is the distance to the curb that he's stepping toward, and the road is 132 cm wide.

| Move | The head is |
|-|-|
| Letting go at full speed for 0.1 to 1.9 s, and walking on | nodding |
| The same for 0.05 s or less | nearly still |
| The same for 2 s, when setting off cancels what's left of the nod | nearly still |
| Stopping after walking for 0.4 to 3 s (he reaches full speed in 1) | nodding |
| Stopping after walking for 0.35 s or less | nearly still |
| Setting off | nearly still |
| A sidestep of 0.15 to 0.65 s, with 15 cm or more of room | shaking |
| A sidestep of 0.95 s or more, with 105 cm or more of room | shaking |
| A sidestep of 0.75 to 0.85 s, about as long as one shake, with 85 cm or more of room | nearly still |
| A longer one with 85 to 100 cm of room, since the curb ends it at that time | nearly still |
| A sidestep of 0.05 s or less, or with 10 cm or less of room | nearly still |

Wherever the line is in the second that he takes to set off again, a stop of 0.1 to 1.7 s counts. One of 1.8 to 2.2 s leaves the head nearly still for part of that second.

### A parade

- **A goose stops him dead** if it stands up to 70 cm ahead and less than 34 cm to either side, unless the band is pushing him. Neither hinders a sidestep.
- **The band pushes a dawdler** at its own pace, from his first step to the town hall, and so may pass a law. Being walked into from a standstill makes a still head nod by 9% on Market Day, 22% on Goose Fair and 35% on Lantern Night. The last two count, for about half a second and two and a half.
- **A parade counts from the town hall on,** when the browser saves a single parade's best rating or a term's decisions. He takes a bow there, which the keys don't steer, and the paper comes out by itself. Leaving or starting over during the bow skips only the paper.
- **A pause changes no answer,** if you go on with the moves that you held. Leaving the window pauses too, and lets go of everything. Otherwise a key or a finger that stays down stays held.
- **After a pause, the parade waits for a move,** unless one is already held or he's taking his bow. The street stands still, the band is silent, and a prompt says how to go on, or how to set off if he hasn't yet. Meanwhile you can pause, mute, or start over, which ends the wait. Even a tap of a move ends it, so going on with only a sidestep makes him brake. To go on with two moves, hold both before the pause ends.

### The paper

- **It's wise** to approve a good idea, reject a bad one and leave a trap undecided. Leaving any other undecided is dithering, and the rest are blunders.
- **Approval** is the average, rounded down, of 100 for a wise answer, 40 for dithering and 0 for a blunder. Stars come at 60, 80 and 100.
- **The lead is the day's worst decision,** or the earliest of several, even if that's an appeal. The ordinary stories follow, from blunders to wise ones, and then any other appeals in a Court of Appeal, in the order of the route. Each story is numbered by its place on the route, and "Copy the headlines" keeps the paper's order.
- **On a printer,** it takes as many sheets as it needs, and splits no story. It has no buttons or tablecloth, and its answers need no backgrounds. While the statute book is open, that's printed instead.

### A term in office

- **A term is Market Day, Goose Fair, Lantern Night and Polling Day,** in order, each with its paper. No proposal comes up twice in it except on appeal, nor in a first run through the three single parades. A single parade never touches a term, and a term never changes a best rating.
- **A term's parade is walked to the town hall just once.** If you leave, reload or start over before then, it comes again with the same petitions.
- **Polling Day** has no geese, and Goose Fair's band. Three good ideas, three bad ones and two traps stand in a shuffled order, every 10 m. No color, chalk or advice hints at a wise answer until the petition has been answered.
- **The statute book** lists each proposal once, in the order first heard, with that day, its latest answer and the paper's mark for it. Unless it's empty, it shows his vote so far and what it takes to win. During a term, it opens from the poster, the term's papers and the result.
- **Each parade after the first ends with up to three appeals,** 10 m apart, with the town hall 7 m beyond. They're the book's blunders and then its dithers, each in the book's order. Nothing is appealed twice, and an appeal's answer replaces the book's even if it's worse. The paper says whether it was upheld or overturned, and gives the earlier answer and its day.
- **Laws show.** Each good or bad idea that stands approved as a parade starts has a captioned billboard along that street, in the book's order. None obstructs him, or hides a placard, a line, a goose or another billboard.
- **His vote** is the book's approval, worked out like a paper's, less one for each goose startled in the finished parades, and never below 0. At 95 or more he gets a statue, at 80 to 94 he's re-elected, and below that a goose wins.
- **A term ends** when you go on from the result, or resign, which asks first.
- **Tabs share the term.** If another tab finishes the parade that this one is walking, or ends the term, this one goes back to the poster. If the browser can't save, the term lasts until the page is closed or reloaded.

### Windows, thumbs and keyboards

- **The street's screen, the pause screen, the book and the result fit windows down to 320 by 568 and 480 by 320,** where a paper's buttons take two rows at most.
- **With a default font of up to 24 px,** the street's screen still fits, and the street keeps three quarters of its height. Its text grows only as far as the window has room. The other screens, the pause screen among them, follow the setting and scroll if they must.
- **In a high-contrast theme,** each gauge shows its length, its level and any 20% mark, and the walking buttons are outlined.
- **A second thumb can press any button above the street or on the pause screen.** A tap acts once, as the finger lifts from the button, and presses nothing that comes up under it.
- **W, S and D go by their places** on a US keyboard, and a key for a move is only that move. P, R and M go by the letter that a key types, or by its place if it types a non-Latin letter or vowel sign.

## Limits

- A mouse has to let go of "Hold to walk" to reach Pause, which brakes.
- The walking buttons take no new touch while the pause screen shows, so taking up two moves during a pause needs a keyboard.
- A tap that begins with no other finger down is lost if another finger lands and lifts before it ends.
- Where a sidestep's key types R, as on Colemak, starting over is on the pause screen.
- A saved term that can't be read, or that no play could have made, counts as none, without a word. It names each proposal by its plea, so rewording a plea ends any term that has it. A saved rating that isn't a whole number from 0 to 100 counts as none too. Neither costs any other rating.

## What's proved

The proofs are about the rules behind the page. They assume that nothing panics. Overflow is checked as the game runs, and no parade comes near it.

- **The three numbered rules hold, as far as their words in bold.** The head's percentages never contradict its answer, and a swing that's left alone only dies down. A petition is answered in the very tick that he passes it, and no step of the rules but starting over or leaving takes that back.
- **Any braking or swerve moves a resting head.** A full stop from full speed, going straight, makes a nearly still head nod. A sidestep from a standstill or from going straight at full speed makes it shake, given 10 cm of room and a shake that was under 10%. Both need the band 35 cm behind, and no goose in the next 105 cm.
- **Only a goose or the band comes between the keys and his feet,** until the bow. A goose that he touches stops him unless he's being pushed, and the band never slows him, passes him or lets a parade get stuck.
- **A pause and its wait leave the parade as it was,** and he waits exactly when he's short of the town hall.
- **The paper is about the parade just walked,** and has the right lead and the right Court of Appeal. Approval is 100% exactly when every answer is wise. A rating replaces only a worse one for its own day, or one outside 0 to 100.
- **The clerk hints only at the wise answer,** and withholds it exactly for an unanswered petition on Polling Day.
- **The book lists every proposal of the finished parades once, with its last answer.** No parade is entered twice, out of turn or short of the town hall, and starting over does nothing once a term's parade is there. A term's parade earns no best rating, and a single parade enters nothing in a term.
- **The appeals are chosen as the rule says,** each is against the answer that the book really had, and the laws in force are those that stand approved.
- **The vote is the book's approval less the geese,** in the book as in the result, and the election comes only after four parades and gives the right ending. The game forgets a term only once it's over, or the player has said yes to a question.

## What's only tested

Every other rule is only tested. These are the gaps that matter most.

- **What the page shows, and which key or button does what, is only tested.** So is that the page's drawing of the head follows the rules' head alone, that only a move ends a wait, and that he walks at one pace at any frame rate.
- **Saving and reading back are only tested,** though the book, the appeals, the laws and the vote all come from the term as it's read back. So are tabs that share a term, the book's order as it's shown, and that the parade which is due gets entered and isn't offered again.
- **Scoring short of perfect is only tested:** which wrong answers are blunders, that those are worse, and any approval under 100%. The lead, the appeals and the vote rest on that.
- **The table of moves, how fast a swing halves, and the routes are only tested.** The routes include the chosen appeals' places and each proposal's law. Every parade can be walked without a mistake or a startled goose, with any appeals and in all 560 of Polling Day's orders.
- **Windows, thumbs, keyboards and printing are tested only in headless Chromium,** with no real phone, printer, theme or keyboard. The tests leave out pens, a touch that scrolls, input methods, how a printed sheet looks, the other screens in high contrast, and large fonts with appeals or the longest pleas.
- **The sound plays without an error,** but nobody has listened to it.

## The code

    stet run --watch     # serves the page, and rebuilds it as you edit
    stet test            # runs the tests, some of them in Chromium
    stet test --scripts  # also runs test/, which needs Python 3.10 and Chromium
    stet prove           # proves the claims
    stet release         # writes the site to site/dist

The game is in site/src, and rules/parade.stet is the place to start.

- rules/ has the rules and their claims, with no vars or views. app.stet has the claims about the whole page.
- game.stet, input.stet and saved.stet have the state, and keys.stet says what each key does.
- art/ has the drawings, screens/ has the HTML around them, and sound/ has the band. A view's style sheet is beside it, and the shared ones are in site/.
- Tests are beside the file that they test, or are named for a subject, as pausing.tests is. They share helpers/ and rules/samples.tests. The scripts in test/, at the project's top, drive the built site for what a page test can't do.

The page uses Stet's look, icons, dialog, tooltips and shortcuts, and extra/data_table for the statute book. The walking keys are handled by hand, since shortcuts doesn't report a key that's held. So is Escape, since a tooltip that's showing would keep it from shortcuts. The newspaper doesn't use extra/data_table, since it's a page of stories and not a table. Decisions aren't toasts, since they have to show where the player is looking.
