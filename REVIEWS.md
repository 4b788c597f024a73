# Reviews

## 2027-01-08, of 371bdc8

I played the built site in Chromium, with keys, a mouse and emulated touch. I had no real phone, and didn't listen to the sound. There's one bug. I found no wrong answer, paper, book or vote.

### Bug: on a touch screen, Pause does nothing while a thumb is walking

**Input.** At 390 by 844 with touch, start Market Day and keep one thumb on "Hold to walk". Past No. 1, when the clerk says "2 m", tap Pause with the other thumb. (These were two touch points sent by DevTools' `Input.dispatchTouchEvent`. The same second touch does work a Sidestep button.)

**The right answer.** The pause screen shows, and he stays 2 m short of No. 2, as he does if P is pressed at that moment. README.md offers the game to two thumbs, and the owner's ticket "A pause shouldn't pass a law" asks that a pause change no answer, on a phone too.

**What it did.** The tap was ignored. He walked on, and No. 2 was stamped. Three taps in a row were ignored too, and at 844 by 390 as well. So was a second thumb's tap on Mute.

So a phone's player can pause only by first lifting the walking thumb, which brakes. I lifted it at the same spot, tapped Pause a tenth of a second later, tapped "March on" and walked on. No. 2, a bad idea, was **Approved**, a blunder. With P, or with no pause, it's Undecided.

### For the owner to decide

- **Should reaching Pause with a mouse cost a nod?** One pointer has to leave "Hold to walk" to get there, and letting go for a tenth of a second is a nod, as above. Only P, Escape or leaving the window pauses him in his stride.
- **Should two thumbs be able to go on with two moves at once?** README.md says to hold both before the pause ends. But "Hold to walk" and Sidestep take no touch while the pause screen shows, so that takes a keyboard.
- **Should a term that can't be read vanish without a word?** README.md says that rewording a plea ends any term that has it. With three parades saved and one letter of one plea changed, the poster offered "Serve a term", and said nothing. Every term has 33 of the 34 pleas, so mending one typo would end nearly every player's term.

### What I tried, and found right

- The ticket's cases 1 to 4, at 320 by 568 in dark mode: each paper's order, appeal lines and approval, the book's marks, and the vote.
- Ten whole terms of random moves, pauses and reloads, against a model of my own that took only the stamps and the count of geese from play. The appeals, the order of the stories, the headlines, the appeal lines, the number of laws, every row of the book and every sum agreed. No stamp changed or contradicted its printed nod and shake. In one paper an appeal led.
- Two tabs: one stayed on a paper while the other finished the next parade, resigned and began a new term. The old paper's buttons and book follow the current term. Also Back, to a parade that another tab had finished meanwhile.
- Storage that's full or refused. The term goes on in memory, and a reload goes back to the last parade saved. A notice says that it couldn't save, and covers some of the paper's buttons until it's dismissed.
- Seven damaged terms, each of which counted as none.
- Double clicks and taps where "End the term" comes up under the pointer. None ended the term.
- A walking button that's let go during a pause, Escape in the book, and the look of windows from 320 by 568 and 480 by 320 to 3440 by 1440.
