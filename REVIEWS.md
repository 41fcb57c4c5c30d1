# Reviews

## 2027-01-08, at b0e00e0

One small bug was found. No count, melody or offer was wrong, and no dance or stamp was lost outside README.md's limits.

### Bug: Find a way home doesn't answer on a network that has stalled

- **Input:** Open `#8.hill.5.partners.cross.along.mirror`. Once it has loaded, have the server accept requests and not answer them, as a weak phone signal would. It's enough to hold the one for `assets/worker-jobs-….js`. Then press Ask for offers, for the first time, with 8 rounds wanted.
- **The right answer:** Five offers within seconds, the first being "Replace figure 3 with Swap corners, 8 rounds". README.md says that the page searches by itself if the worker can't be loaded, as when the network has gone, and that the slowest search took 0.2 seconds. The ticket that added offers asked for an answer within five.
- **What it did:** It still said "Trying every single change…" after six minutes, with no offers and no warning. Asking again didn't help. The right offers came within a second of the connection being closed. A 404, or a web page in the script's place, is handled well.

### For the owner to decide

README.md names these, and each behaved as it says.

- **A browser that won't save can lose a dance for good.** With storage blocked, a reload leaves Undo with no steps and the dance card blank. The page gives no warning, so Clear and then a reload would lose the figures.
- **The address can lag behind the dance.** After 70 quick changes it had Ada's left feet while the floor had Finn's, and a reload opened Ada's. One Undo brought Finn's back, and Copy link was right throughout. It's unlikely to hurt anybody.

### What was tried

All of it was on the released page, in Chromium. Nobody listened on real speakers.

- 800 random dances, of every size and tune, against a model written for this review: the homecoming or loop, the opening melody's return, each guest's count, the chart's first page of melodies, and a picked round's headline. For a third of them, the offers too, and taking and undoing one.
- 1,200 random steps of changes, Undo, reloads, Back, Forward, good and damaged links and playing, against a plain list of dances.
- The pitches sent to the synthesizer in three dances of Twinkle, twinkle at the fastest tempo, one of them past the end of its loop.
- Double clicks, reordering by mouse and by keyboard, a link that arrives in mid-drag, links that are cut short, odd numbers of rounds, and a new tune at the bow.
- Stamps from two tabs, one of them frozen, and storage that's damaged or blocked.
- A ring that first repeats at round 2,941, `#16.twinkle.5.cast.corners.partners.cast.cross.cast.corners.partners.corners`. Opening it, picking its last round and asking for offers each took under 0.2 seconds.

## 2027-01-08, a second look, at 2ebf585

One more small bug was found, on touch screens. The code is the same as in the review above, and its bug is still there.

### Bug: on a touch screen the forecast moves the buttons, so a tap on Undo can call a figure

- **Input:** On a touch screen of 390 by 844 pixels, open `#16.hill.14.mirror.ends.chain`, and tap Cast off twice. Scroll so that the forecast and Undo both show. Tap the middle of Undo, and then tap the same spot again.
- **The right answer:** Both calls are undone, which leaves `#16.hill.14.mirror.ends.chain`, as it does with a mouse at that size. The ticket that added loops says of the forecast that "the buttons below it stay still", and README.md lists that as tested.
- **What it did:** The first tap shortened the forecast, and the buttons jumped up by 35 pixels. Undo is 36 high, so the second tap called Cross the circle, and left `#16.hill.14.mirror.ends.chain.cast.cross`. More Undos get the dance back.
- **How common it is:** Smaller jumps come with ordinary dances. In First Steps, tapping Mirror moves the buttons by 13 pixels at that size. They moved at 17 of the 24 widths tried by touch, including 360, 390, 393, 412 and 1,024, and by 37 pixels at 344. With a mouse they moved at just one of 14 widths, by 18 pixels at 320.

### For the owner to decide

- **A figure's tooltip takes a click that's meant for the figure below.** With a mouse, at 1,366 by 768, rest on Grand chain until its tooltip shows. Move down to the middle of Head to foot, and click. Nothing is called until a second click. The tooltip stays while the pointer is on it, and covers half to nine tenths of the lower button. All six figures that have one below them do this.
- **One Undo too many loses the newest dance.** Choose The Whole Village, call Mirror, press Clear, and press Undo twice. The dance with that Mirror is then in neither the saved steps nor the browser's history, and there's no Redo. It would hurt most with a dance that came from a link. README.md's rule 4, "Whatever replaced your dance", makes no exception for Undo itself.

### What was tried

All of it was on the released page, in Chromium, with touch emulated. No real phone or speakers were used. Nothing else was wrong.

- Eleven forecasts at widths from 280 to 1,920, and by touch, the announcement's height and the chart's column names.
- Reordering by a finger's drag and by two taps, scrolling over the round, and Remove, Clear, Undo or a call while a figure is lifted.
- The sound with 10 to 16 guests in all five tunes, at the fastest tempo. Each of 2,480 sung notes had the pitch that its singer wore, and nothing clipped.
- A lost ring dancing for 94 rounds in real time, with steady memory, and then a hidden tab and Mute.
- Back and Forward from another site with the browser's cache of pages off, addresses with a query or a broken `%`, a link with 20,000 figures, and Copy link.
- 1,100 changes and then all 1,000 Undos, thirty quick requests for offers, the keyboard's focus after Remove, Clear and Undo, and forced colors.
- A search of 1.5 million rounds of figures for sixteen guests, with the left feet on each. None got home later than README.md's 2,940 rounds. The one with the most work for the guests' buttons, `#16.twinkle.0.cross.star.ends.cast.cast.chain.cross.cast.ends.ends.corners.cross`, opened in 0.3 seconds, or 1.8 with the processor six times slower.
