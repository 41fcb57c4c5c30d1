# Reviews

## 2027-01-08, at b0e00e0

One small bug was found. No count, melody or offer was wrong, and no dance or stamp was lost outside README.md's limits.

### Bug: Find a way home doesn't answer on a network that has stalled

- **Input:** Open `#8.hill.5.partners.cross.along.mirror`. Once it has loaded, have the server accept requests and not answer them, as a weak phone signal would. It's enough to hold the one for `assets/worker-jobs-….js`. Then press Ask for offers, for the first time, with 8 rounds wanted.
- **The right answer:** Five offers within seconds, the first being "Replace figure 3 with Swap corners, 8 rounds". README.md says that the page searches by itself if the worker can't be loaded, as when the network has gone, and that the slowest search took 0.2 seconds. The ticket that added offers asked for an answer within five.
- **What it did:** It still said "Trying every single change…" after six minutes, with no offers and no warning. Asking again didn't help. The right offers came within a second of the connection being closed. A 404, or a web page in the script's place, is handled well.

### For the owner to decide

README.md names these, and each behaved as it says.

- **A browser that won't save can lose a dance for good.** With storage blocked, a reload leaves Undo with no steps and the dance card blank. The page gives no warning, so Clear and then a reload would lose the figures.
- **The address can lag behind the dance.** After 70 quick changes it had Ada's left feet while the floor had Finn's, and a reload opened Ada's. One Undo brought Finn's back, and Copy link was right throughout. It's unlikely to hurt anybody.

### What was tried

All of it was on the released page, in Chromium. Nobody listened on real speakers.

- 800 random dances, of every size and tune, against a model written for this review: the homecoming or loop, the opening melody's return, each guest's count, the chart's first page of melodies, and a picked round's headline. For a third of them, the offers too, and taking and undoing one.
- 1,200 random steps of changes, Undo, reloads, Back, Forward, good and damaged links and playing, against a plain list of dances.
- The pitches sent to the synthesizer in three dances of Twinkle, twinkle at the fastest tempo, one of them past the end of its loop.
- Double clicks, reordering by mouse and by keyboard, a link that arrives in mid-drag, links that are cut short, odd numbers of rounds, and a new tune at the bow.
- Stamps from two tabs, one of them frozen, and storage that's damaged or blocked.
- A ring that first repeats at round 2,941, `#16.twinkle.5.cast.corners.partners.cast.cross.cast.corners.partners.corners`. Opening it, picking its last round and asking for offers each took under 0.2 seconds.
