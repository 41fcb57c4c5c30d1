# Circle Dance With Left Feet

This web page is a musical toy and a puzzle. Guests stand in a ring, and each sings one note when the spotlight reaches them. You're the caller, and you choose the figures that they dance. A round is all of your figures and then a song, so every round reshuffles the melody, until everybody gets home. One guest can have two left feet, and reverses a figure whenever they're at the head of the ring. The page plays the dance, charts everybody's route, and forecasts how many rounds it takes to get home.

## Call a first dance

You need Stet, and Node 22.15 or later. Stet's pages are experimental, and this one has been tried only in Chromium. Start it from this folder:

    stet run --watch

1. Open <http://127.0.0.1:8080/#8.hill.nobody>. Eight guests wait, and the forecast says "Nobody has left home yet".
2. Under **Call the figures**, press **Swap partners**. The forecast says "Home after 2 rounds".
3. Press **Cross the circle** and then **Two along**. It says "Home after 4 rounds".
4. Turn your sound on, and press **Dance**. You hear the opening melody, three reshuffled ones, and the opening melody again at the homecoming.
5. Under **Who has two left feet?**, press **Dev**. The forecast says "Home after 8 rounds".
6. Press **Bo**. It says "This ring never gets home". Press **Undo**, and Dev has the left feet again.

The address now ends with `#8.hill.3.partners.cross.along`, and **Copy link** shares it.

### How to read a link

A link is the whole dance, in words that are joined by dots. This is what those words mean.

| Word | What it gives | What it can be |
|-|-|-|
| `8` | The number of guests | 8, 10, 12, 14 or 16 |
| `hill` | The tune | `hill` (Over the hill), `scale` (Do re mi), `bells` (Wedding bells), `midnight` (Midnight zigzag) or `twinkle` (Twinkle, twinkle) |
| `3` | Who has the left feet | `nobody`, or a guest's number, counting from 0 for Ada, so that 3 is Dev |
| `partners.cross.along` | The figures, in order | `partners` (Swap partners), `cross` (Cross the circle), `along` (Two along), `corners` (Swap corners), `chain` (Grand chain), `mirror` (Mirror), `star` (Star of three), `ends` (Head to foot) or `cast` (Cast off) |

### What else you can do

- **Step** plays one figure or one melody.
- You can drag the figures into another order. **What does each figure do?** unfolds all nine descriptions, which are also the buttons' tooltips.
- Each guest's button shows how many rounds home would take if they had the left feet.
- **Everybody's route** charts the dance, with each figure's name over its column and each round's melody below. Pick a round to hear it, or a guest to follow them. A long dance has a pager above its rounds and another below.
- **Find a way home** offers changes that bring the ring home in about as many rounds as you ask for.
- **Try a dance** has six that are ready-made, and **Your dance card** has six dares to meet.

## What's proved

The proofs hold for every size of ring, and for any figures and left feet. The files named here are in site/src.

**The ring** (figures.stet and ring.stet)
- After every figure, each place holds exactly one guest. Nobody is in two places, and nobody is left out.
- Each figure moves every dancer as its description says, and moves the dancer at the head away from it. A reversed figure undoes the called one.
- The left-footed guest affects a figure only from the head. There, the figure is reversed and the spotlight's direction changes.
- A melody has each guest once. It starts at the head, and goes round the way that the spotlight does.
- Working out a figure or a melody never panics.

**How a dance ends** (dance.stet)
- The homecoming that's found is the first round to end with every guest in place and the spotlight going clockwise, as at the start. When none is found, no round ever ends so.
- A dance with figures has a homecoming or a loop, and never both. Without left feet, it always gets home.
- A loop's last round ends with the same places and direction as the earlier round that it names, and no round repeats sooner. Each later round is danced just like the one that it's said to repeat.
- The round that's found for the opening melody is the first with the same notes in the same order. Unless guests share notes, that means the same guests in the same order.
- These searches always come to an end.

**The offers** (offers.stet)
- An offer removes a figure, replaces one with another, or adds one anywhere, and leaves one to twelve. Taking it keeps the guests, left feet and tune, and gets the ring home in just the count that it promised.
- If any single change gets home, there's an offer, and no single change comes nearer to the number than the first.
- There are at most five, and no two give the same figures. If there are fewer, no other dance that gets home is one change away.
- They're the best by the code's ranking, with the best first.

**The performance and the chart** (phrases.stet, announcement.stet and routes.stet)
- A performance dances each round's figures in order and then sings, with nothing skipped or repeated. With no figures, it just repeats the opening song.
- A round's song is sung by the ring after that many rounds, whether the round was danced to or picked. It has a beat for each guest.
- A song's headline is "Homecoming!" in the round of the homecoming, and in no other. The bow follows that song, and nothing comes after it.
- Any other round's song is headed "The right tune, the wrong places" just when it has the opening's notes in the same order. Somebody is then out of place.
- In a figure, each guest is sent from where they stand to where that figure leaves them. It counts as reversed just when it begins with the left-footed guest at the head.
- The places that are worked out for the chart are the search's, in every round, and just the reversed figures are marked.

**The steps of Undo and Redo** (trail.stet)
- Once a change of figures, guests, left feet or tune is recorded, one Undo gives back exactly the dance before, and nothing is left to redo. Recording the same dance again leaves the steps as they were.
- A Redo after an Undo, or an Undo after a Redo, gives back exactly the dance and the steps that there were. So any number of Undos is taken back by as many Redos.

**The rest** (tunes.stet, score.stet, sheet.stet, dares.stet and caller.stet)
- No two guests share a note, except in Twinkle, twinkle. On each beat of a song, the score has the note of the guest in the spotlight, and no other guest's.
- A called figure goes at the end of the round, unless that has twelve, and no round has more. Removing a figure takes just that one, and moving one loses and repeats none.
- The left feet belong to somebody who's dancing, and stay through a change of size unless that guest leaves.
- A dance meets a dare just when it does what the dare asks.
- When the figures, guests or left feet change, the performance is told to start again, and the offers are told to go. This proof relies on Stet's experimental model of a page, and it's only tested that they then do.

### Where the proofs stop

- No proof covers what a view draws, the player's clock or the synthesizer. Nor does one say that a view passes the rules the right dance, round or tune.
- The figures' descriptions and the dares' goals are prose. The proofs are about a second statement of each, in `is_as_described` and `is_earned`.
- Apart from a figure and a melody, a proof is about a call that returns, and doesn't rule out a panic.
- The searches aren't proved to end soon. The longest dance that's been found takes 2,940 rounds. The slowest change that's been timed took 0.3 seconds, and the slowest search for offers took 0.2.
- Two things are checked as the page runs, and would be a panic. A round that's picked mustn't be past the homecoming, and an offer must be taken with the guests and left feet that it was made for. The page offers no way to do either.

## What's only tested

The finer rules below are only tested, except where they follow from a proof above. So are these things:

- The floor, the beam, the chart and the counts show the rings that were worked out. They're compared with a plain model in plain.tests, which shares no code with the page, and so are the searches and the offers.
- The dance on the floor and the offers belong to the dance in the forecast. That's checked after every event of every page test.
- The page records every change and link as a step, its buttons take those steps, further Undos go further back, and the steps last through a reload or a visit to another site.
- The code ranks the offers as the rules below say, and names them rightly.
- Links are read and written rightly, a dragged figure lands where it's dropped, and dares are stamped and saved.
- The page fits a phone, and works by keyboard and by touch. A Mirror's dancers keep clear of each other, and the chart's notes and names keep to their places. Layout is tested with the test machine's fonts, at every width from 320 to 1,000 pixels and every twentieth to 1,920 for the forecast, and at a few for the rest.
- Each tune and the band have the right notes, which are sent once and in order. A recording of the built page, with eight guests, checks their pitch, side, timing and loudness. Nothing checks that the timbres are pleasant, or tries real speakers.

## The finer rules

### The dance

The brief left some things open, and the owner has settled them.

- **What's reversed?** Just the one figure that begins with the left-footed guest at the head is reversed. So left-footed Ada reverses the very first figure. It's danced backward, and a swap is its own reverse.
- **What's "the direction"?** It's the spotlight's. Each reversed figure turns it round, and the melody is then read the other way from the head. So everybody can be in place and still not be home.
- **Does every dance get home?** No. Left feet can trip the ring into a loop that misses the start.
- **Is the opening melody always a homecoming?** No. It's back whenever the same notes are sung in the same order, whoever sings them. A ring in reverse order sings it under a backward spotlight, and so does one where guests who share a note have traded places. The forecast then names the first such round as well, and that meets the dare The impostors.
- **How many guests and figures can there be?** There's an even number of guests, from eight to sixteen, so that everybody has a partner and somebody opposite. A round has twelve figures at most.
- **Does a link show that it's whole?** No, links have no end mark, and every link that opens a dance goes on opening the same one. So one that's cut at the end of a word, such as `#8.hill.5.partners.cross`, opens as a shorter dance.

### Playing and showing it

- The dance on the floor is always the one in the forecast and the address. Changing the figures, the guests or the left feet starts it again from its opening.
- Each guest sings the note that's written on them, in every round and for every size of ring.
- A hidden tab waits. If the browser holds the sound, as in a phone call, the dance goes on in silence, and only one note waits for it.
- A count or number of a round is written with its comma, as in "Round 1,470".
- A change of forecast or announcement never moves a button. The forecast's card is always as tall as the longest forecast needs, so none is cut off.
- A tooltip never takes a click. The mouse goes through it, to whatever it lies over. Tab reaches every tooltip, and a finger can read the same words.
- In a Mirror, the pairs take turns to cross. In the chart, a higher note is drawn higher.
- A dare is stamped when a change of yours meets it, and not by a link, by Undo or Redo, by a change of tune or by taking an offer.

### Twinkle, twinkle

This is the fifth tune. From Ada to Pia, the guests carry C4 C4 G4 G4 A4 A4 G4 G4 F4 F4 E4 E4 D4 D4 C4 C4, and a smaller ring takes as many as it has guests. So one Swap partners brings the tune back. It has the voice of Wedding bells, and the band plays in C major. A homecoming, a loop and an offer go by places and direction, so they're the same in every tune.

### A ring that never gets home

- The forecast names the first round that ends just like an earlier one, and the rounds that repeat from then on.
- The chart ends at that round, and marks each round of the loop.
- The dancing goes on, and keeps counting. Past the chart's last round, the line under the floor names the round that's being repeated, and the chart follows along in that one. Picking a round in the chart sets the count back to it.

### Finding a way home

- The number of rounds starts at 8, and is a whole number from 1 to 9,999, with or without its comma. Spaces round it are ignored, and so are leading zeros when it has no comma. Anything else gets a message and no offers. It stays as the dance changes, and is no part of a link or of Undo, so a reload sets it back to 8.
- The count nearest to the number is best. Ties go to fewer rounds; then to removing, replacing and adding; then to the earlier position; then to the order of the figures' buttons. Changes that give the same figures are one offer, named for the first of them.
- Asking changes nothing, and a dance that's playing keeps time, since the search runs in a worker. Asking the same again doesn't start over.
- The answer comes within five seconds, whatever the network does, unless you change the dance or the number first. If the worker can't be loaded or hasn't answered in two seconds, the page searches by itself, and may pause for a moment.
- The offers go, and a search that's under way shows nothing, when the figures, guests or left feet change, or the number is edited. A change of tune keeps them.

### Undo and Redo

Whatever replaced your dance in this tab, one Undo brings it back exactly, with its figures, guests, left feet and tune, and with or without a reload in between. If Undo itself replaced it, one Redo brings it back, and further Redos go on in order.

- Every change is one step, including taking an offer. So is opening a link in the same tab, whether by Back, Forward or a link from another site. The page's address with no `#` is a link to First Steps, the first ready-made dance.
- A damaged link or a reload is no step. Nor is a link or a change that leaves just what was showing.
- A change or a link that's a step ends what could be redone. Whatever is no step leaves it.
- The nearest 50 steps of Undo, and the nearest 50 of Redo, last through a reload or a visit to another site. Until then there can be 1,000 in all.
- Each tab keeps its own steps, and they may end when it closes.
- If the browser won't save, Undo and Redo work until a reload, and then have no steps. Saved steps that can't be read are dropped.
- The router holds the address back for about half a second after some fifty very quick changes. A reload in that moment opens the dance that the address had, and one Undo brings back the latest. What could be redone still can.

## Working on it

    stet prove             # proves the claims
    stet test              # runs the tests, some of them in Chromium
    stet test --scripts    # also runs site/test's scripts on the built page
    stet release           # writes the site to site/dist

Most tests are beside their code in site/src. Those of Undo and Redo, layout, tooltips and Twinkle have files of their own. A new kind of change goes in changes.tests, and samples.tests says why each long dance was picked.

The page uses the starter's look, icons, extra/sortable, extra/undo, data_table's pagination, menus, toasts, tooltips and worker. It leaves out these parts of Stet:

- It has no extra/data_table table, since the routes are a drawing, and the left feet and the offers are rows of buttons.
- It has no dialog or tabs, since Undo takes the place of asking first, and the panels are meant to be seen together.
- The descriptions aren't in menus' Popover, since they should stay open while figures are called.
- Undo's steps aren't in a storage slot, since a slot can't remove them when a save fails.
- It has no shortcuts, since there are few commands and Tab reaches each of them.
