# Circle Dance With Left Feet

Eight to sixteen guests stand in a ring, and each sings one note when the spotlight reaches them. You call the figures. Every round reshuffles the melody, until everybody gets home.

It's written in Stet, whose pages are experimental. This one has been tried only in Chromium.

    stet run --watch       # serves it at http://127.0.0.1:8080, and needs Node 22.15 or later
    stet prove             # proves the claims
    stet test              # runs the tests, some of them in Chromium
    stet test --scripts    # also checks the built page's sound, its widths, its search's speed, and Undo after another site
    stet release           # writes the site to site/dist

## How to use it

- Press **Dance**, with your sound on. **Step** plays one figure or one melody.
- **Call the figures** to build a round of up to twelve, and drag them into order. The page says at once how many rounds it takes to get home. **What does each figure do?** unfolds all nine descriptions, which are also the buttons' tooltips.
- Give somebody **two left feet**. Each guest's button shows what that would do to the count.
- **Everybody's route** charts the dance, with each figure's name over its column and each round's melody below. Pick a round to hear it, or a guest to follow them. A long dance has a pager above its rounds and another below.
- **Find a way home** offers up to five single changes that bring the ring home in about as many rounds as you ask for.
- **Try a dance** has six that are ready-made, and **Copy link** shares yours.
- **Undo** brings back the dance before, with its figures, guests, left feet and tune. **Redo** takes an Undo back.
- **Your dance card** has six dares. They're stamped when a change of yours meets one, and not by a link, by Undo or Redo, by a change of tune or by taking an offer.

A count or number of a round is written with its comma, as in "Round 1,470". Changing the figures, the guests or the left feet starts the dance again from its opening. A hidden tab waits. If the browser holds the sound, as in a phone call, the dance goes on in silence, and only one note waits for it.

### Twinkle, twinkle

- It's the fifth tune, and the only one in which guests share notes. From Ada to Pia they carry C4 C4 G4 G4 A4 A4 G4 G4 F4 F4 E4 E4 D4 D4 C4 C4, and a smaller ring takes as many as it has guests. It has the voice of Wedding bells, and the band plays in C major.
- The opening melody is back whenever the same notes are sung in the same order, whoever sings them. So one Swap partners brings this tune back. The forecast names the first such round, each one before the homecoming is headed "The right tune, the wrong places", and that meets the dare The impostors.
- A homecoming, a loop and an offer go by places and direction, so they're the same in every tune.

### A ring that never gets home

- The forecast names the first round that ends just like an earlier one, in places and direction, and the rounds that repeat from then on.
- The chart ends at that round, and marks each round of the loop.
- The dancing goes on, and keeps counting. Past the chart's last round, the line under the floor names the round that's being repeated, and the chart follows along in that one. Picking a round in the chart sets the count back to it.

### Finding a way home

- The number of rounds starts at 8, and is a whole number from 1 to 9,999, with or without its comma. Spaces round it are ignored, and so are leading zeros when it has no comma. Anything else gets a message and no offers. It stays as the dance changes, and is no part of a link or of Undo, so a reload sets it back to 8.
- An offer removes a figure, replaces one with another, or adds one anywhere. It leaves one to twelve figures, keeps the guests, left feet and tune, and gets home.
- The count nearest to the number is best. Ties go to fewer rounds; then to removing, replacing and adding; then to the earlier position; then to the order of the figures' buttons. Changes that give the same figures are one offer, named for the first of them.
- Asking changes nothing, and a dance that's playing keeps time, since the search runs in a worker. If the worker can't be loaded or hasn't answered in two seconds, as on a weak signal, the page searches by itself, and may pause for a moment. Asking the same again doesn't start over. Taking an offer is one step of Undo.
- The offers go, and a search that's under way shows nothing, when the figures, guests or left feet change, or the number is edited. A change of tune keeps them.

### Undo, Redo and their limits

- Every change is one step, and so is opening a link in the same tab, whether by Back, Forward or a link from another site. The page's address with no `#` is a link to First Steps.
- A damaged link or a reload is no step. Nor is a link or a change that leaves just what was showing.
- Redo brings back what the latest Undo replaced, and further Redos go on in order. One Undo takes a Redo back.
- A change or a link that's a step ends what could be redone. Whatever is no step leaves it.
- The nearest 50 steps of Undo, and the nearest 50 of Redo, last through a reload or a visit to another site. Until then there can be 1,000 in all.
- Each tab keeps its own steps, and they may end when it closes.
- If the browser won't save, Undo and Redo work until a reload, and then have no steps. Saved steps that can't be read are dropped.
- The router holds the address back for about half a second after some fifty very quick changes. A reload in that moment opens the dance that the address had, and one Undo brings back the latest. What could be redone still can.

## The rules that it keeps

1. After every figure, each place holds exactly one dancer.
2. The left-footed guest affects a figure only from the head.
3. A homecoming is the first round that ends with all the places and the direction as they were at the start.
4. Whatever replaced your dance in this tab, one Undo brings it back exactly, with or without a reload in between. If it was Undo itself, one Redo does, and after any number of Undos as many Redos do, within the limits above.
5. The dance on the floor is always the one in the forecast and the address.
6. A dance with figures has a homecoming or a loop, never both. The repeat that's announced is a true one, in places and direction, and no round repeats sooner.
7. Taking an offer gives just the count that it promised, and no single change comes nearer to the number than the first offer.
8. Each guest sings the note that's written on them, in every round and for every size of ring.
9. A change of forecast never moves a button. Its card is always as tall as the longest forecast needs.
10. A tooltip never takes a click. The mouse goes through it, to whatever it lies over.
11. Asking for offers gets its answer within five seconds, whatever the network does, unless you change the dance or the number first.

The brief left some things open, and the owner has settled them.

- **What's reversed?** Just the one figure that begins with the left-footed guest at the head. So left-footed Ada reverses the very first figure, since she's at the head. It's danced backward, so that it would undo the called figure. A swap is its own reverse.
- **What's "the direction"?** It's the spotlight's. Each reversed figure turns it round, and the melody is then read the other way from the head. So everybody can be in place and still not be home.
- **Does every dance get home?** No. Left feet can trip the ring into a loop that misses the start, and the page then shows that loop.
- **Is the opening melody always a homecoming?** No. A ring in reverse order sings it too under a backward spotlight, and the page then gives both rounds. It does the same when guests who share a note have traded places.
- **How many guests and figures?** An even number of guests, from eight to sixteen, so that everybody has a partner and somebody opposite. A round has twelve figures at most.
- **Does a link show that it's whole?** No, links have no end mark, and every link that opens a dance goes on opening the same one. So one that's cut at the end of a word, such as `#8.hill.5.partners.cross`, opens as a shorter dance.

## What's proved

These hold for every size of ring, and for any figures and left feet.

**The ring** (figures.stet and ring.stet in site/src)
- In every ring that can be made, each place holds one guest, nobody is in two places and nobody is left out.
- Each figure moves every dancer as its description says. A reversed figure undoes the called one, and every figure moves the dancer at the head away from it.
- With the left-footed guest away from the head, a figure moves everybody as called and leaves the direction alone. With them at the head, it's reversed and the direction changes.
- A melody has each guest once. It starts at the head, and goes round the way that the spotlight does.
- Working out a figure or a melody never panics.

**The search** (dance.stet)
- When it gives a homecoming, that round ends with every guest in place and the spotlight going clockwise, and no earlier round does. When it says "never", no round ever does.
- The round that it gives for the opening melody is the first with the same notes in the same order. Except in Twinkle, twinkle, that means the same guests in the same order.
- It always comes to an end, and a dance without left feet always gets home.
- A dance has a homecoming or a loop, and never both. The loop's last round ends with the same places and direction as the earlier round that it names, and no round repeats sooner. That search ends too.
- Past the loop's end, each round is danced just like the round that it's said to repeat, figure by figure.

**The offers** (offers.stet)
- Each offer removes, replaces or adds one figure, and leaves one to twelve. Taking it keeps the guests, left feet and tune, and gets the ring home in just the count that it promised.
- If any single change gets home, there's an offer, and no single change comes nearer to the number than the first.
- There are at most five, and no two give the same figures. If there are fewer, no other dance that gets home is one change away.
- The offers are the best by the page's ranking, with the best first. That this ranking is the one under "Finding a way home" is only tested, apart from the first offer being the nearest. So are the offers' words.

**The performance and the chart** (phrases.stet, announcement.stet and routes.stet)
- A performance dances each round's figures in order and then sings, with nothing skipped or repeated. With no figures, it just repeats the opening song.
- A round's song is sung by the ring after that many rounds, whether the round was danced to or picked. It has a beat for each guest.
- A song's headline is "Homecoming!" in the round that the search gives, and in no other. The bow follows that song, and nothing comes after it.
- Any other round's song is headed "The right tune, the wrong places" just when it has the opening's notes in the same order. Somebody is then out of place.
- In a figure, each guest is sent from where they stand to where that figure leaves them. It counts as reversed just when it begins with the left-footed guest at the head.
- The places that are worked out for the chart are the same as the search's, in every round, and just the reversed figures are marked.

**Undo and Redo** (trail.stet)
- Once a change of figures, guests, left feet or tune is recorded, one Undo gives back exactly the dance before. Nothing is then left to redo. Recording the same dance again leaves the steps of both as they were.
- A Redo after an Undo, or an Undo after a Redo, gives back exactly the dance and the steps that there were. So any number of Undos is taken back by as many Redos.
- It's only tested that the page records every change and link, that its buttons take those steps, that further Undos go further back, and that the steps last through a reload.

**The rest** (tunes.stet, score.stet, sheet.stet, dares.stet and caller.stet)
- No two guests share a note, except in Twinkle, twinkle. On each beat of a song, the score has the note of the guest in the spotlight, and no other guest's.
- A called figure goes at the end of the round, unless that has twelve, and no round has more. Removing a figure takes just that one, and moving one loses and repeats none.
- The left feet belong to somebody who's dancing, and stay through a change of size unless that guest leaves.
- A dance meets a dare just when it does what the dare asks.
- When the figures, guests or left feet change, the performance is told to start again, and the offers are told to go. That they then do is only tested.

## Where the proofs stop

- No proof covers what a view draws, the player's clock, or the synthesizer. Nor does one say that a view passes the rules the right dance, round or tune.
- The figures' descriptions and the dares' goals are prose. The proofs are about a second statement of each, in `is_as_described` and `is_earned`.
- Apart from a figure and a melody, a proof is about a call that returns, and doesn't rule out a panic.
- The search is proved to end, but not to end soon. The longest dance that's been found takes 2,940 rounds, and the slowest change that's been timed took 0.3 seconds. The slowest search for offers that's been timed took 0.2.
- The proofs about starting again and about the offers going rely on Stet's experimental model of a page.

## What's checked as it runs

- That a round which is picked isn't past the homecoming. The chart offers no such round, and one would be a panic.
- That an offer is taken with the guests and left feet that it was made for.

## What's only tested

- That the dance on the floor is the one in the forecast. That's checked after every event of every page test, and the tests make each kind of change in mid-dance.
- That the offers which show are for the dance in the forecast, which is likewise checked after every event. The tests make each kind of change, both during a search and after it.
- The loop's words, its marks and the chart's end, and that the chart follows a dance past that end.
- Reading the number, that an offer is one step of Undo and stamps no dare, that a new tune keeps the offers, and asking by keyboard and by touch. site/test/way_home.mjs checks that the built page answers within five seconds while it dances, from a worker, and also with no network. site/test/weak_signal.mjs checks the five seconds on a network that stalls, breaks off, is late or sends the wrong thing, and that its recovery changes nothing.
- That a Mirror's dancers keep clear of each other, at 200 moments of it, both ways and for every size of ring. Its pairs take turns to cross.
- That the floor, the beam, the chart and the counts show those rings. The floor and the beam are read back for every size of ring, and the chart for every page of a 60-round dance. They're compared with a plain model in plain.tests, which shares no code with the page. The search, the loop and the offers are compared with it too.
- That each guest wears the note that they sing. For Twinkle, twinkle that's read back on every beat of a dance with stumbles, in every size of ring.
- That the chart draws a higher note higher and keeps within the staff, for every tune and size of ring.
- Which notes make up each tune, what the band plays, and that the player sends each beat's notes once and in order.
- The sound. site/test/sound.mjs records the built page in Chromium, with eight guests and each of the five tunes. It checks the pitch and side of each note in two songs, and that the beats are even, audible and not clipped. It also imitates a browser that holds the audio, and checks that notes don't pile up. Nothing checks that the timbres are pleasant, or tries real speakers.
- Undo and Redo on the page, and that the address holds the dance that's showing. Six sessions of changes, links, Back, Forward and reloads are compared with plain lists of dances. Other tests have two tabs, fifty steps, and storage that's full or damaged, and check that Redo stamps no dare.
- Undo and Redo after a visit to another site. site/test/frozen_page.mjs tries that in the built page, where Chromium freezes the page that's left and wakes it at Back.
- Where a dragged figure lands, links, stamping and saving the dares, and fitting a phone.
- That a finger can read every tooltip's words, that rounds have their commas, and that each column's name keeps within it, for one to twelve figures at five widths.
- That Tab reaches every tooltip, and that the mouse reaches every control that one lies over, in three sizes of window.
- That the forecast and the announcement don't move the buttons below them, and that no forecast is cut off, with the test machine's fonts. site/test/widths.mjs tries eight forecasts by touch and by mouse, at every width from 320 to 1,000 and every twentieth from there to 1,920.

## Stet's parts

It uses the starter's look, icons, extra/sortable, extra/undo, data_table's pagination, menus, toasts, tooltips and worker. It leaves out these:

- extra/data_table's table, since the routes are a drawing, and the left feet and the offers are rows of buttons.
- dialog and tabs, since Undo takes the place of asking first, and the panels are meant to be seen together.
- menus' Popover for the descriptions, since they should stay open while figures are called.
- storage's slot for Undo's steps, since a slot can't remove them when a save fails.
- shortcuts, since there are few commands and Tab reaches each of them.
