# Circle Dance With Left Feet

Eight to sixteen guests stand in a ring, and each sings one note when the spotlight reaches them. You call the figures. Every round reshuffles the melody, until everybody gets home.

It's written in Stet, whose pages are experimental. This one has been tried only in Chromium.

    stet run --watch    # serves it at http://127.0.0.1:8080, and needs Node 22.15 or later
    stet prove          # proves the claims
    stet test           # runs the tests, some of them in Chromium
    stet release        # writes the site to site/dist

## How to use it

- Press **Dance**, with your sound on. **Step** plays one figure or one melody.
- **Call the figures** to build a round of up to twelve, and drag them into order. The page says at once how many rounds it takes to get home.
- Give somebody **two left feet**. Each guest's button shows what that would do to the count.
- **Everybody's route** charts the dance, with each round's melody below it. Pick a round to hear it, or a guest to follow them.
- **Try a dance** has five that are ready-made, and **Copy link** shares yours.
- **Your dance card** has six dares. They're stamped when a change of yours meets one, and not by opening a link.

Changing the figures, the guests or the left feet starts the dance again from its opening. A hidden tab waits.

## The rules that it keeps

1. After every figure, each place holds exactly one dancer.
2. The left-footed guest affects a figure only from the head.
3. A homecoming is the first round that ends with all the places and the direction as they were at the start.

The brief left some things open, and this is how they were settled.

- **What's reversed?** Just the one figure that begins with the left-footed guest at the head, even if it's the very first. It's danced backward, so that it would undo the called figure. A swap is its own reverse.
- **What's "the direction"?** It's the spotlight's. Each reversed figure turns it round, and the melody is then read the other way from the head. So everybody can be in place and still not be home.
- **Does every dance get home?** No. Left feet can trip the ring into a loop that misses the start, and the page then says so.
- **Is the opening melody always a homecoming?** Nearly. A ring in reverse order sings it too under a backward spotlight, and the page then gives both rounds.
- **How many guests?** An even number, so that everybody has a partner and somebody opposite.

## What's proved

These are about the rules' code, in figures, ring, dance, phrases and tunes under site/src.

- In every ring that can be made, each place holds one guest, nobody is in two places and nobody is left out.
- With the left-footed guest away from the head, a figure moves everybody as called and leaves the direction alone. With them at the head, it's reversed and the direction changes.
- A reversed figure undoes the called one, and every figure moves the dancer at the head away from it.
- When the search gives a homecoming, that round ends with every guest in place and the spotlight going clockwise, and no earlier round does. When it says "never", no round ever does. The round that it gives for the opening melody is likewise the first.
- A performance takes its bow only after a song by a ring that's the same as the opening one.
- No two guests share a note.

## What's only tested

- That each figure matches its description, and that the spotlight reads the ring in the right order.
- That the search comes to an end. It's compared with a plain model on generated dances.
- That playback passes through the same rings as the search, and that the floor, the chart and the counts show them.
- Which notes are sent to the synthesizer, and in what order. One test runs the real synthesizer for errors, but none checks how it sounds.
- Editing, Undo, links, the dares, and fitting a phone.

## Stet's parts

It uses the starter's look, icons, extra/sortable, extra/undo, data_table's pagination, menus, toasts and tooltips. It leaves out these:

- extra/data_table's table, since the routes are a drawing and the left feet are a row of buttons.
- dialog and tabs, since Undo takes the place of asking first, and the panels are meant to be seen together.
- shortcuts, since there are few commands and Tab reaches each of them.
