# Raise the Black Spikes

Lay one looping wire beneath a dish of magnetic liquid, so that spikes rise under the beads and
nowhere near the paper boats. There are ten puzzles, and an open dish to play in.

Drag from the left terminal to the right one, and switch on. Loops concentrate the field, and
strands that run in opposite directions cancel. Pull a finished wire to reshape it, even while it's
live. A short enough wire earns a star, and your wires and best lengths are kept in the browser.
"Best wire" brings back the wire that set a puzzle's best.
"How to play" lists the keys. The arrows lay wire, and with Shift they swing its last piece, so the
keys can lay any shape to the millimeter. Only pulling needs a pointer.

In the Workshop you can make a puzzle of your own, solve it, and send it to a friend as a link.
"Shared puzzles" keeps the ones that you've opened.

    stet run --watch    # serves it at http://127.0.0.1:8080
    stet test           # needs Node 22.15 or later, and Chromium
    stet prove
    stet release        # writes the site to site/dist

It's written in Stet, whose pages are experimental. It has only been tried in Chromium.

## Rules that the brief doesn't give

- The field is the whole Biot-Savart vector of the player's wire, 0.9 cm below the surface. The
  battery and its leads add nothing.
- A strength is cut to a tenth of a millitesla, and the figure that's shown is the one that's judged.
  A bead at exactly its threshold stays down.
- The liquid bristles above 6.0 mT. Spikes stand on a fixed honeycomb, and their shape is an
  illustration, not a simulation of fluid.
- "Near a boat" is inside its ring, which reaches 0.7 cm from its middle. A boat is judged at its
  middle, and wherever a spike can stand in its ring.
- A wire's whole length is rounded up to 0.1 mm, and that's what is charged. The gauge rounds it up
  again, to a millimeter.
- On a bare spool, a stroke that starts within 0.9 cm of the right terminal lays nothing, and the
  page says to start at the left one.
- The keys lay wire, and needn't pull it.
- Undo goes back at most 200 steps, and each press of an arrow key is one.
- A live wire is drawn over the spikes, at the place where it can be taken hold of.
- A hint labels each coil with its turns, to the nearest half, except in a shared puzzle.
- A tag or a sign that would cover a bead, a boat or another tag moves to the nearest clear place.
- While the current is off, the readings and dots are a forecast, and nothing lifts, tips or wins.
- "Best wire", or B, lays the wire that set the best, with the current off, as one step of Undo.
  Only a shorter win replaces that wire, and lengths are compared as they're charged, to 0.1 mm. A
  best from an older save has no wire until a win equals or beats it. A saved best wire that doesn't
  win at its best length isn't offered.
- A save whose open level is unknown opens The Open Dish, and keeps all else. One that can't be read
  at all is set aside as "progress.unread" at the next save, and a notice says so until it's
  dismissed. A saved wire that breaks the rules, as by outrunning its spool, is dropped.
- Two tabs on one level share its wire. A change in one switches the other off, and is a step that
  either can undo.
- While the storage is full, a tab says so, plays on, and still follows the other tabs. Once there's
  room, its next change saves all that it did meanwhile, beside what they've saved.
- Where both changed the same thing, the one that was saved stays. That's a wire, the draft together
  with its wire, or a shared puzzle that one of them removed. Of two bests, the shorter stays.
- A key or button that works the wire or the switch, or changes level, first finishes any drag, and
  counts any win that it has made. So does a touch that the system interrupts, and none of these snaps
  to the terminal. Reverse and Hint leave the wire in the hand. A reload drops the stroke.

### The Workshop

- It holds one draft, which is saved with its wire and shared by tabs as a level's wire is. It starts
  as "My puzzle", with no beads or boats, 15.0 mT and 100 cm. It has no hint, best or star.
- A puzzle has at most 6 beads and 8 boats, each at most 9 cm from the middle and at least 1.4 cm
  from every other. Its threshold is 6.0 to 60.0 mT, in tenths. Its spool is 10 to 200 whole
  centimeters, and no less than the wire needs, counting its way home.
- Wire, Beads and Boats choose what a press does. The Workshop opens on Wire.
- With Beads or Boats, a press on a bead or boat picks it up, as it's drawn once it has come to rest.
  Failing that, so does one within 1.2 cm of its ring's middle or of a lifted bead, and then of a
  tipped boat. Any other places a new one.
- A title has 1 to 40 characters, which are Unicode code points. Spaces typed around it are dropped.
- An edit switches the current off, and is one step of Undo among the wire's. One that breaks a limit
  changes nothing, and the page says why. One that leaves the draft as it was isn't a step.
- A field's edit is made at Enter, or on leaving the field, before whatever left it takes effect. A
  press on the dish leaves a field, and so does a link. A reload drops what's still being typed.
- A refusal's reason stays until the next change, not counting the press or drag that left its field,
  even if that opened another level. "Switch off" ends with the current off, whatever the edit did.
- A drag's edit is made when it ends, so a bead that's let go where it may not stand goes back to
  where it was.
- "Copy to Workshop" replaces the draft with a puzzle, its title and the present wire, as one step of
  Undo. The ten and shared puzzles offer it, and The Open Dish, which isn't a puzzle, doesn't.
- It asks first, and names the draft, unless that's a new one with no wire, or the copy would leave
  the draft and its wire as they are. If another tab changes either before the yes, it asks again.
- Undoing an edit switches off too. As in any level, leaving or reloading forgets the steps.
- A saved draft that breaks a limit gives way to a new one.

### Shared puzzles

- "Share" is offered only while the Workshop says "Solved!", and changes nothing there. The link holds
  the puzzle and a hint after its `#`, so no server sees it. The same draft and wire give the same link.
- The title, beads, boats, threshold and spool arrive exactly. The hint is the maker's wire, kept
  coarsely: it has fewer points, on a grid of 0.5 mm, and follows the same route to within 1 mm, with
  every turn of every coil. Only a wiggle that's smaller than the grid can vanish. An ordinary dragged
  wire's link is a quarter to a third as long as an exact one, or a little more if the hand shook.
- A hint always wins with its star, and that outranks a short link. Where cutting corners would lose a
  narrow win, the hint's corners are moved within that millimeter, and then more of them are kept. If
  it still doesn't win, the link holds the exact wire.
- Older links all hold the exact wire, and open as they always have.
- A link's puzzle plays like the ten, and doesn't count toward them. Its star is for the length of the
  wire that the maker laid, rounded up to a centimeter, even if the hint is shorter.
- A link that's cut short, unreadable or outside the limits, whose hint doesn't win with its star, or
  whose star is longer than its spool, is refused with a notice, and nothing saved changes. Anything
  after a `#` is taken for a link, and leaves the address once it's read.
- Two links are the same puzzle if their beads, boats, threshold, spool and star match, in any order.
  The first one's title, hint and link stay, exact or coarse, and so does all progress.
- "Shared puzzles" lists the newest first, by when each was first opened. Removing one takes its
  progress too, and any tab that's on it goes to The Open Dish.
- A reload opens what was last played in any tab, or The Open Dish if that has been removed.
- A saved puzzle is checked as its link was, each time that it's read. A damaged one isn't listed
  until its link is opened again.

## The rules, and how they're checked

The rules in this table are proved, unless the code panics or never ends. A level here may also be
the Workshop or a shared puzzle. A site is a place where a spike can stand, and the calm limit is the
6.0 mT above which the liquid bristles.

| Rule | In site/src |
|-|-|
| The field at a spot is the sum of what every piece of the wire adds there. | field.stet |
| A piece's field is exactly canceled by the same piece laid the other way. | field.stet |
| Reversing the current turns the field round, and leaves every spike, every reading, every bead and every boat exactly as it was. | field.stet, liquid.stet, puzzle.stet |
| A site has a spike exactly when its field is above the calm limit. | liquid.stet |
| The beads and boats that are judged are the puzzle's own, each at its own spot. | puzzle.stet |
| A bead reads the field at its spot, and lifts exactly when that's above its level's threshold. No puzzle's threshold is below the calm limit. | puzzle.stet, levels.stet, design.stet |
| A boat reads the strongest field at its spot or at a site in its ring, and tips exactly when that's above the calm limit. No boat stays upright with a spike in its ring. | puzzle.stet |
| A wire wins exactly when there are beads, it lifts them all, and it tips no boat. | puzzle.stet |
| The wire is unbroken, starts at the left terminal, stays under the dish and fits its spool. It can always be connected to the right terminal. | wire.stet |
| A wire is charged its true length, never less and at most 0.2 mm more, however many pieces it has. | play.stet |
| Laying only adds to the wire's tip, and reaches a target in the dish if that leaves enough to get home. Reeling in keeps the start of the wire, up to the last piece that it leaves. | wire.stet |
| The spool is always the level's own, through laying, swinging, pulling, reeling in, clearing, undo, redo and loading. In the Workshop it's the one that the draft sets, through any edit or undo. | play.stet, bench.stet, board.stet |
| The current is only on while the wire runs from one terminal to the other. | bench.stet, wire.stet |
| A save records a win exactly when the current is on and the wire wins that level's puzzle, and never in the Workshop. Nothing else calls the function that records one. | play.stet, app.stet |
| A win makes the level's best length that of its wire, unless the best was already shorter. Saving a wire never loses a best length, makes one worse, or changes another level's wire or best. | progress.stet |
| A win is kept as the best wire if it sets the best length, or equals one that has no wire. Saving a wire never loses a best wire, except to a shorter win of its own puzzle. | play.stet, progress.stet |
| A best wire that's offered wins its puzzle at just the best length, which is checked each time that it's read. Laying it gives that very wire, with the current off. | progress.stet, play.stet |
| A puzzle has a star exactly when its best length is within the star's. | progress.stet |
| Loading a level, or catching up with another tab, gives back the very wire that was saved for it. | progress.stet, wire.stet, play.stet |
| When a tab that couldn't save takes on another's save, a wire or draft that the other changed stays, and otherwise its own does. No best that either has set since is lost, made worse or parted from its wire, and no shared puzzle is lost. That leaves out a puzzle that one of them removed, except that the other's removal stays. Telling whether a wire or draft has changed is only tested. | progress.stet |
| A made puzzle passes its check exactly when its title, beads, boats, threshold and spool keep the Workshop's limits. One that breaks a limit is never played. One that passes is judged just as it was made, by the same rules as the ten puzzles. | design.stet, board.stet, play.stet |
| A refused edit leaves the draft, the wire, the switch and Undo as they were. An edit that changes the draft switches the current off, and leaves the wire where it lies. | bench.stet |
| A puzzle that's copied to the Workshop arrives with the same beads, boats, threshold, spool and wire, with the current off. | play.stet |
| A copy is refused, and changes nothing, exactly when it would change a saved draft or its wire, unless just those were agreed to, or the draft is new and has no wire. That the page asks, that it takes only a yes as agreeing, and that it doesn't ask before any draft is saved, is only tested. | play.stet |
| There's something to share exactly when the Workshop's wire is on and wins. What's shared is that very draft, and its star is for that wire's length, rounded up to a centimeter. | play.stet |
| The hint that's shared is the maker's wire, or a coarse one that follows it from end to end within 1 mm, which is checked at each Share. Either way, it's the same puzzle. That a coarse hint keeps a tiny coil, or a strand that doubles back on itself, is only tested. | coarse.stet, challenge.stet, play.stet |
| Whoever wrote a link, its hint joins the terminals, fits the spool and wins with the star. That's checked each time that a link is read. Nothing checks that a player could see or trace all of that hint. | challenge.stet, play.stet |
| A link's star is never longer than its spool. In an exact link, it's the hint's length, rounded up to a centimeter. | challenge.stet |
| Two links share their progress exactly when their beads, boats, threshold, spool and star match, in any order. No link shares progress with the ten puzzles, The Open Dish or the draft. | challenge.stet, board.stet |
| Adding a link's puzzle changes no wire, best, star or draft, and replaces no earlier link that can be read. Removing one takes all of its progress, and no other's. Saving a move never puts it back in the list. | progress.stet |

The proofs stop at these, which are only tested:

- That a piece's field is the true physics, so that loops concentrate and nearby opposed strands
  cancel. It's compared with a slow integration, and with the textbook's strand and ring.
- The data that the claims take as given: that the sites leave no gap, the calm limit, the size of
  a ring, and each level's beads and boats.
- That each of the ten can be won with a star, and that none is won by a plain run from bead to bead.
- Writing and reading a link: that a sound one opens, that the friend gets the puzzle, star and hint
  that were shared, and that one that's cut short or changed is refused. A link of each kind is pinned
  in link.tests, since those that were sent have to keep working.
- That a coarse hint is found, and that its link is less than half as long. That's tried on steady and
  shaky drags with a point every 2.5 mm, and with the threshold, the boats and the spool as tight as the
  wire allows. A quicker drag's link can be a little over half as long.
- That sharing changes nothing in the Workshop, that each puzzle can be copied there, and that Undo
  then brings back the draft before.
- That an edit within the limits is taken, which bead or boat a press takes, and that it's one step of
  Undo. That a field's edit comes first however the field is left, and how long a refusal shows.
- That an opened link's puzzle is listed in "Shared puzzles", in the right order, and that a removal
  asks first. Likewise that no tab saves a removed puzzle's wire or best again.
- That game.stet saves after each finished change, and not in the middle of a drag, that it
  finishes a drag before any key or button can spoil its win, and that it makes no other write that
  would erase progress.
- The trip through the browser's storage, including older and damaged saves, saving again after it
  was full, and what two tabs do to each other. There are two known gaps:
  - The storage has no lock, so two tabs that save at nearly the same moment can lose one change.
    Opening several links at once can lose one of their puzzles, until its link is opened again.
  - A tab that's running an older version can drop what it doesn't know as it saves. One from before
    best wires can drop them, and keeps the bests. One from before the Workshop can drop the draft and
    the list of shared puzzles. It keeps their wires and bests, so a link that's opened again brings
    its progress back. One from before coarse links refuses them and doesn't list their puzzles, but
    keeps those in the save. If it opens an exact link to one of them, that link takes the coarse
    one's place.
- All that the page shows: that the threshold, readings and verdict on the screen are the ones that
  were judged, and that the picture follows them. That includes the live wire, the coils' turns,
  and that no tag covers a bead, which is tried in each of the ten at 320, 390 and 1,280 px, and in
  a few made puzzles. That the hint on the screen is the link's is sampled on the canvas.
- Where a drag, a swing or a pull takes the wire, how much is reeled in, which wire undo brings
  back, the keys, interrupted touches and a start at the wrong terminal.

Nothing is proved never to panic. Undo, redo, reeling in, a level's hint and The Open Dish's first
wire each lay a wire from its points, and check on every call that it fits.

`slow/plant_mistakes.py` plants 46 mistakes in the drawing, one at a time, and checks that a test
catches each. It takes about four minutes, so the gate doesn't run it. The tests only sample the
canvas, and don't check the spikes' gloss, the marks on a loose end, or the style sheet's colors
and animations. What the page says when a browser refuses to copy a link was only tried by hand.

## The code

The files in the table, apart from app.stet, are the rules, along with dish, grip, carry, link, nudge
and route. They have no vars or views. A board is whatever is in the dish: a level, the draft, or a
challenge, which is a link's puzzle. coarse.stet thins a wire for a link, and nudge.stet wins back
what that loses. game.stet has the state, and keeper.stet saves it. editor.stet, sharing.stet and
collection.stet draw the Workshop's controls, the link and the list. fields.stet hears the presses
that leave a field. stage.stet runs the canvas, paint/ draws on it, and gloss.stet renders the spikes
that it stamps. layout.stet keeps the tags off the beads.

The page uses Stet's look, icons, dialog, toasts, tooltips, shortcuts and undo. It leaves out tabs
for the row of levels and the Workshop's tools, since tabs take the arrow keys, which lay wire here.
It leaves out gestures, since a drag draws and never pans. It leaves out data_table for the shared
puzzles, which are the look's list, since they have one fixed order and no columns to sort or filter.
The verdict and an edit's refusal aren't toasts, since they have to stay in view.
