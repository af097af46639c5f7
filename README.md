# Raise the Black Spikes

This is a puzzle game about magnetism, which runs in a web page. You lay one looping wire beneath a
dish of magnetic liquid, and switch on. Spikes rise wherever the field is strong, and they have to
lift every gold bead without tipping a paper boat. Loops concentrate the field, and strands that run
in opposite directions cancel.

There are ten puzzles, and an open dish to play in. In the Workshop you can make a puzzle of your
own, solve it, and send it to a friend as a link.

## Run it, and win First Loop

You need Stet, and Node 22.15 or later. In this folder, run:

    stet run --watch

1. Open http://127.0.0.1:8080. A first visit shows The Open Dish.
2. Click "Play First Loop".
3. Press the arrow keys in this order: Right once, Up 23 times, Right 4 times, Down 4 times, Left 4
   times, Up 4 times and Right 4 times. That lays a loop around the bead, with 22.0 cm of wire.
4. Press S to connect the wire, and S again to switch on.

The bead rises, and the page says "Solved! Every bead is up, and every boat is calm."

You can also lay the wire by dragging from the left terminal to the right one. Pull a finished wire
to reshape it, even while it's live. "How to play" lists the keys.

These commands check the game and build it:

    stet prove      # proves the claims
    stet test       # runs the tests, which need Chromium
    stet release    # writes the site to site/dist

## What's proved, and what's only tested

The brief, [SPEC.md](SPEC.md), gives four rules. Each is proved for every wire and every puzzle.

1. The field at a spot is the sum of what every piece of the wire adds there.
2. Reversing the current leaves every spike, reading, bead and boat exactly as it was.
3. A bead lifts exactly when the field at its spot is above the puzzle's threshold.
4. A wire wins exactly when there are beads, it lifts them all, and it tips no boat.

It's also proved that a wire fits its spool, that only a win sets a best length, that a made puzzle
keeps the Workshop's limits, and that a link's hint wins its puzzle.

It's only tested that one piece's field is the true physics, and that the page shows the threshold,
readings and verdict that were judged. The same goes for what the pointer and the keys do, and for
the trip through a link or the browser's storage. [The fine print](#the-fine-print) has both lists
in full.

## The rules

These are the rules that the brief doesn't give. A level is whatever is in the dish: one of the ten
puzzles, The Open Dish, the Workshop's draft or a shared puzzle.

### The field and the picture

- The field is the whole Biot-Savart vector of the player's wire, 0.9 cm below the surface. The
  battery and its leads add nothing.
- A strength is cut to a tenth of a millitesla, and the figure that's shown is the one that's judged.
  A bead at exactly its threshold stays down.
- The liquid bristles above 6.0 mT, which is the calm limit. Spikes stand on a fixed honeycomb of
  sites, and their shape is an illustration, not a simulation of fluid.
- A boat's ring reaches 0.7 cm from its middle. A boat is judged at its middle, and at each site in
  its ring.
- While the current is off, the readings and dots are a forecast, and nothing lifts, tips or wins.
- A live wire is drawn over the spikes, at the place where it can be taken hold of.
- A hint labels each coil with its turns, to the nearest half, except in a shared puzzle.
- A tag or a sign that would cover a bead, a boat or another tag moves to the nearest clear place.

### The wire

- A wire's whole length is rounded up to 0.1 mm, and that's what is charged. The gauge rounds it up
  again, to a millimeter.
- On a bare spool, a stroke that starts within 0.9 cm of the right terminal lays nothing, and the
  page says to start at the left one.
- The arrow keys lay wire, and with Shift they swing its last piece, so they can lay any shape to the
  millimeter. Only pulling needs a pointer.
- A key or button that works the wire or the switch, or changes level, first finishes any drag, and
  counts any win that it has made. So does a touch that the system interrupts, and none of these snaps
  to the terminal. Reverse and Hint leave the wire in the hand.
- Undo goes back at most 200 steps, and each press of an arrow key is one. Leaving a level or
  reloading forgets the steps.
- A win with a short enough wire earns a star. "Best wire", or B, lays the wire that set the best
  length, with the current off, as one step of Undo. Only a shorter win replaces that wire, and
  lengths are compared as they're charged.

### The Workshop

- It holds one draft, which starts as "My puzzle", with no beads or boats, 15.0 mT and 100 cm. It has
  no hint, best or star.
- A puzzle has at most 6 beads and 8 boats, each at most 9 cm from the middle and at least 1.4 cm
  from every other. Its threshold is 6.0 to 60.0 mT, in tenths. Its spool is 10 to 200 whole
  centimeters, and no less than the wire needs, counting its way home. Its title has 1 to 40 Unicode
  code points, once the ASCII spaces around it are dropped.
- Wire, Beads and Boats choose what a press does. The Workshop opens on Wire.
- With Beads or Boats, a press on a bead or boat picks it up, as it's drawn once it has come to rest.
  Failing that, so does one within 1.2 cm of its ring's middle or of a lifted bead, and then of a
  tipped boat. Any other press places a new one.
- An edit is one step of Undo among the wire's, and making or undoing it switches the current off.
  An edit that leaves the draft as it was isn't a step.
- A drag's edit is made when it ends, so a bead that's let go where it may not stand goes back to
  where it was.
- A text box's edit is made at Enter, or on leaving the box, before whatever left it takes effect. A
  press on the dish leaves a box, and so does a link. "Switch off" ends with the current off, whatever
  the edit did.
- An edit that breaks a limit changes nothing, and the page says why. The reason stays until the next
  change, not counting the press or drag that left its text box, even if that opened another level.
- "Copy to Workshop" replaces the draft with a puzzle, its title and the present wire, as one step of
  Undo. The ten and shared puzzles offer it, and The Open Dish, which isn't a puzzle, doesn't.
- The copy asks first, and names the draft, unless that's a new one with no wire, or the copy would
  leave the draft and its wire as they are. If another tab changes either before the yes, it asks again.

### Shared puzzles

- "Share" is offered only while the Workshop says "Solved!", and changes nothing there. The link holds
  the puzzle and a hint after its `#`, so no server sees it. The same draft and wire give the same link.
- The title, beads, boats, threshold and spool arrive exactly. The hint is the maker's wire, kept
  coarsely: it has fewer points, on a grid of 0.5 mm, and follows the same route to within 1 mm, with
  every turn of every coil. Only a wiggle that's smaller than the grid can vanish. An ordinary dragged
  wire's link is a quarter to a third as long as an exact one, or a little more if the hand shook.
- A hint always wins with its star, and that outranks a short link. Where cutting corners would lose a
  narrow win, the hint's corners are moved within that millimeter, and then more of them are kept. If
  it still doesn't win, the link holds the exact wire. So do all older links, which still open.
- A link's puzzle plays like the ten, and doesn't count toward them. Its star is for the length of the
  wire that the maker laid, rounded up to a centimeter, even if the hint is shorter.
- Anything after a `#` is taken for a link, and leaves the address once it's read. A link is refused
  if it's cut short, unreadable or outside the limits, if its hint doesn't win with its star, or if its
  star is longer than its spool. A notice says so, and nothing saved changes.
- Two links are the same puzzle if their beads, boats, threshold, spool and star match, in any order.
  The first one's title, hint and link stay, exact or coarse, and so does all progress.
- "Shared puzzles" lists the ones that you've opened, newest first by when each was first opened.
  Removing one takes its progress too.

### Saving, and several tabs

- The browser keeps each level's wire, best length and best wire, the draft, and the shared puzzles.
- A reload opens what was last played in any tab. It drops a stroke that's still in the hand, and
  whatever is still being typed.
- If that level is unknown or has been removed, The Open Dish opens, and all else is kept. A tab
  that's on a puzzle when it's removed goes there too.
- Two tabs on one level share its wire, and in the Workshop its draft. A change in one switches the
  other off, and is a step that either can undo.
- While the storage is full, a tab says so, plays on, and still follows the other tabs. Once there's
  room, its next change saves all that it did meanwhile, beside what they've saved.
- If both changed the same thing meanwhile, the one that was saved stays. That's a wire, the draft
  together with its wire, or a shared puzzle that one of them removed. Of two bests, the shorter stays.
- What's saved is checked each time that it's read. A wire that breaks the rules, as by outrunning its
  spool, is dropped. A draft that breaks a limit gives way to a new one. A best wire that doesn't win at
  its best length isn't offered. A shared puzzle is checked as its link was, and a damaged one isn't
  listed until its link is opened again.
- A best from an older save has no wire until a win equals or beats it.
- A save that can't be read at all is set aside as "progress.unread" at the next save, and a notice
  says so until it's dismissed.

## Known limits

- Stet's pages are experimental, and the game has only been tried in Chromium.
- Only ASCII spaces are dropped around a title, so a title of other spaces can look blank.
- A double click on "Play" or "Back to the dish" in "Shared puzzles" can lay wire, since the second
  click lands on the dish. Undo takes it back.
- Nothing checks that a player could see or trace all of the hint in a link that was written by hand.
- A quick drag's link can be a little over half as long as an exact one.
- The storage has no lock, so two tabs that save at nearly the same moment can lose one change.
  Opening several links at once can lose one of their puzzles, until its link is opened again.
- A tab that's running an older version can drop what it doesn't know as it saves.
  - One from before best wires can drop them, and keeps the bests.
  - One from before the Workshop can drop the draft and the list of shared puzzles. It keeps their
    wires and bests, so a link that's opened again brings its progress back.
  - One from before coarse links refuses them and doesn't list their puzzles, but keeps those in the
    save. If it opens an exact link to one of them, that link takes the coarse one's place.

## The fine print

### What's proved

Each claim holds unless the code panics or never ends. The brief's four rules are proved in
field.stet, liquid.stet and puzzle.stet. These are the rest, with their .stet files in site/src.

| What's proved | Where |
|-|-|
| A piece's field is exactly canceled by the same piece laid the other way, and reversing the current turns the field round. A site has a spike exactly when its field is above the calm limit. | field, liquid |
| The beads and boats that are judged are the puzzle's own, each at its own spot. No puzzle's threshold is below the calm limit. A boat reads the strongest field at its middle or at a site in its ring, and tips exactly when that's above the calm limit. So none stays upright with a spike in its ring. | puzzle, levels, design |
| The wire is unbroken, starts at the left terminal, stays under the dish, fits its spool and can always be connected. It's charged its true length, never less and at most 0.2 mm more. | wire, play |
| Laying only adds to the tip, and reaches a target in the dish if that leaves enough to get home. Reeling in keeps the start of the wire, up to the last piece that it leaves. | wire |
| Whatever the player does, the spool is the level's or the draft's own, and the current is only on while the wire joins the terminals. | bench, board, play |
| A save records a win exactly when the current is on and the wire wins, and never in the Workshop. Nothing else calls the function that records one. | play, app |
| A win sets the best length, unless that was already shorter. It's kept as the best wire if it sets that length, or equals one that has no wire. A puzzle has a star exactly when its best length is within the star's. | progress, play |
| Saving a wire never loses or worsens a best length, or changes another level's wire or best. It loses a best wire only to a shorter win of its own puzzle. | progress |
| A best wire that's offered wins at just the best length, which is checked at each reading. Laying it gives that very wire, with the current off. Loading a level, or catching up with another tab, gives the very wire that was saved. | progress, play, wire |
| When two saves are joined, a wire or draft that the other tab is found to have changed stays, and otherwise this tab's does. No new best is lost, worsened or parted from its wire, and no shared puzzle is lost. That leaves out a puzzle that one tab removed, except that the other tab's removal stays. | joining |
| A made puzzle passes its check exactly when its title, beads, boats, threshold and spool keep the Workshop's limits. Only then is it played, and it's judged just as it was made, like the ten. | design, board, play |
| A refused edit leaves the draft, wire, switch and Undo as they were. One that changes the draft switches off, and leaves the wire where it lies. | bench |
| A copy has the puzzle's beads, boats, threshold, spool and wire, with the current off. It's refused, and changes nothing, exactly when it would change a saved draft or its wire, unless just those were agreed to, or the draft is new and has no wire. | play |
| There's something to share exactly when the Workshop's wire is on and wins. It's that very draft, with the star for that wire. Its hint is that wire, or one that's checked at each Share to follow it within 1 mm, and either way it's the same puzzle. | play, challenge, coarse |
| If a link opens, its hint joins the terminals, fits the spool and wins with a star that's no longer than the spool. That's checked at each reading. An exact link's star is its hint's length, rounded up to a centimeter. | challenge, play |
| Two links share progress exactly when they're the same puzzle, and never with the ten, The Open Dish or the draft. | challenge, board |
| Adding a link's puzzle changes no wire, best, star or draft, and replaces no earlier link that can be read. Removing one takes all of its progress, and no other's. Saving a move never lists it again. | progress |

Nothing is proved never to panic. Undo, redo, reeling in, a level's hint and The Open Dish's first
wire each lay a wire from its points, and check that it fits.

### What's only tested

The other rules are only tested. The proofs stop at these places.

- They take as given a piece's field, which is compared with a slow integration and with the
  textbook's strand and ring. So it's only tested that loops concentrate and opposed strands cancel.
- They take as given the sites, the calm limit, a ring's size, and each level's beads and boats. Tests
  show that each of the ten can be won with a star, and none by a plain run from bead to bead.
- They don't say where a drag, a swing or a pull takes the wire, how much is reeled in, or what Undo
  brings back. Nor do they say that a sound edit is taken, or that each puzzle can be copied.
- They leave out how the page uses the rules: its keys, presses and text boxes, asking before a copy or
  a removal, and finishing a drag first. It's only tested that it saves each finished change, erases no
  progress, and never saves a removed puzzle's wire or best again.
- They leave out the browser's storage, older and damaged saves, what tabs do to each other, and telling
  whether another tab has changed a wire or the draft.
- They leave out writing and reading a link, and listing its puzzle. A link of each kind is pinned in
  link.tests, since those that were sent have to keep working.
- They don't say that a coarse hint is found, keeps a tiny coil or a strand that doubles back, or halves
  the link. That's tried on steady and shaky drags with a point every 2.5 mm, and the narrowest wins.
- They leave out all that the page shows. Tests read its words and sample its canvas. That no tag covers
  a bead is tried in each of the ten at 320, 390 and 1,280 px, and in a few made puzzles.

No test checks the spikes' gloss, the marks on a loose end, or the style sheet's colors and
animations. What the page says when a browser refuses to copy a link was only tried by hand.
`slow/plant_mistakes.py` plants 46 mistakes in the drawing, one at a time, and checks that a test
catches each. It takes several minutes, so `stet test` doesn't run it.

## The code

Each name here is a .stet file in site/src. The code calls any level a *board*, and a link's puzzle a
*challenge*. The rules are in files that have no vars or views:

- dish, field, liquid and puzzle have places, magnetism, spikes and the verdict.
- wire, grip and bench have the wire, pulling it, and the switch and Undo.
- levels and route have the ten puzzles and their hints.
- design, carry and picking have a made puzzle, a bead or boat in the hand, and what a press picks up.
- challenge and link have a shared puzzle. coarse thins its wire, and nudge wins back what that loses.
- board, work and play have what's in the dish, its wire with its draft, and playing it.
- progress has what's saved, and joining joins two saves.

The other files make the page:

- game has the state, and keeper saves it. A new key or button passes its change to game's `act`.
- refusals says when a refusal's reason goes, text_boxes leaves a box, and keys has the keyboard.
- app, chooser, controls, coach, help, editor, sharing and collection draw the controls and words.
- readings draws the tags and gauges, with layout and units.
- stage runs the canvas, and paint/ and sparks draw a scene, as motion and spring move it. camera,
  figures and gloss give the view, the shapes of beads and boats, and the spikes' look.

A test is in the .tests file that's named for its module or its subject, such as two_tabs.tests, and
shared helpers are in testing/. Spec functions, slow models and pinned links are kept apart from the
code that they check, so that one slip can't hide in both.

The page uses Stet's look, icons, dialog, toasts, tooltips, shortcuts and undo. It leaves out tabs
for the row of levels and the Workshop's tools, since tabs take the arrow keys, which lay wire here.
It leaves out gestures, since a drag draws and never pans. It leaves out data_table for the shared
puzzles, which are the look's list, since they have one fixed order and no columns to sort or filter.
The verdict and an edit's refusal aren't toasts, since they have to stay in view.
