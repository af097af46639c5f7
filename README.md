# Raise the Black Spikes

Lay one looping wire beneath a dish of magnetic liquid, so that spikes rise under the beads and
nowhere near the paper boats. There are ten puzzles, and an open dish to play in.

Drag from the left terminal to the right one, and switch on. Loops concentrate the field, and
strands that run in opposite directions cancel. Pull a finished wire to reshape it, even while it's
live. A short enough wire earns a star, and your wires and best lengths are kept in the browser.
"How to play" lists the keys, which do everything but the pulling.

    stet run --watch    # serves it at http://127.0.0.1:8080
    stet test           # needs Node 22.15 or later, and Chromium
    stet prove
    stet release        # writes the site to site/dist

It's written in Stet, whose pages are experimental. It has only been tried in Chromium.

## Where the brief was silent

- The field is the whole Biot-Savart vector of the player's wire, 0.9 cm below the surface. The
  battery and its leads add nothing.
- A strength is cut to a tenth of a millitesla, and the figure that's shown is the one that's judged.
  A bead at exactly its threshold stays down.
- The liquid bristles above 6.0 mT. Spikes stand on a fixed honeycomb, and their shape is an
  illustration, not a simulation of fluid.
- "Near a boat" is inside its ring, which reaches 0.7 cm from its middle.
- While the current is off, the readings and dots are a forecast, and nothing lifts, tips or wins.

## The rules, and how they're checked

These are proved, for calls that return:

| Rule | In site/src |
|-|-|
| The field at a spot is the sum of a share from every piece of the wire. | field.stet |
| A piece's share is exactly canceled by the same piece laid the other way. | field.stet |
| Reversing the current leaves every strength and every spike exactly as it was. | field.stet, liquid.stet |
| A site has a spike exactly when its field is above the calm limit. | liquid.stet |
| A bead lifts exactly when the field at its spot is above the threshold. | puzzle.stet |
| A boat tips exactly when its own spot, or a site in its ring, is above the calm limit. | puzzle.stet |
| A wire wins exactly when there are beads, it lifts them all, and it tips no boat. No win has a spike standing in a boat's ring. | puzzle.stet |
| The wire is unbroken, starts at the left terminal, stays under the dish and fits its spool. It can always be connected to the right terminal. | wire.stet |
| The current is only on while the wire is connected. | bench.stet |
| Recording a wire never loses a best length, or makes one worse. | progress.stet |

These are only tested:

- That a piece's share is the true physics, so that loops concentrate and nearby opposed strands
  cancel. It's compared with a slow integration, and with the textbook's strand and ring.
- That every puzzle can be won with a star, and that none is won by a plain run from bead to bead.
- All that the page shows: that the threshold and readings on the screen are the ones that were
  judged, that the picture follows them, and that a win only counts while the current is on.
- Drawing, pulling, reeling in, undo, the keys, interrupted touches, saving and two tabs.

## The code

The files in the table, with dish, grip, route and levels, are the rules, and have no vars or views.
game.stet has the state. stage.stet runs the canvas, paint/ draws on it, and gloss.stet renders the
spikes that it stamps.

The page uses Stet's look, icons, dialog, tooltips, shortcuts and undo. It leaves out tabs for the
row of levels, since tabs take the arrow keys, which lay wire here. It leaves out gestures, since a
drag draws and never pans, and toasts, since the verdict has to stay in view.
