# Reviews

## 2027-01-08, of 6f896d9

I found two small bugs, both in the Workshop's fields, and none in the field, the verdicts or the
links' contents. Places are in tenths of a millimeter. Pond and the coils are the ticket's: Pond has
a bead at (0, -80), boats at (600, -340) and (-600, -340), 15.0 mT and 50 cm.

### Bugs

1. **On a touch screen, a drag on the dish ignores what was just typed in a field.**
   - Input: at 390 px with touch, open Pond with a bare spool of 30 cm. Tap "Spool (cm)", type 100,
     and without pressing Enter, drag the round coil (40.3 cm) with a finger.
   - Right: "40.3 of 100 cm". README.md says that a field's edit is made on leaving the field. A drag
     with a mouse does make the edit first, and so does a tap on the dish.
   - Seen: the field says 100, but the wire runs out at "30.0 of 30 cm", and the bead reads 11.6 in
     place of 34.9. Only the next tap makes it "30.0 of 100 cm", with the coil still cut short.
2. **A title keeps the spaces around it unless they're ASCII, and so can be blank.**
   - Input: as Pond's title, enter one U+3000, which is what the space bar types on a Japanese
     keyboard. Switch on and share. Or enter "Lake" between U+3000 and a no-break space.
   - Right: the first is refused with "A title has 1 to 40 characters.", as an ordinary space is, and
     the second is "Lake". README.md says "Spaces typed around it are dropped."
   - Seen: both are taken as typed, and the first one's link opens a puzzle with a blank heading.

### For the owner to decide

These follow from what README.md or the claims allow, but could hurt a player.

1. **Should a draft be so easy to lose?** With Pond and its coil as the draft, press "Copy to Workshop"
   in First Loop. It doesn't ask, and says "Undo brings back the one before." Look at First Loop again
   and come back: Undo is off, and Pond and its wire are gone for good.
2. **May links that are opened together lose a puzzle?** That's the storage with no lock, and it's easy
   to hit, as by opening a folder of bookmarks. Three different links in three tabs at once lost a
   puzzle in 8 tries of 8, and two links in 4 of 8. Three that were 50 ms apart lost one in 5 of 8, and
   at 200 ms none did. The losing tab shows The Open Dish with no notice, and the link has left its
   address. The puzzle isn't in "Shared puzzles" until its link is opened again.
3. **Should a link open if nobody could follow its hint?** I wrote one by hand, with a bead at (0, 0)
   and 10.0 mT, whose wire goes 1,000 times round a square of 0.4 mm under the bead. It opens with
   "★ for 180 cm or less", and its hint shows as a plain V. Neither a pointer nor the keys lay such loops.
4. **Is a quick drag an "ordinary" one?** With a point every 6.5 mm or so, and as narrow a win as can be,
   40 links of 120 were at least half as long as the exact link, and the worst was 57%. The round coil
   through every fourth point gives 104 characters against 200. These exact links are shorter to begin
   with. README.md's "a quarter to a third" holds for a point every 2.5 mm.

### What I tried, and found sound

The page was built with `stet build`, and driven in Chromium by mouse, touch and keys.

- 990 random steps in pairs of tabs: strokes, pulls, keys in the middle of a drag, edits, Undo, copying,
  sharing and reloading. The Workshop's gauge and beads agreed with a separate sum of the length and the
  field. No best was lost or made worse, and nothing panicked.
- Sharing 720 simulated drags, slow and quick, on a mouse's and a phone's pixels, and half of them then
  pulled, each with its threshold, boats and spool tight. Every link was coarse, opened as the same
  puzzle, and stayed within 1 mm. A dragged coil of 195 cm shares in 711 characters.
- An old link and its new twin, removing a puzzle and opening it again, and links that were cut short,
  ended in a chat's punctuation, or came after a query. Titles with emoji and control characters arrive
  exactly.
- Full and blocked storage: play goes on, and the page says that it can't save.
- Tabs running 8a82c32 and f923334, built with today's toolchain, beside this version. Neither lost the
  draft or the list. The one from before the Workshop refused to save, which is safer than README.md says.
- 24 crowded drafts at 320 and 390 px: no tag was on a bead's middle, and nothing scrolled sideways. With
  all 14 beads and boats packed by the battery at 320 px, tags did cover each other.

## 2027-01-08, of e5dfca2

This second review looked where the one above didn't. I found one bug that loses work, though it
needs the storage to have been full, and three small ones. Places, Pond and the square coil are as above.

### Bugs

1. **If one save fails and another tab then saves, the first tab never saves again, though there's room.**
   - Input: open two tabs on First Loop, with the square coil laid. Fill the site's storage (I used a
     key of junk), and switch on in tab A, which says "Your changes couldn't be saved on this device."
     Free the storage. In tab B, choose level 3, and close that tab. In A, dismiss the notice, rename
     the draft, open Pond's link and win it. Reload A.
   - Right: all of that is kept, or at least what was done once there was room. README.md says that
     wires and bests are kept in the browser, and neither of its two known gaps is this. Without B's
     click, A's next move saves the win, as saving.tests expects.
   - Seen: A shows each best and the new title, and no notice comes back. The reload opens The Narrows
     with no bests, the old title and no shared puzzle. Saving also stops if B's click comes while the
     storage is still full. If the first notice isn't dismissed, it stays.
2. **A field's edit is refused with no reason to read, if the field is left by pressing "Switch on".**
   - Input: in the Workshop, with Pond and the square coil, type 30 as the spool and press "Switch on"
     without Enter. Or type a threshold of 22.75, or a title of 42 characters.
   - Right: "This wire needs a spool of 34 cm, counting its way home.", as after Enter. README.md says
     that the edit is made on leaving the field, and that if it breaks a limit "the page says why".
   - Seen: the field goes back to 50, and the page says "Solved!" and offers to share the unchanged
     draft. The reason shows only while the mouse button is down, and for about 4 ms after a tap.
3. **Dragging a tipped boat adds a new boat, and doesn't move it.**
   - Input: Pond with its square coil, but just one boat, at (100, 400). Choose Boats and switch on. The
     page says "1 boat has tipped. Move things, or choose Wire to reshape it." Drag the boat where it's
     drawn, which is over (130, 270), to (600, 270), by mouse or by touch.
   - Right: the boat moves. The page says "Drag a bead or boat to move it.", and a lifted bead can be
     taken where it's drawn. README.md's 1.2 cm holds only if it's measured from the boat's ring, which
     the spikes all but hide.
   - Seen: the tipped boat stays at (100, 400), and there's a second at (600, 270). It's the same for a
     boat in the middle of the coil, which is drawn about 2 cm from its ring.
4. **A click on "Switch off" leaves the current on, just after typing in a field.**
   - Input: with Pond solved and on, type "Lake" as its title, and click "Switch off" without Enter.
   - Right: the current is off. The button said so, and README.md says that an edit switches off too.
   - Seen: the title is "Lake", and the current is on, with "Solved!". A tap in place of the click ends off.

### For the owner to decide

1. **Should a double click on "Play" in "Shared puzzles" lay wire?** The list closes, and the second
   click lands on the dish. At 1,280 px, Pond opened with 13.1 cm laid. A wire that was half laid went
   from 13.8 to 20.3 cm, and was saved so. "Back to the dish" there does the same. Undo is the way back.
2. **Should Undo stop at 200 steps?** README.md gives no limit, and each arrow key is a step. After "Copy
   to Workshop" and 200 key presses, no number of Undos brings back the draft before.
3. **Should naming a solved puzzle cost the press on "Share"?** Type a title and press "Share", and there's
   no link: the edit switches off, as README.md says, and the button goes. It takes "Switch on" and
   "Share" again.

### What I tried, and found sound

The page was built with `stet build`, and driven in Chromium by mouse, emulated touch and keys.

- 100 random drafts: all 442 boats' readings, and every verdict, agreed with a separate integration.
- Links on each side of a limit: the bead's own reading, 9 cm out, 1.4 cm apart, and the spool. Links
  with points far outside the dish, 63-bit numbers or a broken `%` escape are refused, with no panic.
- 100 shared puzzles, each with a best wire of 191 cm, and a link with 16,000 pieces. The list kept its
  order, and nothing that I timed took over 0.7 s.
- Back and Forward after a link, and Back to a cached page whose draft another tab had changed.
- Signs, exponents, 40-digit numbers and other scripts' digits in the fields.
- Keys after the focused button is disabled, a drag that ends off the canvas, a dialog that opens in the
  middle of a drag, and double clicks on "Remove" and on "Play Two Peaks".
- Six short or sideways windows, from 320 by 256 up: nothing covers the dish's far edge, or scrolls sideways.
