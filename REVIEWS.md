# Reviews

## 2027-01-08, of 6f896d9

I found two small bugs, both in the Workshop's fields, and none in the field, the verdicts or the
links' contents. Places are in tenths of a millimeter. Pond and the coils are the ticket's: Pond has
a bead at (0, -80), boats at (600, -340) and (-600, -340), 15.0 mT and 50 cm.

### Bugs

1. **On a touch screen, a drag on the dish ignores what was just typed in a field.**
   - Input: at 390 px with touch, open Pond with a bare spool of 30 cm. Tap "Spool (cm)", type 100,
     and without pressing Enter, drag the round coil (40.3 cm) with a finger.
   - Right: "40.3 of 100 cm". README.md says that a field's edit is made on leaving the field. A drag
     with a mouse does make the edit first, and so does a tap on the dish.
   - Seen: the field says 100, but the wire runs out at "30.0 of 30 cm", and the bead reads 11.6 in
     place of 34.9. Only the next tap makes it "30.0 of 100 cm", with the coil still cut short.
2. **A title keeps the spaces around it unless they're ASCII, and so can be blank.**
   - Input: as Pond's title, enter one U+3000, which is what the space bar types on a Japanese
     keyboard. Switch on and share. Or enter "Lake" between U+3000 and a no-break space.
   - Right: the first is refused with "A title has 1 to 40 characters.", as an ordinary space is, and
     the second is "Lake". README.md says "Spaces typed around it are dropped."
   - Seen: both are taken as typed, and the first one's link opens a puzzle with a blank heading.

### For the owner to decide

These follow from what README.md or the claims allow, but could hurt a player.

1. **Should a draft be so easy to lose?** With Pond and its coil as the draft, press "Copy to Workshop"
   in First Loop. It doesn't ask, and says "Undo brings back the one before." Look at First Loop again
   and come back: Undo is off, and Pond and its wire are gone for good.
2. **May links that are opened together lose a puzzle?** That's the storage with no lock, and it's easy
   to hit, as by opening a folder of bookmarks. Three different links in three tabs at once lost a
   puzzle in 8 tries of 8, and two links in 4 of 8. Three that were 50 ms apart lost one in 5 of 8, and
   at 200 ms none did. The losing tab shows The Open Dish with no notice, and the link has left its
   address. The puzzle isn't in "Shared puzzles" until its link is opened again.
3. **Should a link open if nobody could follow its hint?** I wrote one by hand, with a bead at (0, 0)
   and 10.0 mT, whose wire goes 1,000 times round a square of 0.4 mm under the bead. It opens with
   "★ for 180 cm or less", and its hint shows as a plain V. Neither a pointer nor the keys lay such loops.
4. **Is a quick drag an "ordinary" one?** With a point every 6.5 mm or so, and as narrow a win as can be,
   40 links of 120 were at least half as long as the exact link, and the worst was 57%. The round coil
   through every fourth point gives 104 characters against 200. These exact links are shorter to begin
   with. README.md's "a quarter to a third" holds for a point every 2.5 mm.

### What I tried, and found sound

The page was built with `stet build`, and driven in Chromium by mouse, touch and keys.

- 990 random steps in pairs of tabs: strokes, pulls, keys in the middle of a drag, edits, Undo, copying,
  sharing and reloading. The Workshop's gauge and beads agreed with a separate sum of the length and the
  field. No best was lost or made worse, and nothing panicked.
- Sharing 720 simulated drags, slow and quick, on a mouse's and a phone's pixels, and half of them then
  pulled, each with its threshold, boats and spool tight. Every link was coarse, opened as the same
  puzzle, and stayed within 1 mm. A dragged coil of 195 cm shares in 711 characters.
- An old link and its new twin, removing a puzzle and opening it again, and links that were cut short,
  ended in a chat's punctuation, or came after a query. Titles with emoji and control characters arrive
  exactly.
- Full and blocked storage: play goes on, and the page says that it can't save.
- Tabs running 8a82c32 and f923334, built with today's toolchain, beside this version. Neither lost the
  draft or the list. The one from before the Workshop refused to save, which is safer than README.md says.
- 24 crowded drafts at 320 and 390 px: no tag was on a bead's middle, and nothing scrolled sideways. With
  all 14 beads and boats packed by the battery at 320 px, tags did cover each other.
