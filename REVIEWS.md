# Reviews

## 2027-01-09, after "Let her choose where a label goes"

**No bug found.** I tried the built page in Chromium:

- 500 random pictures with spots, on every sheet, with up to 16 regions and random settings. Each label was on its spot or had the warning. No other ink was on a number or beside a lead, and each lead ended within 3 mm of its region.
- 200 with no spots, against the page from before the ticket. The master, key, tour and warnings were the same.
- 150 more, for the warnings about alike textures, lost regions and missing labels, and then for a Thicken or a Blend away. None wiped out a region, and the slowest took 0.4 seconds.
- Picking by mouse, keys and touch, dragging off the sheet, Escape, Undo, a reload, picks in two tabs, getting spots back after New or Remove, files with bad spots, and storage that refuses to save.

I also put each region's spot on every fourth cell of both examples, in a test that isn't committed.

### For the owner to decide

Each of these is allowed by README.md or the ticket, but could hurt someone. The worst are first. They use a landscape sheet and the usual settings, unless they say otherwise, and a block is (left, top, width, height).

1. **A region's own label can take nearly all of it, with no warning.** Boat is (20, 40, 20, 10) and (60, 43, 4, 4), with its spot at (28, 44). Of its 216 cells, 25 are left as two dots, and the touch check is clear. What's under a region's own plate and lane doesn't count toward the quarter. Should it, now that she can put a plate across the outline?
2. **A chosen lead can erase a whole limb of another region, with no warning.** Boat is (30, 60, 70, 14) with a mast (58, 30, 4, 30). Gull is (54, 6, 12, 10), with its spot at (59, 54). All 45 mm of the mast is gone, and Gull's lead is raised where it stood. That's under a quarter of Boat, and isn't a cut. The outline that she picks with shows the plate, and not the lead.
3. **A detail can take a whole piece of a region, with no warning or red.** Birds is (20, 20, 10, 8), (50, 20, 10, 8) and (80, 20, 10, 8), with a dot at (84, 23). The third bird is gone, and the tour says that the dot is "on Birds". A label that covered that piece would have a warning.
4. **Dots of one detail can run together, with no warning.** Dots at (60, 35) and (63, 35) touch on the master, and the tour says "Feel for 2 dots".
5. **A spot on its own region, a little too near the outline, can send a long lead across the picture.** Sky is (0, 0, 160, 56), Sea is (0, 56, 160, 56) and Sun is (110, 10, 20, 20). With Sky's spot at (10, 20), a lead runs 166 mm through Sky and cuts Sun in two, to reach Sky again. There are warnings, but they advise erasing a space for the label, when moving the spot by one cell would do. Such leads are common: of 351 spots on The Great Wave's Sky, 217 got a lead and 22 were refused. Where there's no such edge the spot is refused, as were all 80 on the Blue turban and all 130 on the Yellow scarf.
6. **A double click picks, and then paints.** With Sky and Sea as above and Fill in hand, choose Place label for Sky and double-click Sea. The second click floods all of Sea with Sky. With the Brush it leaves a dab of Sky under the plate. Undo takes it back.
7. **Regions one cell more than a gap apart can have the same texture, with no warning.** Sky (0, 0, 160, 54) and Sea (0, 57, 160, 55), both set to wavy lines, have a 4.5 mm channel between them. The tour says of each, "It stands by itself."
8. **A slit that tapers has no warning.** With the largest settings, a notch that's 30 mm deep and 7.5 mm wide at its mouth is narrower than the 9 mm gap all the way, and the touch check is clear.
9. **An earlier lead doesn't make room for a later spot.** Boat is (20, 40, 12, 12) and (140, 40, 12, 12), with its spot at (80, 45). Rock is (45, 80, 12, 12), with its spot at (50, 45). Rock gets the warning, though both would fit if Boat's lead ran to the right. The advice doesn't mention the other label.
10. **The page from before this ticket drops spots without saying so.** It opens a newer file, and Save a copy then has none.

## 2027-01-09, a second look

**One bug found.** The first review covered spots and the grid's rules, so I looked at the ink and the rest of the page, built and in Chromium:

- Each texture's ink on narrow and small regions, by eye and by the pixels of the downloaded master.
- PDFs printed in dark mode, in high contrast, from a phone's screen, with backgrounds, with a toast showing and with the export scrolled. None gained a sheet, a text or a dark background.
- Downloads with odd titles, keys of up to seven pages, and the braille of odd names, read back from its dots.
- Reordering the tour by keys and by drag, typing and undoing in its fields, and Undo after Remove, a repair and Open.
- Opening the same file twice, and files that are empty, cut short, begin with a byte order mark or have an odd size of sheet.
- 90 repairs at random settings, half of the pictures with a single region. Three Blend aways stopped short and kept their warning, as README.md allows.
- Mosaics of 16 regions, with up to every pair of textures alike. No stroke took over 0.6 seconds.

The cases use a landscape sheet and the usual settings, unless they say otherwise. A block is (left, top, width, height), and regions are added and painted in the order given.

### Bug: a narrow region can have no texture on the master, and the touch check is clear

**Input.** Sky (0, 0, 160, 56), Sea (0, 56, 160, 56), Sun (130, 8, 16, 16) and Cloud (20, 20, 80, 5), all on "Choose for me".

**The right answer.** Cloud has a texture that can be felt, as in its swatch, or else there's a warning. SPEC.md says that regions "become raised textures that fingers can tell apart", and that the page "finds shapes too thin to read". README.md says that a texture fills its area.

**What it did.** Cloud is an empty outline, 117 by 4.5 mm. Taking its texture out of the downloaded master changes no pixel. The key gives it level lines, and the tour says "Its texture is level lines". There's no warning, and the touch check says "Every region is raised, labeled and unlike its neighbors."

I saw the same fault in these, each with no warning:

- **Thicken leads to it.** Paint Cloud as (20, 20, 80, 3), and press Thicken. The warning goes, and Cloud is an empty outline.
- **Two regions that touch can feel the same.** In place of Cloud, paint Star (40, 20, 5, 5) and Moon (45, 20, 5, 5). The page picks level lines and square mesh, and both are empty rings.
- **A region can have another texture than the key's.** On a blank sheet, Door (60, 20, 4, 70) is set to level lines and Post (64, 20, 4, 70) to square mesh. They touch, and both are ladders of level lines, 4 and 4.2 mm apart.
- **It isn't only level lines.** Pole (20, 20, 3, 70), set to upright lines, is empty. With Sky (0, 0, 160, 50), Sea (0, 50, 160, 30), Beach (0, 85, 160, 27) and Surf (0, 80, 160, 5), the page picks large dots for Surf. A level band of that height has no dots, but only 0.5 mm bumps on one edge.

All of those regions are 4.5 mm across once they're raised. With the smallest feature at 3 mm, a Cloud of (20, 20, 80, 4) is empty too. With the usual settings, one of (20, 20, 80, 6) has a line.

TICKET.md says that a picture with no spots has today's master, so a fix that changes the ink would be an exception to that.

### For the owner to decide

1. **The tour can send a visitor to a place where a detail has nothing.** Sky fills the sheet, and Stars has dots at (10, 10) and (150, 100), near opposite corners. Its stop says "Feel for 2 dots in the middle, on Sky."
2. **"There's no room to label" can be untrue, and its advice doesn't mention Place label.** On a square sheet, paint 16 tiles of 28 by 28 cells, row by row. Region 13 has that warning, and yet gets a label with its spot at (13, 74), though that takes much of Region 9.
3. **Two regions can have the same name, with no warning.** The key then has "Sky" twice, and the tour's "It borders Sky" could mean either.
4. **Going twice round with Shape paints only what's between the two rounds.** She can see that as she draws, and Undo takes it back.
5. **The tour adds a full stop to some sentences that have one.** It wrote "He calls it ‘home.’.", "(A guess.)." and "これは空です。."
