# Reviews

## 2027-01-09, at 5c5bf23

I found no wrong verdict, wrong count or panic, and one small bug. The first item for the owner
matters more than that bug does.

### Bug

1. **The Rename form opens by itself (minor).** Hide Sea, and paste a link to other work over the
   page. Select any layer, press Rename, and press the browser's Back with the form open. The form
   goes, and the earlier work returns. Now click Rocks.
   - Right: Rocks is selected and nothing opens, since nobody asked to rename it.
   - Seen: "Rename the layer" opens, for Rocks. No layer is changed unless it's saved.

### For the owner to decide

Each of these keeps to README.md's rules. I saw each one, and each could hurt a user.

1. **Merge all can spoil the picture for when a hidden layer beneath is shown again.** In the
   untouched Lighthouse, hide Sea, press Merge all, and show Sea.
   - Merge all says Safe, with no warning, and no step is marked "First to go wrong". Yet Since the
     start counts 343 pixels, off by up to 79 levels. "Merge Rocks into Shadows" was suggested, and
     with Sea on show its badge is a red 343.
   - In Lemons, the same three clicks with Linen leave 332 pixels off by one level.
   - The rules only take away the layers above a merge, and README.md warned only of *hiding* one
     beneath. But this is the surprise that "Don't let Safe hide a later surprise" set out to end.
     Should a suggestion also have to match with the hidden layers beneath it switched on?
2. **A layer at 0% gets no second look.** Set Beam to 0%, group it by itself privately, and set it
   back to 70%. The grouping says Safe, and Since the start counts 722 pixels. For merging, 0%
   already counts as hidden. Should it here too?
3. **One click and a reload lose the work.** Hide Sea, click Lemons, and reload. Undo is disabled,
   and Back doesn't bring the Lighthouse's steps back either. Nothing warns of it. A reload past 200
   steps also drops the later ones, but there the page has said so.
4. **Merge all can freeze the page for over a minute, and its link does so again.** In Blank, add a
   layer and group it 60 times. Add a layer on top at 50% and Difference, and duplicate it 38 times.
   Merge all took 77 s, and opening the link took 133 s, each timed once. Likelier stacks of 91 to
   100 layers took 1 to 4 s.
5. **An old link's Merge all still makes one round,** as README.md says. The link in address.tests
   reads "22 → 17 layers, in 1 round." under the same title as today's step, and the page doesn't
   say why it stopped early.
6. **Names can look blank or alike.** A zero-width space is accepted as a whole name. The duplicate
   of a 39-character name ends in a space, so Rename and Save, with nothing typed, makes a step that
   reads as renaming it to itself.

### What I tried

All of it was on the built site, in Chromium alone.

- 86 random sessions in Blank, of about 3,700 steps in all, by clicks, drags and keys. After each
  step I compared the outline, every badge, the verdict, the number of suggestions and of rounds,
  and the Before and After pictures with a separate model. It shared the page's blend and mask
  formulas, so it didn't check those. Each session was then opened again from its address.
- In one more session the address was a step behind. After a burst of steps, it lags by up to half
  a second and then catches up.
- The ticket's cases 1, 2, 4 and 5 as far as Merge all's result, and 40 repaints of each scene.
- Hiding each layer of each scene that's on show, then Merge all, then showing it again.
- Double clicks, keys in the middle of an opacity drag, and Ctrl+Enter with a button in focus.
- Links that were pasted over work, pasted twice, cut short or padded, with Back and Forward.
- Names with markup, emoji and control characters, and rectangles at and far past the edges.
- Picking pixels in windows from 320 to 2560 wide. In a short one, the verdict stays on top, and
  the picture has to be scrolled out from under it.

## 2027-01-09, a second review, at 7bfb673

This looked where the review above didn't. I found three bugs, but no wrong verdict or count.

### Bugs

1. **An extra slash in the address makes a step panic, and a reload then loses the work.** Open the
   page with its path typed as `//`, which `stet run` and Python's http.server both serve. Hide Sea,
   press Merge all, and reload. A backslash in the query, as in `/?q=a\b`, does the same.
   - Right: two steps and 16 layers, since README.md says that a reload keeps the work.
   - Seen: each step is taken, but panics with "it's this page's own path", and the page says only
     "Something went wrong." The address never changes, and the reload gives the untouched
     Lighthouse. Copy link works, but its link keeps the `//`, so whoever opens it loses their own
     steps in the same way.
2. **A difference that comes from rounding is blamed on a layer's blend.** In Lemons, select Warp,
   and apply "Group Warp and Weft privately". Set Group 1 to Multiply, and preview "Ungroup Group 1".
   It's rightly Not quite, with 332 pixels off by one level.
   - Right: the cause is rounding, since the same colors are only multiplied in another order. The
     page says so for "Merge Warp into Weft", which also has 332, and the same two colors at (6, 43).
   - Seen: "“Weft” is set to Multiply, which now reaches what's beneath Group 1.", with no word of
     rounding. Acting on that makes it worse. With Weft set to Normal, the ungrouping is Not safe
     with 958 pixels, and (6, 43) is off by 8 levels.
3. **On a large phone held sideways, the outline shrinks to a sliver, or to nothing.** Open the page
   in a touch window of 932 by 340, or of 892 by 312. These were emulated, and not real phones.
   - Right: the layers can be seen and reached, as they can at 844 by 390, where the page scrolls.
   - Seen: at 932 by 340 the outline is 24 pixels high, and a row is 40. At 892 by 312 it has no
     height, so no row can be tapped, hidden or dragged, and scrolling doesn't bring it back.

### For the owner to decide

Both keep to README.md's rules. I saw each one, and each could hurt a user.

1. **Moving a layer past a hidden one is Safe, and can spoil the picture for when that's shown.** In
   the untouched Lighthouse, move Light above Storm, and show Storm.
   - The move says Safe, and nothing is marked "First to go wrong". Yet 1,037 pixels differ, by up to
     148 levels, from showing Storm without the move.
   - Likewise, hide Sea, move Glitter beneath it, and show Sea. Since the start counts 207.
   - Should the second look also switch on the hidden layers that a move passes?
2. **Merge all throws away paint that a mask hides.** Give the Lighthouse group the Stripes mask, and
   press Merge all. It says Safe, with no warning, and 146 pixels of the tower are gone, with no mask
   left to take off. Only Undo brings them back. A layer that's wholly masked out is merged too.
   Paint at 0% is spared for just this reason. Should masked paint be spared, or get a warning?

### What I tried

All of it was on the built site, in Chromium alone. These found nothing more:

- 82 random sessions in the three painted scenes and their variations, of about 2,700 steps. After
  each step and preview, I compared the count, the difference picture, the length of the outline of
  changes and the explanation's last color with the Before and After canvases. I then opened each
  session's link, and compared its rows, thumbnails and suggestions, and every earlier step's view.
- 40 more such sessions on the page as it was before rounds (f6ac7cc), whose links all gave the same
  layers, steps and pictures on today's page.
- All eight blends, at five opacities on 36 pairs of solid colors, against Chromium's own canvas.
  They agreed within 1.4 levels. Each mask is right at its corners and its middle.
- Undo, Apply and Escape while a row is being dragged, drops on a closed group, and a drag that
  scrolls through 97 layers. Taps, a drag by finger, and picking a pixel after a pinch.
- Shortcuts with a dialog open, and bad numbers in the pixel's x field.
- Addresses with queries, leaving the page and coming back, and Back just after a burst of steps.
  That kept the earlier work, but Forward lacked the burst's last 7 steps, from the lag noted above.
- A layer 199 groups deep, whose link opened in 3 s. After 200 steps and then 200 Repaints, the page
  held 255 MB.
