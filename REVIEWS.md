# Reviews

## 2027-01-09, at 5c5bf23

I found no wrong verdict, wrong count or panic, and one small bug. The first item for the owner
matters more than that bug does.

### Bug

1. **The Rename form opens by itself (minor).** Hide Sea, and paste a link to other work over the
   page. Select any layer, press Rename, and press the browser's Back with the form open. The form
   goes, and the earlier work returns. Now click Rocks.
   - Right: Rocks is selected and nothing opens, since nobody asked to rename it.
   - Seen: "Rename the layer" opens, for Rocks. No layer is changed unless it's saved.

### For the owner to decide

Each of these keeps to README.md's rules. I saw each one, and each could hurt a user.

1. **Merge all can spoil the picture for when a hidden layer beneath is shown again.** In the
   untouched Lighthouse, hide Sea, press Merge all, and show Sea.
   - Merge all says Safe, with no warning, and no step is marked "First to go wrong". Yet Since the
     start counts 343 pixels, off by up to 79 levels. "Merge Rocks into Shadows" was suggested, and
     with Sea on show its badge is a red 343.
   - In Lemons, the same three clicks with Linen leave 332 pixels off by one level.
   - The rules only take away the layers above a merge, and README.md warned only of *hiding* one
     beneath. But this is the surprise that "Don't let Safe hide a later surprise" set out to end.
     Should a suggestion also have to match with the hidden layers beneath it switched on?
2. **A layer at 0% gets no second look.** Set Beam to 0%, group it by itself privately, and set it
   back to 70%. The grouping says Safe, and Since the start counts 722 pixels. For merging, 0%
   already counts as hidden. Should it here too?
3. **One click and a reload lose the work.** Hide Sea, click Lemons, and reload. Undo is disabled,
   and Back doesn't bring the Lighthouse's steps back either. Nothing warns of it. A reload past 200
   steps also drops the later ones, but there the page has said so.
4. **Merge all can freeze the page for over a minute, and its link does so again.** In Blank, add a
   layer and group it 60 times. Add a layer on top at 50% and Difference, and duplicate it 38 times.
   Merge all took 77 s, and opening the link took 133 s, each timed once. Likelier stacks of 91 to
   100 layers took 1 to 4 s.
5. **An old link's Merge all still makes one round,** as README.md says. The link in address.tests
   reads "22 → 17 layers, in 1 round." under the same title as today's step, and the page doesn't
   say why it stopped early.
6. **Names can look blank or alike.** A zero-width space is accepted as a whole name. The duplicate
   of a 39-character name ends in a space, so Rename and Save, with nothing typed, makes a step that
   reads as renaming it to itself.

### What I tried

All of it was on the built site, in Chromium alone.

- 86 random sessions in Blank, of about 3,700 steps in all, by clicks, drags and keys. After each
  step I compared the outline, every badge, the verdict, the number of suggestions and of rounds,
  and the Before and After pictures with a separate model. It shared the page's blend and mask
  formulas, so it didn't check those. Each session was then opened again from its address.
- In one more session the address was a step behind. After a burst of steps, it lags by up to half
  a second and then catches up.
- The ticket's cases 1, 2, 4 and 5 as far as Merge all's result, and 40 repaints of each scene.
- Hiding each layer of each scene that's on show, then Merge all, then showing it again.
- Double clicks, keys in the middle of an opacity drag, and Ctrl+Enter with a button in focus.
- Links that were pasted over work, pasted twice, cut short or padded, with Back and Forward.
- Names with markup, emoji and control characters, and rectangles at and far past the edges.
- Picking pixels in windows from 320 to 2560 wide. In a short one, the verdict stays on top, and
  the picture has to be scrolled out from under it.
