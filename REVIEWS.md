# Reviews

## 2027-01-09, at 0d0165b, after Practice was added

**No bug found.**

### What was tried

The page was built with `stet build`, and driven in Chromium alone, in real time.

- **About 4,600 random steps,** by mouse at 1280×800 and by touch at 390×800 and 844×390: throwing,
  winding, Take back, Practice, Show me, the cards and choosing routes. After each, the drops, the
  ferry, the calls, the pails, the slider, the card and the saved record were compared with a plain
  replay of the same throws, and so was what the page said of each throw. All agreed. The replay was
  a copy of the physics in C, so this checks the page and its winding, and not the physics.
- **That the wheel comes to rest,** in 200,000 voyages of one to six pails in that copy. All did,
  within 28 s of the last throw.
- **Practice where it meets other things:** pressed twice, with the pail in hand, with Later held,
  and at the closing card; beside a second tab whose voyage counts; after a reload, and after Back;
  and under a double click or tap that closes Routes. It never earned anything or changed by itself.
- **The slider:** dragged away and back, off its end, and with R or Z pressed in mid-drag.
- **Storage** that's full, and a record that's cut short, null or of the wrong type. A full store is
  reported, and a record that can't be read is kept aside.
- **Eight sizes of window,** from 320×568 up, on the longest route and with its practice card. The
  picture, the slider, the buttons and the switch are in view at all of them.

### For the owner to decide

README.md gives both of these, so neither is counted as a bug.

1. **The sixth pail can't always be thrown.** The ticket has all six "aimed and thrown as now". On
   route 4 in practice, throw five pails at 640, 160 at 0.00 s. The pond is still empty at 1.50 s, so
   a press in the sky neither stops time nor aims. If that press is held until the pond has filled,
   the line under the picture says "Press and hold to stop time and aim", but time runs on and
   letting go throws nothing. It takes a new press. The longest wait in the 200,000 voyages was 3.9 s.
   This is README.md's open question.
2. **One slip on the switch loses a voyage for good.** Throw two pails, and press Practice twice. The
   throws are gone, and Take back doesn't restore them. The ticket asks for the fresh start, and Start
   over and Show me do the same, but a switch looks like something that can be switched back.

## 2027-01-09, at f94c1f0, where the review above didn't look

**One bug found.**

### Bug: a pail can be thrown at a different aim from the one shown

README.md says that what the page says a throw will do must always come true. In some windows it
doesn't: the page says "This throw finishes the route.", and the route isn't finished. Aims are in
the picture's units.

**By mouse, at 850×1000,** on route 4, Across the Pond:

1. Throw at 510, 120, and wind back to 0.00 s with J.
2. Put the pointer at 600, 160, and don't move it again. Press L until the slider reads 12.20 s.
   The target is at 600, 160, and the sky says "This throw finishes the route."
3. Click, and wind to the end.

- **Right:** "Every call made" at 20.76 s, and a star. That's what comes of Space in place of the
  click, and of the same click at 1280×800.
- **What it did:** the wheel came to rest at 24.41 s with a call still to make. Take back shows that
  the pail went to 600, 174.

**By touch, at 834×1194,** which is a tablet held upright, on route 5, The Cider Run:

1. Throw at 700, 200. With time running, press at 700, 120 at 9.74 s, and hold still. The target is
   at 700, 120, and the sky says "This throw finishes the route."
2. Lift the finger, and wind to the end.

- **Right:** the pail goes to 700, 120, and the route is finished.
- **What it did:** it went to 700, 106, and the wheel came to rest at 17.02 s with a call still to
  make. Eight other aims that were read back were all 14 units off too, but the promise seldom
  changed: this was the one broken promise in 30 such throws.

In both cases the line under the picture changed between one row and two, and the picture moved by 6
pixels under a pointer that was still. On route 5 it moved at each width tried from 834 to 930
pixels, at heights from 600 to 1200. Those widths may differ with other fonts. It didn't move at the
three sizes that README.md names. But turning a phone from 390×800 to 844×390 with the pail in hand
does the like: the target stayed at 500, 200, and the pail went to 369, 275.

### What else was tried

The built page was driven in Chromium alone, in real time, with window sizes and touch emulated. None
of these showed a bug.

- **The keyboard:** aiming and throwing, each key of the slider, Caps Lock, Ctrl+Z, keys behind the
  help, Escape held as it closes, and keys after the focused button is disabled.
- **The pointer:** two mouse buttons at once, a drag with the page's text selected, two fingers, and
  a double click on a dialog over Take back, Start over, Show me and Practice.
- **Show me** on all twelve routes, with Hurry and no winding. Each finished, and nothing was saved.
- **The browser** with storage blocked, which is reported, with no Web Audio, with a damaged sound
  setting, and at a sixth of the speed with five practice pails thrown.

The physics was read, and not checked against a model of its own.

### For the owner to decide

README.md gives these, so none is counted as a bug. The two in the review above still stand.

1. **A star can be lost just after it's earned.** It was gone when the browser was killed 1 s later,
   and kept when that was 10 s later. Two tabs that finished in the same millisecond lost one result,
   but at 5 ms apart they kept both.
2. **R drops the voyage for good, without asking,** and it's next to F, which is Hurry.
3. **A record that's edited by hand is believed.** "Star for 0 pails" stayed after the route was
   finished again.
