# Reviews

## 2027-01-09, at 0d0165b, after Practice was added

**No bug found.**

### What was tried

The page was built with `stet build`, and driven in Chromium alone, in real time.

- **About 4,600 random steps,** by mouse at 1280×800 and by touch at 390×800 and 844×390: throwing,
  winding, Take back, Practice, Show me, the cards and choosing routes. After each, the drops, the
  ferry, the calls, the pails, the slider, the card and the saved record were compared with a plain
  replay of the same throws, and so was what the page said of each throw. All agreed. The replay was
  a copy of the physics in C, so this checks the page and its winding, and not the physics.
- **That the wheel comes to rest,** in 200,000 voyages of one to six pails in that copy. All did,
  within 28 s of the last throw.
- **Practice where it meets other things:** pressed twice, with the pail in hand, with Later held,
  and at the closing card; beside a second tab whose voyage counts; after a reload, and after Back;
  and under a double click or tap that closes Routes. It never earned anything or changed by itself.
- **The slider:** dragged away and back, off its end, and with R or Z pressed in mid-drag.
- **Storage** that's full, and a record that's cut short, null or of the wrong type. A full store is
  reported, and a record that can't be read is kept aside.
- **Eight sizes of window,** from 320×568 up, on the longest route and with its practice card. The
  picture, the slider, the buttons and the switch are in view at all of them.

### For the owner to decide

README.md gives both of these, so neither is counted as a bug.

1. **The sixth pail can't always be thrown.** The ticket has all six "aimed and thrown as now". On
   route 4 in practice, throw five pails at 640, 160 at 0.00 s. The pond is still empty at 1.50 s, so
   a press in the sky neither stops time nor aims. If that press is held until the pond has filled,
   the line under the picture says "Press and hold to stop time and aim", but time runs on and
   letting go throws nothing. It takes a new press. The longest wait in the 200,000 voyages was 3.9 s.
   This is README.md's open question.
2. **One slip on the switch loses a voyage for good.** Throw two pails, and press Practice twice. The
   throws are gone, and Take back doesn't restore them. The ticket asks for the fresh start, and Start
   over and Show me do the same, but a switch looks like something that can be switched back.
