# Reviews

## 2027-01-09, at d694119

**No bug found.**

### What I tried

All of it was on the built page, in Chromium, by mouse, touch and keys.

- **Figures.** 200 drawn surveys of one to five rounds gave the same pulls, margin, tilt, average miss and warnings as a separate model. That model also gives README.md's table, to within about a point. The ticket's cases 2 and 6 to 8 come out as written.
- **Wagons.** By the pixels, they go the right way at 0.1° and 8° to each side and on linked hills, and stay put at 0°.
- **Slips.** On a first and an eighth stretch, and in a later round, where the picture comes back pixel for pixel. Also with a double click or tap, a held Enter, a finger still on the track, a reload and the Back button.
- **Two tabs.** Hidden and frozen ones, two presses at the same moment, and "Survey again" left open while the other tab slips or finishes a round.
- **Saves and links.** Cut short, out of range, from before slips, and in storage that's really full. Extreme and damaged links.
- **Windows** from 320 by 568 to 1280 by 800.

### For the owner to decide

README.md names these gaps. Each bends a must-hold rule on slips, and they're listed worst first.

1. **A slip on the eighth stretch can get into a link.** Read the first seven of the ticket's B, and release the eighth at 8.0° right. While the verdict shows, open a second tab, visit the hill and copy its link. Then take the slip in the first tab. The second withdraws its findings, but the copied link is `?hill=-9_0_7_19`, which counts the slip. This is README.md's open question.
2. **If a slip can't be saved, a reload counts it after all.** With the same readings, make the browser refuse saves after the release, take the slip and reload. The findings count the 8.0°, and say "Ridges may sway you most." where B gives tree trunks. The page did say that it couldn't save.
3. **Full storage can give a round a second slip.** README.md says that storage that's merely full still takes a slip, but that's only sure if the reading itself was saved. Save two readings, fill the storage, release two more wagons, take the second back and reload. The next verdict offers the slip again. With a save from before slips, one release is enough. The page says that it couldn't save.
4. **A tab with the page from before slips can give one back,** but I only saw that when it was served from another folder of the same site. It saves a reading after the new tab's slip, the new tab reloads, and the slip is offered again. At the same address, the old tab's save is refused with a notice, and the slip stays used.

## 2027-01-09, at 2a0074b

**One small bug.** It loses no reading and changes no figure.

### The bug

**The view goes blank, and stays blank, when the browser restarts its graphics.**

- **Input.** Open the findings of the ticket's B, at 1280 by 800. Then make Chromium restart its graphics process. I did that with the DevTools command `Browser.crashGpuProcess`. A player would meet it after a graphics crash or a driver's reset, which I couldn't try here.
- **Right answer.** The picture comes back, since the browser restores the canvas and tells the page so (`contextrestored`). SPEC.md has the player see the stretch, and README.md says that the ring shows the round.
- **What it did.** Ten seconds later the canvas was still empty, with no notice, and hiding and showing the tab didn't help. A reload did. The same happens on a hill whose wagons have stopped, until they're rolled again. On a stretch, "Make it look level." stands beside an empty circle until the player tips a track that they can't see.

### What I tried

I looked where the review above didn't, on the built page in Chromium.

- **Double clicks and taps** on the buttons that change the screen, at seven window sizes. None pressed a second button. At 24 sizes, "Start over" didn't open under "Survey again".
- **Keys and drags.** A whole round by keys alone, R with Ctrl, Alt, Meta and Shift, and other layouts. A drag that ends outside the view, with two buttons down, or with the page selected.
- **The list of rounds,** by every cell and by the arrow keys.
- **Starting over in another tab,** while this one shows later rounds' findings, the hill, a verdict or the same question.
- **Links** with tracking parameters, a fragment, escapes or a full stop after them, from `index.html` and from a folder with a space in its name. Copying one over plain HTTP, and going Back after playing on from one.
- **Storage** that's blocked by the browser's setting, cleared during play, damaged twice, or damaged in a field's name.
- **Pictures.** The rings of 60 surveys, with seeds that wrap around, and the steepest own hill with every cue switched off.
- **Settings.** Forced colors, large type, a right-to-left locale, a slow processor, and turning a phone while the wagon rolls. Forced colors hide the pulls' bars, but their figures stay.

### For the owner to decide

README.md names both of these gaps. The four in the review above are still open.

1. **One bad reading costs every round.** Save four finished rounds and two readings of a fifth, and change the last reading to 81 tenths. The page says that it couldn't read the survey, and starts a new one. The four good rounds are set aside under `survey.unread`, but a player has no way to get them back. I only saw this by editing the save.
2. **A tab that couldn't save loses its readings without saying so.** With two readings saved and two tabs open, make the first tab's saves fail, and finish the round there. Then release one wagon in the second. The first goes from its findings to "Stretch 4 of 8", and its six readings are gone. It shows only its earlier notice, that it couldn't save.
