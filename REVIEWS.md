# Reviews

## 2027-01-09, at d694119

**No bug found.**

### What I tried

All of it was on the built page, in Chromium, by mouse, touch and keys.

- **Figures.** 200 drawn surveys of one to five rounds gave the same pulls, margin, tilt, average miss and warnings as a separate model. That model also gives README.md's table, to within about a point. The ticket's cases 2 and 6 to 8 come out as written.
- **Wagons.** By the pixels, they go the right way at 0.1° and 8° to each side and on linked hills, and stay put at 0°.
- **Slips.** On a first and an eighth stretch, and in a later round, where the picture comes back pixel for pixel. Also with a double click or tap, a held Enter, a finger still on the track, a reload and the Back button.
- **Two tabs.** Hidden and frozen ones, two presses at the same moment, and "Survey again" left open while the other tab slips or finishes a round.
- **Saves and links.** Cut short, out of range, from before slips, and in storage that's really full. Extreme and damaged links.
- **Windows** from 320 by 568 to 1280 by 800.

### For the owner to decide

README.md names these gaps. Each bends a must-hold rule on slips, and they're listed worst first.

1. **A slip on the eighth stretch can get into a link.** Read the first seven of the ticket's B, and release the eighth at 8.0° right. While the verdict shows, open a second tab, visit the hill and copy its link. Then take the slip in the first tab. The second withdraws its findings, but the copied link is `?hill=-9_0_7_19`, which counts the slip. This is README.md's open question.
2. **If a slip can't be saved, a reload counts it after all.** With the same readings, make the browser refuse saves after the release, take the slip and reload. The findings count the 8.0°, and say "Ridges may sway you most." where B gives tree trunks. The page did say that it couldn't save.
3. **Full storage can give a round a second slip.** README.md says that storage that's merely full still takes a slip, but that's only sure if the reading itself was saved. Save two readings, fill the storage, release two more wagons, take the second back and reload. The next verdict offers the slip again. With a save from before slips, one release is enough. The page says that it couldn't save.
4. **A tab with the page from before slips can give one back,** but I only saw that when it was served from another folder of the same site. It saves a reading after the new tab's slip, the new tab reloads, and the slip is offered again. At the same address, the old tab's save is refused with a notice, and the slip stays used.
