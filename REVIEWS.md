# Reviews

## 2027-01-08, at d63353e

One small bug, and two questions for the owner. Everything was tried on the built page in headless
Chromium, with no real phone, sound card or screen reader.

### The bug: a second Save the march is dropped, and the old march arrives in its place

1. Open `?morning=7&meddling=2w400a`, skip to Triumph, open the photograph and press **Save the march**.
2. While that's working (about seven seconds here), close the photograph and press U. The page says
   "Took back the sprinkles on low sol.", and the address ends in `meddling=2w`.
3. Open the photograph and press **Save the march** again. I did so three seconds after the first press.

**The right answer** is a file of `2w`, or else words that say this press saved nothing. README.md says
that the file is "the whole morning as it stood at the press", and that a failure is reported.

**What it did:** it showed "Saving the march…" and a spinner on the button, and then downloaded one
`picture-day-7.wav`. That was, byte for byte, the file of `2w400a`, with the sprinkles that had been
taken back. No file of `2w` came, and nothing said so. Saving `2w` afterward gave a different file.

It's the same across mornings. Save morning 7, press **Next, please!**, skip to Triumph and save
again within those seconds. "Saving the march…" shows over the new photograph, and only
`picture-day-7.wav` arrives.

### For the owner to decide

Both are as README.md describes them, but can cost a viewer something.

- **One stray click in a replay loses all the later meddling, and Take it back doesn't return it.**
  Open `?morning=7&meddling=2w98aC160lz`, and click the tooth "do" before the start. The address
  becomes `meddling=2d`, so all four marks are gone, with no warning. Press U, and it's `?morning=7`.
  The history's entry has been overwritten too, so Back can't find them. Only a copy of the link can.
  Yet a stray press is what Take it back was asked for. Should it bring back what that press dropped?
- **Taking back a mark that has played can go back a long way.** This is README.md's open question.
  Open `2w`, let the morning end, close the photograph and press U. It's paused in the first second,
  88 seconds back, and the print is gone. The toast only says "Took back the apple."

### Tried, with nothing wrong

- **Replays and proved rules.** Eight mornings with random sprinkles, mishaps, undos, skips, pauses and
  mutes, each then opened from its address. The notes, the photograph and its words were the same.
  The gauge kept to three cents a degree, and the gap only whistled, at least ten times.
- **The address and the history.** About 800 random presses, with Back and Forward, against a model
  of the history. A reload, leaving the site and coming back, and 17 odd addresses, among them each
  side of the last step for a mishap and for a sprinkle. After a flurry of presses, only the accepted
  half second was lost.
- **Take it back.** Ten presses in a row, the same words twice, a capital U, a held Enter, and no focus.
- **Sound.** The obsession was in tune and on time at 16, 44.1 and 48 kHz, with and without 300 ms of
  latency, and after going back to a mark. Nine saved marches, one with 401 sprinkles, peaked under
  0.8. Stop and then saving again worked.
- **Layout.** Morning 8881, which has long words ("sol", "Paper plane"), in README.md's 23 windows,
  with and without touch. Nothing overflowed, the print lay on no words of the page, and the open
  photograph fitted. Of ten other windows, only those smaller than README.md's had trouble: the title
  meets the gauge at 280 wide, and the photograph has to be scrolled at 320 by 200.

### What's called proved

Two slips, made in a scratch copy, left all 133 claims proved: saving the march without the meddling
that's still to come, and refusing every mishap once the march is under way. The program has neither
fault, and has tests for both. They're only tested, and not proved.
