# Reviews

## 2027-01-08, at d63353e

One small bug, and two questions for the owner. Everything was tried on the built page in headless
Chromium, with no real phone, sound card or screen reader.

### The bug: a second Save the march is dropped, and the old march arrives in its place

1. Open `?morning=7&meddling=2w400a`, skip to Triumph, open the photograph and press **Save the march**.
2. While that's working (about seven seconds here), close the photograph and press U. The page says
   "Took back the sprinkles on low sol.", and the address ends in `meddling=2w`.
3. Open the photograph and press **Save the march** again. I did so three seconds after the first press.

**The right answer** is a file of `2w`, or else words that say this press saved nothing. README.md says
that the file is "the whole morning as it stood at the press", and that a failure is reported.

**What it did:** it showed "Saving the march…" and a spinner on the button, and then downloaded one
`picture-day-7.wav`. That was, byte for byte, the file of `2w400a`, with the sprinkles that had been
taken back. No file of `2w` came, and nothing said so. Saving `2w` afterward gave a different file.

It's the same across mornings. Save morning 7, press **Next, please!**, skip to Triumph and save
again within those seconds. "Saving the march…" shows over the new photograph, and only
`picture-day-7.wav` arrives.

### For the owner to decide

Both are as README.md describes them, but can cost a viewer something.

- **One stray click in a replay loses all the later meddling, and Take it back doesn't return it.**
  Open `?morning=7&meddling=2w98aC160lz`, and click the tooth "do" before the start. The address
  becomes `meddling=2d`, so all four marks are gone, with no warning. Press U, and it's `?morning=7`.
  The history's entry has been overwritten too, so Back can't find them. Only a copy of the link can.
  Yet a stray press is what Take it back was asked for. Should it bring back what that press dropped?
- **Taking back a mark that has played can go back a long way.** This is README.md's open question.
  Open `2w`, let the morning end, close the photograph and press U. It's paused in the first second,
  88 seconds back, and the print is gone. The toast only says "Took back the apple."

### Tried, with nothing wrong

- **Replays and proved rules.** Eight mornings with random sprinkles, mishaps, undos, skips, pauses and
  mutes, each then opened from its address. The notes, the photograph and its words were the same.
  The gauge kept to three cents a degree, and the gap only whistled, at least ten times.
- **The address and the history.** About 800 random presses, with Back and Forward, against a model
  of the history. A reload, leaving the site and coming back, and 17 odd addresses, among them each
  side of the last step for a mishap and for a sprinkle. After a flurry of presses, only the accepted
  half second was lost.
- **Take it back.** Ten presses in a row, the same words twice, a capital U, a held Enter, and no focus.
- **Sound.** The obsession was in tune and on time at 16, 44.1 and 48 kHz, with and without 300 ms of
  latency, and after going back to a mark. Nine saved marches, one with 401 sprinkles, peaked under
  0.8. Stop and then saving again worked.
- **Layout.** Morning 8881, which has long words ("sol", "Paper plane"), in README.md's 23 windows,
  with and without touch. Nothing overflowed, the print lay on no words of the page, and the open
  photograph fitted. Of ten other windows, only those smaller than README.md's had trouble: the title
  meets the gauge at 280 wide, and the photograph has to be scrolled at 320 by 200.

### What's called proved

Two slips, made in a scratch copy, left all 133 claims proved: saving the march without the meddling
that's still to come, and refusing every mishap once the march is under way. The program has neither
fault, and has tests for both. They're only tested, and not proved.

## 2027-01-08, a second look, at 1d50d10

One new bug, and three questions for the owner. The code hasn't changed, so the review above still
stands. This one looked at what the browser and the device can do to the page. It used the released
page in headless Chromium, with no real graphics card, sound card, phone or screen reader.

### The bug: after a graphics reset the pictures stay blank, and the photograph saves as an empty file

A browser empties its canvases when its graphics process restarts, as it can after a driver's reset
or when a phone is short of memory. It then tells the page. I brought that about with DevTools'
`Browser.crashGpuProcess`, and all four canvases got `contextlost` and then `contextrestored`. The
results were the same with Chromium's default drawing and with SwiftShader.

1. Open `?morning=7`, skip to Triumph, and let the morning end on the open photograph.
2. Restart the graphics process, and wait six seconds.
3. Press **Save the photograph**.

**The right answer** is the model and the photograph as they were, and a file of that photograph, or
else words that say it wasn't saved.

**What it did:** the model, the print and the open photograph were all blank. It downloaded
`picture-day-7.png`, 900 by 1,140, with every pixel transparent, and said nothing. Closing and
opening the photograph brought that one picture back, but not the model or the print.

After a reset before the start, the stage is bare green. **Start the march** brings back the teeth,
the tongue and the figures, but they float with no building, stairs or desk for about 20 seconds,
until the hiccup jolts the camera. **Play it again** floats in the same way.

### For the owner to decide

- **Without a graphics card, the page stalls itself as the camera closes in.** README.md says that
  a stall's touches may never be drawn. At 1,440 by 900 and double density, morning 7 left alone fell
  from about 24 frames a second to 5 for the obsession's first three bars. In two whole mornings, one
  and then two of those 13 notes were played with no frame of their touch. After a skip to Obsession,
  the sound also had 9 gaps of up to 124 ms, there and as the camera drew back. A phone's window with
  the processor slowed four times was worse. With reduced motion, or at single density and full
  speed, every touch was drawn. SPEC.md asks for a visible touch for every note. Do such devices count?
- **A very large sound buffer makes the march stumble.** README.md allows the sound card's clock
  60 ms. I made Chromium's real AudioContext use a buffer of 171 ms, by `latencyHint`. In 20 seconds,
  30 of 105 joins between steps had a gap or an overlap, of up to about 140 ms. With buffers of 10 to
  93 ms, none had. I couldn't learn here whether a viewer's device would use one so large.
- **A dark high-contrast theme hides some of the sheet.** Open `?morning=7&meddling=2w98aC160lz`
  with forced colors. The apple's cross isn't on the chapters' bar, though **Take it back** goes by
  those marks. The stave's prim notes are dark gray on black, and the loose tooth's button looks like
  the others. Nothing promises this theme. Should the page support it?

### Tried, with nothing wrong

- **Saving.** The photograph during a save of the march, **Next, please!** during one, and **Stop**
  over the open photograph on three phones' windows. With the server gone, the save said that it had
  failed, and it worked once the server was back.
- **Pointers and keys.** A drag that's let go over a button, and one that the photograph interrupts.
  Swipes and two-finger taps on the teeth sprinkled nothing, and a tap after scrolling did. With
  Ctrl, Alt or Meta held, the page left the browser's own keys alone.
- **Dialogs.** 900 random clicks, Tabs, Enters, Escapes and keys gave no error, and the morning never
  moved behind a dialog. It also waited behind a second real tab.
- **Sound.** 160 skips in a row left no lasting load on the audio thread. After the AudioContext was
  suspended in mid-march, muting and unmuting woke it.
- **Settings.** Dark mode, default fonts of 20 and 24 pixels on a desktop, and the countdown in windows
  from 1 by 1 to 3,000 by 100. On plain http, the march saved, and **Copy link** gave the right link
  from an address with a tracker and a fragment.
