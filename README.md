# Smile for the Camera

This is a web page to watch, listen to and meddle with. A row of teeth plays a school march on
picture day, while one loose note wobbles toward disaster. The smile is an architect's model in
white card, a felt tongue makes up the tune, and the photographer is waiting. Each performance is
called a *morning*, and takes about 80 seconds. Every sound is synthesized on the page.

It's written in Stet, whose pages are experimental. It has only been tried in Chromium.

## Playing a morning

You need Stet, and Node 22.15 or later. Run this in the project's folder:

    stet run

1. Turn your sound on, and open <http://127.0.0.1:8080/?morning=7>.
2. Press **Apple**. That starts the march, and brings on one more mishap than the morning's own
   three.
3. Watch for a minute and a half, until the photograph opens. If you can't wait, click **Triumph**
   on the chapters' bar, and then click the print that lands on the desk.

The photograph says:

> It took 101 prods of the tongue and 4 mishaps to shift “mi”.

If you press **Start the march** in place of **Apple**, it takes 89 prods and 3 mishaps.

There's more that you can do, and the ⓘ button lists the keys.

- Click a tooth, or its button, to put sprinkles on it and lure the tongue there.
- Bring on an apple, a sneeze, a hiccup or a paper plane. These mishaps and your sprinkles are the
  morning's *meddling*, which is marked in pencil on the chapters' bar.
- Press **Take it back** to undo a mark, or **Leave it alone** to restart with no meddling.
- Click a chapter to skip to it, or press **Play it again** at the end.
- Drag the model to turn it, or Tab to it and use the arrow keys.
- Press **New morning**, or **Next, please!** under the photograph, for another tune, loose tooth,
  set of mishaps and child.
- Press **Copy link** to share the morning. Open the photograph to save it, or to save the march.

## What is proved and what is only tested

These are the page's rules, each with how it's checked. A morning is made of *steps*, each an eighth
note of just under a fifth of a second. The page composes each step about half a second before it's
shown, and sends it to the speaker.

What's **proved** holds for every morning, whatever the viewer does and whatever address it came
from. The proofs are about what happens in each step, and when it's shown and sent. The rest is
**only tested**, on chosen or generated examples. For every rule, that includes whether a button or
a key does its job, what's drawn, heard and saved, and that the code doesn't panic. That a skip
stays within the morning is checked at run time.

    stet prove            # proves the claims
    stet test             # runs the tests, which need Chromium
    stet test --scripts   # also looks at the built page, and listens to it

### Every melody note comes from a visible touch

Proved:

- There's a note exactly when there's a touch. It has that tooth's pitch in a major scale, and is at
  least a step long.
- Each bar begins with a note, from the end of the opening drums to the pop and from the march's
  return to its coda, unless the tongue is ducking a mishap.
- While the model counts as covered, the morning waits and nothing is sent to the speaker.

Only tested:

- The note is heard, and the band never carries the tune.
- The model counts as covered while a dialog is open, the tab is hidden or the browser's graphics
  are restarting.
- The tongue is drawn on the tooth, on the canvas, as its note begins. At least a third of its tip
  and of the crown show past the mishaps, the leaning tooth and the rest of the model.

### The tooth loosens, and its sourness matches its lean

Proved:

- Each touch of the loose tooth loosens it, and so does each mishap that strikes it. Nothing else
  changes its looseness.
- The sourness is worked out as three cents for each degree of lean, and the lean never jumps
  between steps.

Only tested:

- The tooth leans further as it loosens, and the tooth and the gauge are drawn at that lean.
- The tooth sounds that far out of tune, even in a note that's still ringing.

### The tongue is tempted, and the tune grows obsessed

Proved:

- The tongue only goes to a tooth that was tempting it a step before.

Only tested:

- That tooth has an arrow, and a stronger pull has a thicker one.
- Left alone, all 9,999 mornings play over half of the last strain before the countdown on the loose
  tooth. Sprinkles may hold that obsession back, since a viewer who clicks at every note has earned
  it, but the tongue still keeps going back.
- Sprinkles can't lure the tongue from the countdown, or from a whistle that the tune asks for.

### An apple and a sneeze make matters worse

Proved:

- Both strike before the countdown.
- Mishaps come one at a time, each plays out in full, and none is under way from the countdown on.

Only tested:

- A mishap is seen and heard as it strikes.
- One that the viewer asks for comes promptly if there's room. It's refused while another is in the
  way, in the last few seconds before the countdown, and after that. The owner accepts that no proof
  says which presses are refused.

### The tooth drops just before the shutter, and its place then only whistles

Proved:

- The tooth stays in until the pop, and is out from then on.
- The timetable has "three, two, one", the pop, each stair and then the shutter, at most 2.5 seconds
  after the pop. The morning never ends early.
- After the pop, every note in the gap is a whistle, and no other note ever is. Every triumph has at
  least five.

Only tested:

- The fall, the flash and their sounds keep to that timetable.
- Nothing that's done after the shutter changes the photograph.
- The whistle is in tune, with nothing of the tooth's sound left in it.

### The sound keeps with the picture

Proved:

- As the morning plays, its steps are sent to the speaker in order, with none left out.
- Each is timed to be heard as it's shown, and is sent at least 70 ms ahead, plus the speaker's
  latency. If one would be late, the picture and the sound both wait for it.
- Nothing is sent while the morning is paused or muted, and only **Mute** unmutes it.
- If a press makes what was sent wrong, the speaker is told to drop it.

Only tested:

- The picture keeps to those times, and the speaker drops what it's told to.
- Web Audio plays each note in tune and within 50 ms of its touch, also after a slow skip, a stall,
  a pause or a new morning. **Pause** and **Mute** silence it within 80 ms, plus the latency.
- The morning waits for up to a second and a half while the speaker wakes. In a browser with no
  `AudioContext`, it plays in silence.

### A morning keeps its meddling

It plays exactly as it first did, whether it's replayed, opened from its link or saved. A viewer who
meddles during a replay *takes over*, and what was still to come is dropped.

Proved:

- Two mornings with the same number and the same kept meddling have the same steps.
- Playing, skipping, replaying, pausing and muting don't change what's kept.
- A sprinkle or an accepted mishap is kept at the next step to be composed. Meddling at later steps
  is dropped. Meddling at earlier steps stays, and that includes what's on its way to the speaker.
- A refused press changes nothing, so it isn't kept and drops nothing.

Only tested:

- A replay has the same photograph too. The marks and their count match what's kept.
- A sprinkle and a mishap that are pressed within one step are both kept. In a replay, the old
  meddling at that same step is dropped.

### Take it back removes one mark

It gives no warning, however far back that mark is, and there's no redo.

Proved:

- The latest marked moment in the morning loses its mishap, or else all its sprinkles. No other
  moment changes, unless that undoes a takeover. With no mark, nothing changes.
- When it removes the last of what was put at a takeover's moment, everything that the takeover
  dropped returns, each at its old moment. That takeover is then forgotten.
- Only the latest takeover that dropped anything is remembered. Playing, skipping, replaying,
  pausing and muting don't change that. A new morning, or one that's restarted with no meddling, has
  none.
- So taking back an accepted press straight away leaves exactly the meddling that was there before
  it, unless it joined other presses within one step.
- The morning's own three mishaps stay booked.
- The picture keeps its place, or goes back to the mark if it has passed it. Every step before that
  place stays the same.
- It never sets the march going or changes **Mute**. A finished morning that goes back is left
  paused.
- It only interrupts the sound if the mark's step was already composed. A march that's being heard
  then restarts its sound at the next step, as it does for **Carry on**.

Only tested:

- The toast names what went, and adds "The rest is back." just when it is. What returns is heard at
  its old moments.
- The marks, the count, the address and the saved file follow, and what's left reads back from its
  address.
- A print that came after the mark is put away, until it's taken again.
- A takeover isn't in the address, so Back, Forward or a reload forgets it.

### The address holds the morning

Proved:

- The meddling takes at most 1,852 characters, which leaves room for an address of under 2,000.

Only tested:

- An address opens the morning that it was copied from. A morning left alone has a plain one, such
  as `?morning=7`, and the busiest meddling takes under 1,400 characters.
- No address can bring about a morning that breaks one of these rules. If its meddling can't be
  read, or no viewer could have done it, the morning opens left alone, and says so.
- Any other address stays as it came while its morning waits untouched. From then on, it keeps up
  with the presses.
- **New morning**, **Next, please!** and **Leave it alone** each add one step to the browser's
  history, and nothing else does. Back and Forward bring back the morning that was there, with its
  meddling, silent and waiting at the start.

### The saved march is the one that plays

The file is a 16-bit stereo WAV of the whole morning as it stood at the press, with the rest as it
would play, whatever was muted or skipped.

Proved:

- The morning to be saved runs to its end, and matches the one on show as far as that has been
  composed.

Only tested:

- The rest of it has the meddling that's still to come. The owner accepts that this has no proof.
- The file has its notes, pop and shutter in tune and on time, and a second more for the echo. Its
  first four seconds match the speaker's samples. If it would clip, all of it is turned down.
- The work goes on if the photograph is closed. Each press of **Save the march** gives the file of
  its own morning, in the order pressed. A press for a march that's already on its way, with the
  same number and meddling, adds nothing.
- A failure is reported, and doesn't cancel the other saves. The toast's **Stop** ends them all.

### The page copes with the device

All of this is only tested.

- If a device can't keep up, the model is painted more coarsely. While the march plays, two frames
  in three that take over 120 ms halve its sharpness, at most twice, or once on a screen of under
  double density. It sharpens again after eight frames in a row of under 30 ms with the camera
  moving. A device that keeps up stays sharp, even through a stall.
- Within the limits below, a slow device loses nothing. Each note has a frame in its step and the
  sound has no gap, through every move of the camera. The notes and the photograph are a fast
  device's, and the fall is the same to scale.
- Within a second of the browser's recovery from a restart of its graphics, each canvas has the
  pixels that it had, and the morning has kept its place. A saved photograph is the right one, or
  else the page says that it couldn't be saved.
- If the device asks for reduced motion, the camera holds still.
- Under a high-contrast theme, dark or light, the sheet takes the theme's colors. The current
  chapter and the loose tooth are underlined, and sour notes are heavier. Each kind of shape on the
  sheet and the gauge has a contrast of 3 to 1 with what's behind it, and each kind of word 4.5 to
  1, unless its button is disabled.

### Nothing hides the touches or the fall

All of this is only tested. The tests try 23 windows, from 320 by 454 and 568 by 270 up.

- In each window, the title, the gauge, the caption and the print keep off the crowns. The print
  covers them as it lands, but that's over before the melody returns. A toast lies on the gauge,
  clear of the crowns.
- In each window, the tooth stays on the canvas and clear of the title and the gauge from the pop to
  the shutter. That's tried for each loose tooth and either lean, unturned and at the furthest
  turns.
- The tooth leaps lower where it would go behind the title or the gauge. Seen from above, the camera
  follows it down, and is back before the next touch.
- The caption makes way for the fall, and may shrink or move. For the fall alone, it's left out when
  the tooth's path would cross it, and a screen reader still gets its words. That's tried at each of
  those turns, with one tooth and lean for each.
- "Pop!" is clear of the title and the gauge at each turn, and of the leaping tooth when unturned.
- Once the print has landed, at least half of the fallen tooth shows, with the model unturned. The
  print lies over no words, though it may lie on the ruler's figures. In a low, wide window, the
  title gives way to it.
- When the page opens, more than half of the band's players are wholly in sight. More than half show
  past the countdown's card, with the model unturned.

### The controls fit the window

All of this is only tested.

- In a short window, you scroll for the rest of the controls. They slide under the model, which
  stays in sight.
- From 360 wide up, the first button, **New morning**, the sound button and ⓘ share one row, at
  their full height. Under 416 wide, the first two drop their icons for that.
- **Copy link**, **Leave it alone** and **Take it back** share the stave's row, and so take no room
  from the model, those four buttons or the mishaps. Under 1,024 wide, **Take it back** is an icon
  alone.
- Each of the gauge's numbers has a clear space before its words.
- In each of the 23 windows, the open photograph shows the whole print and all its buttons without
  scrolling.

## Limits

The page has these limits.

- A press reaches the morning at the first step that hasn't been composed, about half a second on.
  In a replay, sprinkles appear when that step is composed, so a little sooner or later than they
  first did. The steps themselves are the same.
- Of several sprinkles within one step, the tongue only finds the last. They share one mark, and up
  to 26 of them are counted.
- When **Take it back** interrupts the sound, a note that's ringing is cut short. The owner accepts
  that.
- The speaker lets the sound card's clock stray 60 ms from the screen's before it corrects that. So
  with a sound buffer over about 90 ms, the march may stumble. The owner accepts that too.
- About half a second of sound is sent ahead. If the page stalls, that plays on, and its touches may
  never be drawn. The two meet again at the next step that's sent.
- A stall just as the print appears makes it land that much later, since CSS times the landing.
- A device has to paint the coarsest model six times a second while the camera moves. On a slower
  one, some notes have no visible touch, and under four times a second the sound has gaps.
  Chromium's default drawing with no graphics card is well within that, but forced onto SwiftShader
  it isn't.
- Under about 17 frames a second, a short note's frame may show the tongue already leaving the
  tooth, which is still lit.
- The page needs two slow frames for each halving of the sharpness, and those can cost a note or
  leave a gap. Played from the start, they come in the opening drums or as a mishap jolts the
  camera, when the tongue isn't playing. After a skip to Obsession, they take about a second at four
  frames a second, and longer on a slower device.
- Browsers limit how often the address may change. After some dozens of quick presses, it's written
  twice a second. Back within that half second then loses the last presses, and two new mornings
  within it make one step.
- Saving the march took about six seconds on the machine that built this, and held the page up for a
  tenth of a second at most.
- Only the newest toast shows, so another can cover "Saving the march…" for some seconds.

The tests have limits too.

- The scripts record Chromium's own Web Audio on a clock that they move by hand, with a simulated
  latency. For a slow device, they charge that clock for each pixel that's painted. One test uses a
  real `AudioContext`, and only asks for sound and silence.
- Nothing tests a sound card, or whether it reports its latency truly. The mix was set by measuring
  it, not by ear.
- The layout is only measured in the fonts that the tests' Chromium has, and in its own two
  high-contrast themes. No real screen reader has been tried.

## The code

`stet run --watch` rebuilds the page as you edit, and `stet release` writes the site to site/dist.

| In site/src | What it holds |
|-|-|
| app.stet | This lays out the page. |
| rules/ | These are the seed's plan, the tune, the tongue's temptations and the wobble. Start at morning.stet. |
| rules/kept.stet | This keeps and replays the meddling. Its specs and proofs are in rules/kept/, and rules/shorthand.stet spells it for the address. |
| playback.stet | This is the clock, and what each press does to the picture and the sound. The proofs are here and in rules/. |
| player.stet | This ties the playback to the browser's frames, the dialogs and the speaker. |
| address.stet, navigation.stet | The first says which morning an address holds, and the second says when the address and the history are written. |
| music/ | The band and the synthesizer turn a step into samples, for the speaker or the recording. |
| drawing/ | This turns perspective, card and shadows into marks for a canvas, and says how finely to paint them. |
| model/ | Each part of the model is drawn from an instant of the morning. |
| views/ | These are the stage, the stave, the gauge, the photograph and the controls. canvases.stet outlasts a restart of the graphics, saving.stet makes a download, and march_queue.stet has the saves of the march take turns. |
| views/stage/ | This measures the stage, times its frames, and handles its pointer and keys. |
| test_helpers/ | The tests share these. The tests themselves are the .tests files beside the code. |

The scripts in site/test drive the built page, with the help of site/test/support. They listen to
the speaker and the saved file, crash the browser's graphics process, measure the pixels of a
high-contrast theme, and try the browser's own history and a clipboard that refuses.

The page uses Stet's look, icons, dialog, toasts, shortcuts and gestures. It leaves out tooltips,
since all but three buttons always show their names and those three are the usual icons. It renders
sound a step at a time in place of using `sound.keep`, which needs https. It writes the WAV itself,
since this copy of Stet has no extra/audio.
