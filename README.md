# Smile for the Camera

A row of teeth plays a school march while one loose note wobbles toward disaster. The smile is an
architect's model in white card, a felt tongue makes up the tune, and the photographer is waiting.
A morning takes about 80 seconds. Every sound is synthesized on the page.

It's written in Stet, whose pages are experimental. It has only been tried in Chromium.

    stet run --watch    # serves the page, and prints its address
    stet test           # needs Node 22.15 or later, and Chromium
    stet test --scripts # also listens to the built page
    stet prove
    stet release        # writes the site to site/dist

## What the owner has settled

- Sprinkles may hold back the obsession. A viewer who clicks at every note has earned that, and the
  tongue still keeps going back. The rule of over half is for a morning left alone.
- The caption makes way for the fall. It may shrink or move, and for the fall alone it may be left
  out where there's no room, but a screen reader still gets its words.
- A morning keeps its meddling, and plays exactly as it first did, whether it's replayed, opened from
  its link or saved. No address can bring about a morning that breaks one of the rules below.
- **New morning**, **Next, please!** and **Leave it alone** each add one step to the browser's
  history, and nothing else does. Back and Forward bring back the morning that was there, with its
  meddling, silent and waiting at the start.
- One press of **Take it back** takes away one mark, and all the other meddling stays at its moment.
  The morning's own three mishaps are never taken back.
- Taking back a press that has just taken over leaves exactly the meddling that was there before it.
- Taking back a mark that has played goes back to its moment, however far that is. It needs no
  warning, and a ringing note may be cut short.
- A sound buffer over about 90 ms may make the march stumble. That's accepted as a limit.
- Two rules may stay only tested: that a saved march has the meddling that's still to come, and which
  presses for a mishap are refused.

## Using it

Turn the sound on, press **Start the march**, and watch. Or meddle:

- Click a tooth, or its button, to put sprinkles on it and lure the tongue there. It can't be lured
  from the countdown, or from a whistle that the tune asks for.
- Bring on an apple, a sneeze, a hiccup or a paper plane. They come one at a time, and not in the
  last few seconds before the countdown or after it.
- Drag the model to turn it, or Tab to it and use the arrow keys.
- Click a chapter to skip to it. The chapters and **Play it again** replay your meddling, which is
  marked in pencil on the chapters' bar.
- Meddle during a replay, and you take over. What was still to come is dropped, unless it's already
  on its way to the speaker. A press that's refused drops nothing, and isn't kept.
- **Take it back** removes the mark that's latest in the morning, and says what went. Sprinkles that
  share a mark go together, and a mishap goes before the sprinkles of its moment. There's no redo.
  If that moment has been shown, the morning goes back to it, and otherwise it keeps its place. It
  never sets the march going, so one that had finished is left paused there.
- When it removes the last of what was put at a takeover's moment, everything that the takeover
  dropped returns, each at its old moment, and the toast adds "The rest is back." Only the latest
  takeover that dropped anything is remembered, through any skips and replays. It isn't in the
  address, and **New morning**, **Next, please!**, **Leave it alone**, Back, Forward or a reload
  forgets it.
- **Leave it alone** restarts the morning with no meddling.
- **New morning** changes the tune, the loose tooth, the mishaps and the child in the photograph.
- The address holds the morning and its meddling, in under 2,000 characters, and **Copy link** copies
  it. A morning left alone has a plain one, such as `?morning=7`. If an address's meddling can't be
  read, or no viewer could have done it, the morning opens left alone, and says so.
- Open the photograph to save it, or to save the march as a 16-bit stereo WAV. That's the whole
  morning as it stood at the press, with the rest as it would play, whatever was muted or skipped.
  The work goes on if the photograph is closed.
- Each press of **Save the march** gives the file of its own morning, in the order pressed. A press
  for a march that's already on its way, with the same number and meddling, adds nothing. The toast's
  **Stop** ends them all, and one failure doesn't cancel the others. Only the newest toast shows, so
  another can cover that one for some seconds.
- In a short window, scroll for the rest of the controls. They slide under the model.

The ⓘ button lists the keys. The morning waits while its tab is hidden, a dialog is open or the
browser's graphics are restarting, and for up to a second and a half while the speaker wakes. If your
device asks for reduced motion, the camera holds still. Under a high-contrast theme, the sheet takes
the theme's colors, the current chapter and the loose tooth are underlined, and sour notes are heavier.

If a device can't keep up, the model is painted more coarsely. While the march plays, two frames in
three that take over 120 ms halve its sharpness, at most twice, or once on a screen of under double
density. It sharpens again after eight frames in a row of under 30 ms with the camera moving.

## The rules

A morning is made of steps, each an eighth note of just under a fifth of a second. The page composes
each step about half a second before it's shown, and sends it to the speaker.

The proofs hold for every morning, whatever the viewer does and whatever address it came from. They're
about what happens in each step (site/src/rules), and when it's shown and sent
(site/src/playback.stet). For every rule, the rest is only tested: that a button or key does its job,
what's drawn, heard and saved, and that the code doesn't panic. That a skip stays within the morning
is checked at run time.

| Rule | Proved | Only tested |
|-|-|-|
| Every melody note comes from a touch. | There's a note exactly when there's a touch, at that tooth's pitch in a major scale, and at least a step long. Each bar begins with one, from the end of the opening drums to the pop and from the march's return to its coda, unless the tongue is ducking a mishap. | The note is heard. The band never carries the tune. |
| The touch is visible. | While the model counts as covered, the morning waits and nothing is sent to the speaker. | An open dialog, a hidden tab or a restart of the graphics counts as covering it. The tongue is drawn on that tooth, on the canvas, as the note begins. At least a third of its tip and of the crown show past the mishaps, the leaning tooth and the rest of the model. The title, gauge, caption and print keep off the crowns in 23 windows, from 320 by 454 and 568 by 270 up. The print covers them as it lands, but that's over before the melody returns. Scrolling leaves the model in sight. |
| A slow device loses nothing. | | Within the limit below, each note has a frame in its step and the sound has no gap, through every move of the camera. The notes and the photograph are a fast device's, and the fall is the same to scale. A device that keeps up stays sharp, even through a stall. |
| The sourness matches the lean. | The sourness is worked out as three cents for each degree of lean, and the lean never jumps between steps. | The tooth and the gauge are drawn at that lean. The loose tooth sounds that far out of tune, even in a note that's still ringing. |
| Every touch loosens it further. | Each touch of the loose tooth loosens it, and so does each mishap that strikes it. Nothing else changes its looseness. | It leans further as it loosens. |
| The arrows show where the tongue is tempted. | The tongue only goes to a tooth that was tempting it a step before. | That tooth has an arrow, and a stronger pull has a thicker one. |
| The tune grows obsessed. | | Left alone, all 9,999 mornings play over half of the last strain before the countdown on the loose tooth. |
| An apple and a sneeze make matters worse. | Both strike before the countdown. Mishaps come one at a time, each plays out in full, and none is under way from the countdown on. | They're seen and heard as they strike. One that the viewer asks for is accepted when there's room, and comes promptly. |
| The tooth drops just before the shutter. | It stays in until the pop, and is out from then on. The timetable has "three, two, one", the pop, each stair and then the shutter, at most 2.5 seconds after the pop. The morning never ends early. | The fall, the flash and their sounds keep to that timetable. Nothing that's done after the shutter changes the photograph. |
| The whole fall can be seen. | | In those 23 windows, for each loose tooth and either lean, the tooth stays on the canvas and clear of the title and the gauge from the pop to the shutter, unturned and at the furthest turns. The caption is tried at each of those turns, with one tooth and lean for each. Once the print has landed, at least half of the fallen tooth shows, with the model unturned. |
| Afterward its place only whistles. | After the pop, every note there is a whistle, and no other note ever is. Every triumph has at least five. | The whistle is in tune, with nothing of the tooth's sound left in it. |
| The sound keeps with the picture. | As the morning plays, its steps are sent to the speaker in order, with none left out. Each is timed to be heard as it's shown, and is sent at least 70 ms ahead, plus the speaker's latency. If one would be late, the picture and the sound both wait for it. Nothing is sent while paused or muted, and only Mute unmutes. If a press makes what was sent wrong, the speaker is told to drop it. | The picture keeps to those times, and the speaker drops what it's told to. Web Audio plays each note in tune and within 50 ms of its touch, also after a slow skip, a stall, a pause or a new morning. Pause and Mute silence it within 80 ms, plus the latency. |
| A kept morning plays as it first did. | Two mornings with the same number and the same kept meddling have the same steps. Playing, skipping, replaying, pausing and muting don't change what's kept. | The photograph is the same too. The marks and their count match what's kept. |
| Meddling takes over. | A sprinkle or an accepted mishap is kept at the next step to be composed. Meddling at earlier steps stays, and meddling at later steps is dropped. A refused press changes nothing. | Which presses for a mishap are refused. A sprinkle and a mishap that are pressed within one step are both kept. In a replay, the old meddling at that same step is dropped. |
| A stray press loses nothing. | Taking back an accepted press straight away leaves exactly the meddling that was there before it, unless it joined other presses within one step. A press that drops anything is remembered in place of the last, and one that drops nothing isn't. Playing, skipping, pausing and muting don't change what's remembered, and a new morning, or one that's left alone, starts with nothing remembered. Taking back the last mark of its moment restores the meddling as it stood, once. | The toast says that the rest is back, just when it is. Back and a reload forget the takeover. What returns is heard at its old moments. |
| **Take it back** takes one mark. | The latest marked moment loses its mishap, or else all its sprinkles, and no other moment changes, unless that undoes a takeover. With no mark, nothing changes. The morning's own mishaps stay booked. The picture keeps its place, or goes back to the mark if it has passed it, and every step before that place stays the same. It never starts the march or changes Mute. It only interrupts the sound if the mark's step was already composed. | The toast names what went. The marks, the count, the address and the saved file follow, with no step in the history. What's left reads back from its address. A print that came after the mark is put away, until it's taken again. |
| The address holds it. | Only its length: the meddling takes at most 1,852 characters. | An address opens the morning that it was copied from. The busiest meddling takes under 1,400 characters. What can't be read, or no viewer could have done, is set aside. The address keeps up with the presses, and Back and Forward find each morning. |
| The saved march is the one that plays. | The morning to be saved runs to its end, and matches the one on show as far as that has been composed. | The rest of it has the meddling that's still to come. The file has its notes, pop and shutter in tune and on time, and a second more for the echo. Its first four seconds match the speaker's samples. If it would clip, all of it is turned down. A failure is reported. Presses that overlap each give their own file, in order, until **Stop**. |
| The pictures outlast a restart of the graphics. | | Within a second of the browser's recovery, each canvas has the pixels that it had, and the morning has kept its place. A saved photograph is the right one, or else the page says that it couldn't be saved. |

These rules of the layout are only tested:

- The caption is left out of the fall when the tooth's path would cross it, and a screen reader
  still gets its words. The tooth leaps lower where it would go behind the title or the gauge.
  Seen from above, the camera follows it down, and is back before the next touch.
- Once it has landed, the print lies over no words, though it may lie on the ruler's figures. In a
  low, wide window, the title gives way to it.
- From 360 wide up, the first button, **New morning**, the sound button and ⓘ share one row, at
  their full height. Under 416 wide, the first two drop their icons for that.
- Each of the gauge's numbers has a clear space before its words.
- When the page opens, more than half of the band's players are wholly in sight. More than half show
  past the countdown's card, with the model unturned.
- "Pop!" is clear of the title and the gauge at each turn, and of the leaping tooth when unturned.
- In each of the 23 windows, the open photograph shows the whole print and all its buttons without
  scrolling.
- **Copy link**, **Leave it alone** and **Take it back** share the stave's row, and so take no room
  from the model, the four buttons or the mishaps. Under 1,024 wide, **Take it back** is an icon
  alone. A toast lies on the gauge, clear of the crowns.
- With forced colors, dark or light, each kind of shape on the sheet and the gauge has a contrast of
  3 to 1 with what's behind it, and each kind of word 4.5 to 1, unless its button is disabled. Only
  Chromium's own two themes are tried.

The scripts in site/test record Chromium's own Web Audio on a clock that they move by hand, with a
simulated latency. One more test uses a real AudioContext, and only asks for sound and silence.
One charges that clock for each pixel that's painted, to stand in for a slow device.
Others listen to the saved file, crash the browser's graphics process, measure the pixels of a
high-contrast theme, and try the browser's own history and a clipboard that refuses.

Where the checks stop:

- Nothing tests a sound card, or whether it reports its latency truly. The mix was set by measuring
  it, not by ear.
- The layout is only measured in the fonts that the tests' Chromium has, and no real screen reader
  has been tried.
- The speaker lets the sound card's clock stray 60 ms from the screen's before it corrects that. So
  with a sound buffer over about 90 ms, the march may stumble.
- About half a second of sound is sent ahead. If the page stalls, that plays on, and its touches
  may never be drawn. The two meet again at the next step that's sent.
- A device has to paint the coarsest model six times a second while the camera moves. On a slower
  one, some notes have no visible touch, and under four times a second the sound has gaps. Chromium's
  default drawing with no graphics card is well within that, but forced onto SwiftShader it isn't.
  Under about 17 frames a second, a short note's frame may show the tongue already leaving the tooth,
  which is still lit.
- The page needs two slow frames for each halving, and those can cost a note or leave a gap. Played
  from the start, they come in the opening drums or as a mishap jolts the camera, when the tongue
  isn't playing. After a skip to Obsession, they take about a second at four frames a second, and
  longer on a slower device.
- A press reaches the morning at the first step that hasn't been composed, about half a second on.
  In a replay, sprinkles appear when that step is composed, so a little sooner or later than they
  first did. The steps themselves are the same.
- Taking back a mark that's already on its way to the speaker restarts the sound at the next step, as
  **Carry on** does, so a note that's ringing is cut short.
- Of several sprinkles within one step, the tongue only finds the last. They share one mark, and up
  to 26 of them are counted.
- Browsers limit how often the address may change. After some dozens of quick presses, it's written
  twice a second. Back within that half second then loses the last presses, and two new mornings
  within it make one step.
- Saving the march takes about six seconds here, and holds the page up for a tenth of a second at most.
- A stall just as the print appears makes it land that much later, since CSS times the landing.

## The code

| In site/src | |
|-|-|
| rules/ | The seed's plan, the tune, the tongue's temptations and the wobble. Start at morning.stet. kept.stet replays the meddling, and shorthand.stet spells it for the address. |
| music/ | The band and the synthesizer, which turn a step into samples, the speaker and the recording. |
| drawing/ | Perspective, card and shadows, as a list of marks for a canvas, and how finely to paint them. |
| model/ | Each part of the model, drawn from an instant of the morning. |
| playback.stet | The clock, and what each press does to the picture and the sound. |
| player.stet | Ties the playback to the browser's frames, the dialogs, the address and the speaker. |
| views/ | The stage, the stave, the gauge, the photograph and the controls. |

It uses Stet's look, icons, dialog, toasts, shortcuts and gestures. It leaves out tooltips, since all
but three buttons always show their names and those three are the usual icons. It renders sound a
step at a time in place of using `sound.keep`, which needs https. It writes the WAV itself, since this
copy of Stet has no extra/audio.
