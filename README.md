# Smile for the Camera

A row of teeth plays a school march while one loose note wobbles toward disaster. The smile is an
architect's model in white card, a felt tongue makes up the tune, and the photographer is waiting.
A morning takes about 80 seconds. Every sound is synthesized on the page.

It's written in Stet, whose pages are experimental. It has only been tried in Chromium.

    stet run --watch    # serves the page, and prints its address
    stet test           # needs Node 22.15 or later, and Chromium
    stet prove
    stet release        # writes the site to site/dist

## Using it

Turn the sound on, press **Start the march**, and watch. Or meddle:

- Click a tooth, or its button, to put sprinkles on it and lure the tongue there.
- Bring on an apple, a sneeze, a hiccup or a paper plane. They come one at a time, and not in the
  last few seconds before the countdown or after it.
- Drag the model to turn it.
- Click a chapter to skip to it. Going back replays the morning without your meddling.
- **New morning** changes the tune, the loose tooth, the mishaps and the child in the photograph,
  which you can save. The address, such as `?morning=7`, brings the same morning back.

The ⓘ button lists the keys. A hidden tab waits for you. If your device asks for reduced motion,
the camera holds still.

## The rules

The proofs hold for every seed and whatever the viewer does. They're about the morning's steps, in
site/src/rules. What's drawn and heard from those steps is only tested, and so is that the code
doesn't panic.

| Rule | Proved | Only tested |
|-|-|-|
| Every melody note comes from a visible touch. | There's a note exactly when there's a touch, at that tooth's pitch. | The tongue does play. It's drawn on that tooth, on the screen, as the note begins. The band never carries the tune. |
| The sourness matches the lean. | The bend that's handed to the synthesizer is three cents to a degree, and the lean never jumps between steps. | The tooth and the gauge are drawn at that lean. The samples measure that far out of tune, even for a note that's still ringing. |
| Every touch loosens it further. | Each touch of the loose tooth loosens it, and so does each mishap that strikes it. Nothing else changes its looseness. | It leans further as it loosens. |
| The arrows show where the tongue is tempted. | The tongue only goes to a tooth that was tempting it a step before. | That tooth has an arrow, and a stronger pull has a thicker one. |
| The tune grows obsessed. | | Left alone, all 9,999 mornings play over half of the last strain before the countdown on the loose tooth. Each books an apple and a sneeze. |
| The tooth drops just before the shutter. | It stays in until the pop, and is out from then on. The timetable has "three, two, one", the pop, each stair and then the shutter, at most 2.5 seconds after the pop. | The fall, the flash and their sounds keep to that timetable. |
| Afterward its place only whistles. | After the pop, every note there is a whistle, and no other note ever is. | The whistle is in tune, with nothing of the tooth's sound left in it. |

The page tests use a fake speaker to check when each step is sent. No test checks what Web Audio
then plays, and the mix was set by measuring it, not by ear.

## The code

| In site/src | |
|-|-|
| rules/ | The seed's plan, the tune, the tongue's temptations and the wobble. Start at morning.stet. |
| music/ | The band and the synthesizer, which turn a step into samples, and the speaker. |
| drawing/ | Perspective, card and shadows, as a list of marks for a canvas. |
| model/ | Each part of the model, drawn from an instant of the morning. |
| player.stet | The clock, and the morning that's on show. |
| views/ | The stage, the stave, the gauge, the photograph and the controls. |

It uses Stet's look, icons, dialog, shortcuts and gestures. It leaves out tooltips, since all but
two buttons show their names and the other two are the usual icons, and toasts, since the caption
already says what's happening. It renders sound a step at a time in place of using `sound.keep`,
which needs https.
