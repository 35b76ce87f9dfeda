# A Lungful of Lift

A game about hovering underwater. You thread a diver through four pieces of a delicate wreck, with
only her breath to set her height. It gives the feel of buoyancy, and **it isn't dive training**.

It's a web page that draws on a 2D canvas, written in Stet. Stet's pages are experimental, and this
one has been tried only in Chromium.

    stet run --watch    # serves it at http://127.0.0.1:8080, and needs Node 22.15 or later
    stet test           # the page tests need Chromium
    stet prove

## How to play

| Key | What it does |
|-|-|
| Space, ↑ or W | Hold to breathe in, and let go to breathe out |
| ← and →, or A and D | Kick |
| Esc | Pause, and read the log. One press always does, even with a tooltip showing |
| R | Start again |
| M | Mute |

The buttons on the screen do the same for a finger or a mouse. A tap presses a button once, whatever
other fingers are holding.

Hover in each of three rings to take its photograph, and then swim to the ring on the line. You get a
star for finishing, one for having half the tank left, and one for touching nothing. The browser
remembers your best at each site. A dive is lost if she surfaces or the tank runs dry.

- She answers a breath a moment late. The gauge behind her shows her lungs, and its notch is the level
  at which she would hover.
- The air in her lungs and her sealed vest swells as she rises, and lifts her faster. Above the dashed
  line, even empty lungs won't stop her. Its caption shows once, in the red band above it, whenever the
  panels leave room there.
- No panel or button hides her or her gauge, in a dive or a replay, in any window from 320 by 568 or
  568 by 320 up. Nor does one hide the dashed line when she's within 1 m of it. The view moves up or down
  just far enough to see to that, so on a short screen it can shift when the advice changes size.
- Her bubbles gather under ceilings. A full bay spills into the next, and once both are full they deepen
  together. To open a hatch, breathe under it. It swings for 0.7 s, and stops her for the first 0.5 s,
  until its lid stands upright.
- Hatches leak. Air that's waiting under one seeps out at 0.2 L a second, at any depth, as a string of
  bubbles from the middle of its top. Those rise, swell and gather as her own do. Once a hatch starts to
  lift, it keeps its air until it's open. Decks and other ceilings are tight.
- An open lid stops her where it lies, and that's a bump like any other. It doesn't strike her while it
  swings. If it comes to rest on her, that's one touch, and it lets her out in any direction.
- A kick near a floor stirs up silt, and she can't take a photograph until it thins. Glide in.
- Coral, china and lamps break where she's drawn to touch them, to within 10 cm. Her body, tank, camera
  and fins count, and her hair, torch beam, gauge and bubbles don't. A small gap in a thing, as between
  branches, is part of it. What she photographs is behind her, out of reach.

The page counts air in liters at surface pressure, as the log says. The numbers suit a game, so she
responds several times faster than a real diver, and her tank is small.

The log's buttons share one row. It scrolls as a whole, list of touches and all, and says "More below"
until its end is in view.

## Replay and practice

Once time has passed, the log offers a **replay**, which opens paused at 0:00. Choosing a touch opens it
3 s before that touch. It's silent, and any time in it shows the dive's last frame at or before that
time. Watching changes nothing, so a paused dive can go on and still earn stars. Replays aren't saved.

| Key | What it does in a replay |
|-|-|
| Space | Play or pause. It stops at the end |
| ← and → | Go back or forward 1 s |
| S | Switch between full and half speed |
| T | Take over |
| Esc | Return to the log |

Each has a button. The timeline can be dragged to any tenth of a second. Pressing it pauses the replay,
and so does leaving the window. At the end, Space does nothing. A replay leaves out the advice, but keeps
a hatch's gauge.

If she surfaced, the log gives her **last chance to breathe out**. That's the latest moment from which,
with nothing pressed, she wouldn't have surfaced within 30 s. It's marked on the chart and the timeline,
and opens the replay as a touch does. The log shows "…" until it's found, which can take a few seconds
after a slow drift up on a fast screen.

Moments are tried 0.1 s apart, in frames like the dive's own: the median of its last 100. Where the dive
and the practice have frames of one steady length, from 4 to 100 ms, letting go at the last chance keeps
her from surfacing for 30 s. It may be up to 0.2 s early. **With uneven frames it can be late,** since her
lungs empty further in longer frames. In trials at 60 to 240 frames a second, and in frames of 4 to 40 ms
at random, fewer than 2 last chances in 100 were late, by 0.1 s. When a dive in frames of 20 ms was
practiced in frames of 4 ms, over half were late, by up to 1.1 s.

Taking over starts a **practice** dive from the moment shown, unless the dive ended at that moment. Time
runs after a count of 2 s, and leaving the window stops the count. All is as it was at that moment, and
the rest of the old dive is given up. Practice lights no star and saves none. R returns to the latest
takeover, while "Dive again", "Next site" and the menu start real dives. What's held when the count ends
counts from her first frame, even a key that went down in the replay or the log. A tap that's over by
then doesn't, and nor does a key that was down when the window was left, unless it's heard again.

## Limits of the game

- Against decks, walls, beams, crates, hatches and the seabed she's a level box, 1.7 m by 0.5 m, however
  she tilts or kicks.
- Silt spreads through iron.
- Bubbles and silt ignore an open lid, and she can't touch its handle.
- She floats in a pocket of air just as she does in water.
- On a small phone, a hatch is behind the instruments when she's far below it, and its leak shows only
  dimly through them.
- At the very ends of a site, her gauge is off the side of the screen while she faces inward.
- R does nothing in the log, even after a practice dive has ended.
- R, M, S and T go by their letters, so they don't work on a Russian layout.
- On a small phone, a double tap on a touch can land on the replay's timeline, and the arrow to the next
  ring can be behind a pad.
- Saved stars that can't be read show as none, with no notice.

## The rules

The rules are in site/src/rules. These nine are **proved**, apart from what each says is only tested.
They hold for practice dives too. A dive moves in steps of at most 20 ms.

1. **The same amount of air always takes more room at a shallower depth.** That holds for any amount
   above zero, and any two depths down to 60 m that are at least a millimeter apart (gas.stet). Turning
   that room into liters, her lift and a bubble's size is only tested.
2. **Every unit of air is in the tank, the diver, a bubble, a pocket or the sky.** None of those is ever
   negative, and together they're exactly one tankful. No air returns to the tank or comes back from the
   sky, and her vest stays sealed (air.stet, dive.stet). The five rounded figures add up to the tankful
   too, and each is within a liter of the truth (air_account.stet). Which ceiling catches a bubble, how
   much a ceiling holds, when it spills, and that loose air comes to rest, are only tested.
3. **A hatch lifts only when its trapped air outweighs it in lift.** A tie isn't enough, and any more
   does lift it. It starts shut, has the weight and depth that its site gives it, and never swings back
   (pocket.stet, dive.stet, app.stet). It's only tested that each hatch has just one pocket under it,
   with room for that much air.
4. **A shut hatch stops her, and so does the rest of the wreck.** A hatchway lets her through only once
   its lid has swung for 0.5 s. A fully open lid stops her too, unless it came to rest on her. Nothing
   else blocks her but the site's two ends (dive.stet). It's only tested that she starts clear of the
   wreck, and is too slow to jump over any of it in one step.
5. **The log has everything she touched, and nothing else.** It names every part of the wreck that she
   bumps, and every fragile thing that she meets. Each entry is a real touch, with the right time and
   place, and none is ever lost or changed (dive.stet). Nothing in the wreck changes her course without
   a touch (diver.stet). The site's two ends aren't logged. Working out whether she meets a fragile
   thing is only tested, and so is when a second bump on the same thing gets its own entry.
6. **Stars are kept, and have to be earned.** A real dive that's finished leaves its site with just the
   stars that it earned, or the old best if that's more. No other site's stars change. An unfinished
   dive or a practice dive changes none (awards.stet), and playing on or restarting never makes practice
   a real dive (recording.stet). The page writes to the browser's storage only when a dive ends or the
   mute is switched (app.stet). Deciding that a dive is finished is only tested. So is saving its stars
   in the browser, and that the guide's dives and replays save none.
7. **A replay shows exactly the dive that happened.** Any time on the timeline gives the dive's last
   frame at or before that time, however the player got there and however uneven the frames were
   (recording.stet, replay.stet). It's only tested that the page leaves a paused dive alone while it's
   watched, and lights the controls that were held.
8. **Practice begins with every unit of air just where it was.** Taking over gives the very dive that's
   shown, with all that came before and nothing after. It's refused only where the dive has ended.
   Starting again returns to that same moment (replay.stet, recording.stet). It's only tested that she
   keeps still for the count.
9. **Only hatches leak, and never faster than 0.2 L a second.** Until a hatch is open, the air under it
   never falls faster than that, to within a milliliter over any stretch of a dive. Any other ceiling
   loses air only by spilling, which leaves it full (air.stet, dive.stet). The leak itself takes just
   that rate from each shut hatch until it's empty. It's only tested that the leak runs in every step,
   and where its bubbles come out.

All nine share these limits:

- **They're about the simulation, and not the screen.** It's only tested that the page plays the right
  dive, passes on the player's controls and shows the result. That includes drawing lids and fragile
  things within 10 cm of where she touches them.
- **They don't rule out a panic.** A sum would panic if it overflowed, which takes far more air than any
  tank holds.
- **They don't bind all new code.** A new method of `Air` or `Dive` has to keep most of them, but a plain
  function needn't, and the page can replace a whole dive, as it does to start again. The claims in
  app.stet rely on Stet's experimental model of a page.

The rest is **only tested**:

- how she breathes and moves, and that on full lungs she rises ever faster
- silt, photographs, advice, how a dive ends, and which stars the log lights
- the log's depths and breaths, and that the page lists and plots what's in the log
- the last chance, which is compared with a slow search of every frame, and tried by taking over in
  random dives with steady frames of 4 to 100 ms
- a replay's keys, buttons and speed, and that a ten-minute dive never has more than about 3 s to run
  again for a jump. Jumps there were timed by hand, at under 0.1 s. At 250 frames a second, with both of
  the hold's hatches leaking, running 3 s again takes about 0.16 s
- that every site can be finished with three stars, by a guide who has only the player's controls.
  She's the diver behind the menu
- the controls and figures on the page, and that from 320 px up they stand apart
- that none of them hides her, her gauge or the dashed line beside her. That's tried from the surface to
  the seabed of every site, in 20 sizes of window. A replay's buttons and timeline don't hide her on any
  screen that's at least 320 px each way
- that a count has just the keys that are down
- that one Esc opens the log from a dive, a count or a replay, with any tooltip showing
- that a tap presses a button once with another finger down, on Chromium's emulated touch screen
- that the log's buttons share a row from 320 px up, and that it says when there's more below
- that the dashed line's caption shows whole. The place that's chosen for it is proved to be clear of the
  panels that it's told of (paint/clearing.stet), but measuring those, and finding any room, are tested
- chosen pixels of the drawing. Those include the wreck's solids at each site, one hatch while it's
  shut, swinging and open, a leak at 320 px, and the width of one bubble at three depths

The rest of the drawing was checked by eye. The sound's code runs in the tests, but nobody has listened
to it, and no test checks that a replay is silent. Any index, sum or range that the compiler can't prove safe is **checked at run time**.

## The code

| In site/src | |
|-|-|
| rules/ | The simulation. Start at dive.stet, whose claims use the terms in dive_specs.stet. If you redraw her or a fragile thing, change its outline in outlines.stet too |
| rules/recording.stet, replay.stet, last_chance.stet | The player's frames, and running them again. Their claims use the terms in recording_specs.stet |
| sites/ | The four dive sites, as data |
| paint/ | The canvas. Start at scene.stet |
| views/ | The menu, the instruments, the log and a replay's controls |
| game.stet, keyboard.stet, taps.stet, sound.stet, app.stet | The state, the keys, a second finger's taps, the sound and the frame loop |

The page uses Stet's look, icons, dialog, tooltips, shortcuts and data table. It leaves out toasts,
since advice here is one line that follows the dive, and a stack of notices would hide the wreck.
Breathing and kicking don't go through shortcuts, which hears a press but not a release. Nor does Esc,
which a tooltip would keep from it. The timeline is the browser's own slider, since range_slider is for
two thumbs.
