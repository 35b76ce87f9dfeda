# A Lungful of Lift

This is a game about hovering underwater. You thread a diver through four pieces of a delicate wreck,
with only her breath to set her height. It gives the curious a feel for buoyancy, and **it isn't dive
training**. She responds several times faster than a real diver, and her tank is small.

It's a web page that draws on a 2D canvas, and it's written in Stet. To start it, you need Stet and
Node 22.15 or later. Run this in the project's folder, and then open http://127.0.0.1:8080.

    stet run --watch

## How to play

Hover in each of three rings to take its photograph, and then swim to the ring on the ascent line. You
get a star for finishing, one for having half the tank left, and one for touching nothing. The browser
remembers your best at each site. A dive is lost if she surfaces or the tank runs dry.

| Key | What it does |
|-|-|
| Space, ↑ or W | Hold it to breathe in, and let go to breathe out. |
| ← and →, or A and D | These kick. If you hold both ways, the later one wins. |
| Esc | This pauses the dive and opens the log. |
| R | This starts the dive again. |
| M | This turns the sound off or on. |

The buttons on the screen do the same for a finger or a mouse.

### Your first dive

1. Choose **The Wheelhouse**, and then **Dive**. She waits at 13.0 m until you breathe or kick.
2. Watch the figure marked Lift. Hold Space until it's above zero, let go until it's below zero, and
   keep that up. These small breaths hold her depth.
3. As you begin those breaths, hold → for just under four seconds, and then let go. She glides into the
   first ring. Keep breathing, and a few seconds later Photos shows "1 of 3".
4. Now make the mistake that the game is about. Hold Space, and don't let go. She rises slowly, and then
   faster and faster, until the log opens with "Swept to the surface".
5. Choose **Last chance to breathe out**. A replay opens, paused a little before that moment.
6. Press T to take over, and then press nothing. After a count of two, she breathes out, and this time
   she sinks. That was practice, so press Esc and choose **Dive again** to try for the stars.

### In the water

- She answers a breath a moment late. The gauge behind her shows her lungs, and its notch is the level
  at which she would hover.
- The air in her lungs and her sealed vest swells as she rises, and lifts her faster. The dashed line in
  the water is the runaway line, and above it even empty lungs won't stop her.
- Her bubbles gather under ceilings. A full bay spills into the next, and once both are full they deepen
  together.
- To open a hatch, breathe under it. Hatches leak, so keep breathing until it lifts.
- A kick near a floor stirs up silt, and she can't take a photograph until it thins. Glide in.
- Coral, china and lamps break at a touch, and a bump on the wreck counts as a touch too.

### The log, replays and practice

The log shows her depth, her breaths and everything she touched. It counts air in liters at surface
pressure, as the whole page does. If she surfaced, it also gives her **last chance to breathe out**,
which is marked on its chart and on the replay's timeline.

Once time has passed, the log offers a **replay**, which opens paused at 0:00. Choosing a touch or the
last chance opens it 3 s before that moment. A paused dive can go on after you've watched it, and still
earn stars.

| Key | What it does in a replay |
|-|-|
| Space | This plays or pauses. The replay stops at its end, and there Space does nothing. |
| ← and → | These go back or forward 1 s. |
| S | This switches between full and half speed. |
| T | This takes over from the moment that's shown. |
| Esc | This returns to the log. |

Each key has a button, and you can drag the timeline to any tenth of a second.

Taking over starts a **practice** dive after a count of 2 s. In practice, R returns to the latest
takeover. "Dive again", "Next site" and the menu start real dives.

## Limits of the game

- Stet's pages are experimental, and this one has been tried only in Chromium.
- Against decks, walls, beams, crates, hatches and the seabed she's a level box, 1.7 m by 0.5 m, however
  she tilts or kicks.
- Silt spreads through iron.
- Bubbles and silt ignore an open lid, and she can't touch its handle.
- She floats in a pocket of air just as she does in water.
- Replays aren't saved.
- With uneven frames, the last chance can be late. The fine print says by how much.
- On a small phone, a hatch is behind the instruments when she's far below it, and its leak shows only
  dimly through them.
- At the very ends of a site, her gauge is off the side of the screen while she faces inward.
- R does nothing in the log, even after a practice dive has ended.
- R, M, S and T go by their letters, so they don't work on a Russian layout.
- On a small phone, a double tap on a touch can land on the replay's timeline, and the arrow to the next
  ring can be behind a pad.
- Saved stars that can't be read show as none, with no notice.

## What's proved

Stet's prover shows that these nine rules hold in every dive, real or practice. The files that they name
are in site/src/rules, apart from site/src/app.stet.

1. **The same amount of air always takes more room at a shallower depth.** That holds for any amount
   above zero, and any two depths down to 60 m that are at least a millimeter apart (gas.stet).
2. **Every unit of air is in the tank, the diver, a bubble, a pocket or the sky.** None of those is ever
   negative, and together they're exactly one tankful. No air returns to the tank or comes back from the
   sky, and her vest stays sealed (air.stet, dive.stet). The five rounded figures add up to the tankful
   too, and each is within a liter of the truth (air_account.stet).
3. **A hatch lifts only when its trapped air outweighs it in lift.** A tie isn't enough, and any more
   does lift it. It starts shut, has the weight and depth that its site gives it, and never swings back
   (pocket.stet, dive.stet, app.stet).
4. **A shut hatch stops her, and so does the rest of the wreck.** A hatchway lets her through only once
   its lid has swung for 0.5 s. A fully open lid stops her where it lies, unless it came to rest on her.
   Nothing else blocks her but the site's two ends, so a swinging lid doesn't strike her (dive.stet).
5. **The log has everything she touched, and nothing else.** It names every part of the wreck that she
   bumps, and every fragile thing that she meets. Each entry is a real touch, with the right time and
   place, and none is ever lost or changed (dive.stet). Nothing in the wreck changes her course without
   a touch (diver.stet). The site's two ends aren't logged.
6. **Stars are kept, and have to be earned.** A real dive that's finished leaves its site with just the
   stars that it earned, or the old best if that's more. No other site's stars change. An unfinished
   dive or a practice dive changes none (awards.stet), and playing on or restarting never makes practice
   a real dive (recording.stet). The page writes to the browser's storage only when a dive ends or the
   mute is switched (app.stet).
7. **A replay shows exactly the dive that happened.** Any time on the timeline gives the dive's last
   frame at or before that time, however the player got there and however uneven the frames were
   (recording.stet, replay.stet).
8. **Practice begins with every unit of air just where it was.** Taking over gives the very dive that's
   shown, with all that came before and nothing after. It's refused only where the dive has ended.
   Starting again returns to that same moment (replay.stet, recording.stet).
9. **Only hatches leak, and never faster than 0.2 L a second.** Until a hatch is open, the air under it
   never falls faster than that, to within a milliliter over any stretch of a dive. The leak itself takes
   just that rate from each shut hatch, at any depth, until it's empty. Any other ceiling loses air only
   by spilling, which leaves it full (air.stet, dive.stet).

Those rules are about the simulation. Just one thing is proved about the screen: a place that's chosen
for her or for a caption is clear of the panels that the search was told of (paint/clearing.stet).

The proofs don't rule out a panic, since any index, sum or range that the compiler can't prove safe is
checked as the page runs. A sum would overflow only with far more air than any tank holds. The claims in
app.stet rely on Stet's experimental model of a page.

## What's only tested

Nothing else is proved. These jobs, on which the nine rules depend, are only tested.

| Rule | What's only tested |
|-|-|
| 1 | The air's room is turned into liters, her lift and a bubble's size. |
| 2 | The right ceiling catches a bubble, holds the right amount and spills at the right time. Loose air comes to rest. |
| 3 | Each hatch has just one pocket under it, with room for enough air to lift it. |
| 4 | She starts clear of the wreck, and is too slow to jump over any of it in a step, which is at most 20 ms. |
| 5 | The game works out whether she meets a fragile thing, and when a second bump on the same thing gets its own entry. |
| 6 | The game decides that a dive is finished, lights its stars in the log and saves them in the browser. Practice lights none, and the guide's dives and replays save none. |
| 7 | The page leaves a paused dive alone while it's watched, and lights the controls that were held. |
| 8 | She keeps still for the count. |
| 9 | The leak runs in every step, and its bubbles come out in the right place. |
| All | The page plays the right dive, passes on the player's controls and shows the result. |

So are how she breathes and moves, silt, photographs, advice, how a dive ends, the log's figures and chart,
the first dive above and the fine print below. Some of the tests go further than a few examples:

- A guide who has only the player's controls finishes every site with three stars. She's the diver behind
  the menu.
- The last chance is compared with a slow search of every frame, and tried by taking over in random
  dives.
- The view is tried from the surface to the seabed of every site, in 20 sizes of window. That covers
  measuring the panels and finding room among them, which the proof leaves out.
- Chosen pixels of the drawing are read back. They include the wreck's solids at each site, one hatch
  while it's shut, swinging and open, a leak at 320 px, and the width of one bubble at three depths.

The rest of the drawing was checked by eye, and touch was tried only on Chromium's emulated screen. The
sound's code runs in the tests, but nobody has listened to it, and no test checks that a replay is silent.

## The fine print

You can play without knowing these rules, but a change to the game has to keep them.

### Touches and hatches

- A fragile thing breaks where she's drawn to touch it, and an open lid stops her where it's drawn, each
  to within 10 cm. For a fragile thing, her body, tank, camera and fins count, and her hair, torch beam,
  gauge and bubbles don't. A small gap in a thing, as between branches, is part of it. What she
  photographs is behind her, out of reach.
- A lid takes 0.7 s to swing open. If it comes to rest on her, that's one touch, and it lets her out in
  any direction.
- A leak comes out as a string of bubbles from the middle of the hatch's top, and those rise, swell and
  gather as her own do. Once a hatch starts to lift, it keeps its air until it's open.

### Keys and fingers

- One press of Esc opens the log from a dive, a count or a replay, even with a tooltip showing.
- No other key steers her or works as a shortcut if it goes down while Ctrl, Alt or Meta is held.
- A tap presses a button once, whatever other fingers are holding.
- What's held when a count ends counts from her first frame, even a key that went down in the replay or
  the log. A tap that's over by then doesn't. In a real dive, a key that's held through R counts only
  once it repeats, and a finger has to press its pad again.
- Leaving the window stops a dive or a count, and pauses a replay. A key that was down then doesn't count
  until it's heard again.

### The screen

- No panel or button hides her or her gauge, in a dive or a replay, in any window from 320 by 568 or
  568 by 320 up. Nor does one hide the runaway line when she's within 1 m of it. The view moves up or down
  just far enough to see to that, so on a short screen it can shift when the advice changes size. A
  replay's buttons and timeline don't hide her on any screen that's at least 320 px each way.
- The runaway line's caption shows once and whole, in the red band above it, whenever the panels leave
  room there.
- From 320 px up, the controls and figures stand apart, and the log's buttons share one row.
- The log scrolls as a whole, list of touches and all, and says "More below" until its end is in view.

### Replays and the last chance

- A replay is silent. It leaves out the advice, but keeps a hatch's gauge. Pressing its timeline pauses it.
- A jump in the replay of a ten-minute dive never has more than about 3 s of the dive to run again. Such
  jumps were timed by hand, at under 0.1 s. At 250 frames a second, with both of the hold's hatches
  leaking, running 3 s again takes about 0.16 s.
- The last chance is the latest moment from which, with nothing pressed, she wouldn't have surfaced within
  30 s. The log shows "…" until it's found, which can take a few seconds after a slow drift up on a fast
  screen.
- Moments are tried 0.1 s apart, in frames as long as the median of the dive's last 100. Where the dive
  and the practice have frames of one steady length, from 4 to 100 ms, the last chance is never late, and
  is at most 0.2 s early.
- Her lungs empty further in longer frames, which is why uneven ones can make it late. In trials at 60 to
  240 frames a second, and in frames of 4 to 40 ms at random, fewer than 2 last chances in 100 were late,
  by 0.1 s. When a dive in frames of 20 ms was practiced in frames of 4 ms, over half were late, by up to
  1.1 s.

## The code

Run `stet test` for the tests, which need Chromium, and `stet prove` for the proofs.

| In site/src | What it holds |
|-|-|
| rules/ | This is the simulation. Start at dive.stet, whose claims use the terms in dive_specs.stet. If you redraw her or a fragile thing, change its outline in outlines.stet too. |
| rules/recording.stet, replay.stet, last_chance.stet | These keep the player's frames and run them again. Their claims use the terms in recording_specs.stet. |
| sites/ | These are the four dive sites, as data. |
| app.stet, game.stet | The first has the page and its frame loop. The second has the game's phases, and what's held. |
| player.stet, stars.stet, sound.stet | These have the player's own dive, the saved stars and the sound. |
| keyboard.stet, taps.stet | The first says what every key does on every screen. The second makes a second finger's taps work. |
| paint/ | This draws the canvas. viewport.stet works out where things are on the screen, and scene.stet paints them. |
| views/ | These are the menu, the instruments, the log and a replay's controls. |

A file's tests are beside it. layout.tests has the panels' layout, and controls.tests has which keys steer
her as the screen changes. Tests share the helpers in playing.tests and rules/fixtures.tests, and find a
place on the screen with paint/screen.tests. That's a model of the camera, so a change to one needs the
same change to the other.

The proofs don't bind all new code. A new method of `Air` or `Dive` has to keep most of the nine rules,
but a plain function needn't, and the page can replace a whole dive, as it does to start again.

The page uses Stet's look, icons, dialog, tooltips, shortcuts and data table. It leaves out toasts,
since advice here is one line that follows the dive, and a stack of notices would hide the wreck.
Breathing and kicking don't go through shortcuts, which hears a press but not a release. Nor does Esc,
which a tooltip would keep from it. The timeline is the browser's own slider, since range_slider is for
two thumbs.
