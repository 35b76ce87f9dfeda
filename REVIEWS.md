# Reviews

## 2027-01-08, of e87cc86

I played the page in Chromium by keys, mouse and touch, at sizes from 320 by 568 to 1920 by 950. I
tried a 20-minute dive and its replay, a log of 86 touches, a replay's keys after dragging its timeline,
double taps on Replay, and pausing and restarting during the count. I also tried storage that's full,
blocked, cut short or written by another tab. Through the rules alone, I ran the guide at every site in
frames of 2 to 100 ms, ran 1,000 random dives, looked for things that break through a deck, and checked
over 1,000 last chances by letting go at each. A save that fails is reported, and saved text that's
cut short shows as no stars, with no notice. I saw no proved rule break. I found two bugs, both small.

### 1. Esc doesn't pause once Restart or Mute has been clicked

- **Input.** Dive at the Wheelhouse. Click Restart or Mute with the mouse, and move the pointer away.
  Hold Space for 2 s, let go, and press Esc once.
- **Right answer.** The dive stops and the log opens, since README.md gives Esc as "Pause, and read the
  log".
- **What it did.** The button's tooltip appeared while Space was held, and Esc only took that away. The
  dive went on, and 9 s later she was on the seabed with one touch, which costs a star. A second Esc
  does pause.

The first Esc also fails while the pointer rests on the pause button, whose tooltip names Esc as its
key. In a replay, after a click on Play and a press of →, the first Esc doesn't return to the log.

### 2. A key that's held through T doesn't count in practice

- **Input.** At the Wheelhouse, hold Space until she surfaces. Open the replay, and press → twice. Hold
  ↑, press T, and keep holding ↑ through the count and for 2 s more.
- **Right answer.** She goes on breathing in, since README.md says "What's held when the count ends
  counts from her first frame". She should be at 11.0 m with +2.9 kg of lift, as she is if ↑ is held
  through R.
- **What it did.** The breath pad stayed dark and she breathed out. She was at 11.9 m with −0.9 kg, and
  7 L had gone into bubbles. Space is ignored in the same way.

### For the owner to decide

**On a fast screen, the last chance is often too late.** README.md allows for "a very close call", but
the error can be about a second, and the ticket for replays allowed 0.2 s. At the Wheelhouse, in frames
of 7 ms (about 144 a second), hold Space for 0.7 s and let go for 0.7 s, over and over, until she
surfaces at 0:28. The log's last chance is 0:22, at 8.7 m. Taken over at 0:22.4, 0:22.0 or 0:21.7 with
nothing pressed, she surfaces anyway, and that log gives 0:21, at 9.2 m. From 0:21.6 she's safe.

| Frames of | Random dives that surfaced | Letting go at the last chance didn't save her | Late by at most |
|-|-|-|-|
| 17 ms | 97 | 5 | 0.1 s |
| 7 ms | 94 | 20 | 0.7 s |
| 4 ms | 93 | 47 | 1.2 s |

**R does nothing in the log of a practice dive that has ended.** README.md says that R returns to the
latest takeover. Once she has surfaced again, the only way to retry is to open the replay and find that
moment by hand.

## 2027-01-08, a second look, of 7fc7917

The code hasn't changed since the review above, so I looked elsewhere. In Chromium I tried two fingers
at once, double taps on a touch, all four sites by keyboard alone, other keyboard layouts, large type,
forced colors, windows from 1 by 1 to 5120 by 1440, leaving the page and coming back, an hour's dive and
its replay, and slow drifts to the surface in frames of 4 to 17 ms. The longest stall was 1 s, as the log
opened. I measured the sound, which is silent in a replay, the log and the menu, and when muted. Through
the rules alone, 150 dives wandered about the hatches in frames of 1 to 100 ms. Of those, 149 opened one
and 80 touched its lid. In none did air go missing, a hatch lift early or leak too fast, she or a bubble
get into the iron, or a replay or practice differ from the dive. I found one bug.

### 3. Pause, Restart and Mute ignore a tap while another finger is on a pad

- **Input.** On a touch screen (Chromium's emulation, at 390 by 844), dive at the Wheelhouse. Hold the
  breath pad with one thumb. After 1 s, tap Pause with the other, and then lift both. In a test, that's
  `finger_down` on "Breathe in", and then `finger_down` and `finger_up` on the button with `finger: 2`.
- **Right answer.** The dive stops at 0:01, and the log opens with no touches, as it does if the first
  thumb is lifted before the tap. README.md says that the buttons do the same as the keys "for a finger
  or a mouse". Esc pauses while Space is held, and two fingers do work on the pads.
- **What it did.** Nothing, either at the tap or when the first thumb was lifted. The dive ran on, and
  12 s later she was on the seabed with one touch, which costs a star. Restart and Mute are ignored in
  the same way, and so are all three while a kick pad is held.

### For the owner to decide

**On a short phone, the instruments hide her while she can still be saved.** README.md promises a clear
view only on the guide's route. At 320 by 568, 375 by 667 or 390 by 664, start the Hold, breathe in for
7.8 s and let go. She rises to 20.7 m, just short of the dashed line, and then sinks again. At the top,
she, her gauge and the line are all behind the air's figures, and the line's caption doesn't show. At
320 by 568 she's behind them from about 23 m, little more than a meter above the last ring. At 390 by 844
she stays in view.

**On a small phone, the leak is hard to see in the ticket's own first case.** The ticket asks for bubbles
"that can be made out on a phone". At 320 by 568 and 0:45, the hatch and its whole string are behind the
instruments, and show only faintly. README.md gives this as a limit of the game.

**A double tap on a touch opens the replay at the wrong time.** At 320 by 568, hold Space for 2 s at the
Wheelhouse, pause at 0:15, scroll the log to its end and double tap "Seabed". The first tap opens the
replay at 0:07.1. The second lands on the timeline, and moves it to 0:01.5.

**R, M, S and T do nothing on a Russian keyboard layout,** though W, which goes by its place, still
breathes. Their buttons work.
