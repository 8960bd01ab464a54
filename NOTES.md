# Notes

## Open questions
- **Should a dead wire have a level of its own?** It's black, so a few kits with dropouts send the
  same pulses as one that has to lock, and no receiver can keep rules 2 and 12 for both.
  - A camera that's stopped on a timing hole can be chopped into the exact signal of a very slow one.
    That locks.
  - So may a camera whose speed swings by over 10% within a line, if the pulses that get through are
    its slow ones. Its clipped pulses can also hide up to a 32nd of a line.
  - Wobble and jitter that add up to about 60% or more can make a misfit on a live wire. Rule 2 is
    kept, so that can cost a lock that such a kit used to win by luck.
- **Should discs of up to 120 holes get the firmer servo too?** Rules 5 and 12 clash there, and 12
  is kept. At 120 holes, the worst reasonable motors lose the lock about once in 500 million lines,
  for six pictures. Changing `most_holes_for_gentle_hold` would mend that, and alter those kits' runs.

## Rules that must always hold
1. The receiver doesn't cheat. It steers only from the signal and its own disc sensor.
2. It never says "locked" until five pictures in a row have really lined up, whatever the dropouts.
3. It stops saying "locked" as soon as it sees the picture slip, or the pulses stop.
4. Each completed turn has exactly one line for each hole, wherever the disc starts and however fast
   or slowly it turns.
5. With reasonable motors, the rolling picture comes to rest the right way up, wherever the two discs
   start, and with no drag or dropout it's locked from 100 pictures' time on.
6. The template puts every hole where the kit says, and a disc that can't be drilled is refused.
7. A set of any size that a toy could have runs faster than real time, however it's drilled.
8. Drilling changes only the picture, never the lock or the turns.
9. Each line is drawn where `inspect` says, so equal misses on both discs never displace the scene.
10. A kit without drilling has the output and the speed that it would if no kit could have any. The
    same goes for one without `receiver_start_degrees`.
11. `inspect` calls a line poor whenever the mask hides its whole path.
12. A kit of up to 120 holes, with no dropout and no drag on its camera, runs and films as it always
    has, and about as fast.
13. With steady, reasonable motors and no drag, a set that was locked holds the camera's speed to
    within 2% on a dead wire, however that crackled first.

## Other rules
- A picture has lined up if the two discs were within a sixteenth of a line all the way through it.
- The servo's gain is set once, for the rated speed and the lag of the receiver's own motor. It's
  never told a speed, an angle or a motor's faults. With a camera 30% or more slow and a much stronger
  receiver, it may hunt for ever.
- With over 120 holes and a lag of up to 2,000 lines, the servo holds a lined-up picture more firmly.
- The disc sensor sees a ring of timing holes, one for each line but the first. The same ring on the
  camera's disc makes the sync pulses, so one template serves for both discs.
- These motors are "reasonable". Many others lock too.
  - The camera's error is within 5%, and the receiver's within 20%.
  - Neither lag is longer than 25 pictures or 2,000 lines. If the motors are steady, a heavier
    receiver locks too, at most four lags later. It may be too slow to follow a camera that wobbles.
  - The camera wobbles by up to 0.2% and jitters by up to 1%, and the receiver by up to 1% and 2%.
  - A motor whose lag is under 50 lines doesn't wobble or jitter, since nothing would smooth that out.
    So the harbor with a receiver lag of 0 isn't reasonable: its picture shakes, and gets no lock.
- Drags and dropouts are looked at once in each line's time at the rated speed, counting from 0
  seconds, and then hold until the next look. So one that falls between two looks does nothing, and
  one that covers a look lasts for at least a line's time.
- The camera is already at speed when the receiver is switched on, at rest and with nothing drawn.
  If the receiver's disc starts partway through a line, only the rest of that line is drawn.
- Lines run from bottom to top. The first hole's is on the right, if the spiral runs inward.
- A hole may be up to a quarter of a line from its evenly spaced angle. The window shrinks to suit,
  so that two holes are never in it together, if they're drilled as planned.
- A disc is refused if two holes touch, if their paths overlap by more than half a hole, if a hole
  reaches the rim, or if the timing holes don't fit between the spindle and the window, or would be
  under 0.001 mm across.
- The receiver only learns from pulses, so it can take two and a half lines to notice a dead wire or
  a sudden stall, and a sudden slip goes unseen until that disc's next pulse. Until then it may keep
  a lock, but can't win one: that takes both discs' pulses at the end of the fifth picture.
- A sync pulse should last a sixteenth of a line, at the speed that the pulses' starts give. One with
  under 60% of that is a misfit. It ends the lock, and the five pictures start again. So does one that
  has lost its start and ends before the sensor's begins, or that's cut at both ends to a wrong length.
- A disc that gives no pulse for 131,072 lines' time at the rated speed counts as stopped.
- Without a signal, the lamp is dark and the receiver holds the camera's last known speed.
- After a lock, a lost pulse makes it hold that speed, and stop pulling the picture in, until twelve
  good pulses have come in a row. If the wire then dies in mid-pull, the pull dies away within 50 lines.
  Before any lock, or once the camera has lurched since the last, it believes every pulse.
- The servo can at most double its motor's drive, and has no brake. A set whose motor is too weak, or
  wobbles too fast for its line rate, doesn't hold a lock. That's a result, so the run exits with 0.
- A line lingers in the viewer's eye for one and a half pictures, and has faded after three.
- `--turns` prints the lines that the disc has finished since it was last at its zero mark. Its offset
  is the discs' true one, which the receiver isn't told.
- Jitter has a fixed seed, so a kit always gives the same run.
- `watch` and `--gif` show at most 50 frames a second, and drop the rest. `watch` draws in plain
  characters unless the terminal has at least 256 colors.
- `watch` redraws, status and all, when a turn ends, or after one and a half pictures if none does.
  A film shows each frame during the time that led up to it.
- `watch` fits each frame to the terminal as it is then. A status that's too wide loses its start.
  Into a pipe or a file, it draws for 80 by 24.
- `--gif` takes a file or /dev/null, and refuses a pipe.
- An output file is saved whole or not at all, and never over the kit. A film that's stopped by
  Ctrl-C or a closed pipe is thrown away. After a kill, its hidden file stays until it's next saved.
- A window that's too thin for the screen's pixels or characters is drawn a little over one thick.

### Drilling
- A drilling is refused for a hole that's listed twice, isn't on the disc or has a diameter out of
  range, or is early or late by over a sixteenth of a line at its planned radius, even if it's plugged.
- It's also refused for an open hole that reaches the rim, touches another open one, or reaches in as
  far as the timing holes' outer edges. Just touching counts, but paths may overlap by any amount.
- The plan is checked first, then the camera's drilling, then the receiver's. The first flaw is named.
- A listed hole isn't scattered. The others' draws depend only on the seed and the hole's number.
- A drilling in which no hole misses is the same as none.
- The timing holes, the mask, the silhouettes and the template stay as planned.
- A line's "light" is its brightness, and not the total across its width. So a line that `inspect`
  gives 100% is as bright in its middle as a perfect one, however wide it is.
- Like `light`, the stripe ignores what the camera's mask hides. Only a plugged hole makes a line dark.
- A wider camera hole blurs more. What it sees outside the mask's window is dark.
- What an early or late camera hole sees during a sync pulse, or the missing one, isn't sent. A
  receiver hole is dark at those times of its own disc, so a locked set doesn't mix up two lines.
- While the picture rolls, a camera hole's area goes with the line that's sent, and a receiver hole's
  with the line that's drawn.
- Light is only limited on the screen, so a large hole on one disc makes up for a small one on the
  other. A line over 100% is no brighter than the screen's brightest.
- If any hole misses, a pixel or a character that's wider than a line averages all the lines in it.
  With perfect discs it shows the two that are nearest its middle.
