# Notes

## Rules that must always hold
1. The receiver doesn't cheat. It steers only from the signal and its own disc sensor.
2. It never says "locked" until five pictures in a row have really lined up, whatever the dropouts.
   That means that the two discs were within a sixteenth of a line all the way through them.
   - The exception: a dead wire is black, so dropouts can make two kinds of camera send the very pulses
     of one that has to lock. One is stopped on a timing hole. The other's speed swings by over 10%
     within a line, and its clipped pulses can also hide up to a 32nd of a line.
3. It stops saying "locked" as soon as it sees the picture slip, or the pulses stop. It only learns
   from pulses, so a sudden slip goes unseen until that disc's next one, and a dead wire or a stall for
   up to two and a half lines. Until then it may keep a lock, but can't win one: that takes both
   discs' pulses at the end of the fifth picture.
4. Each completed turn has exactly one line for each hole, wherever the disc starts and however fast
   or slowly it turns.
5. With reasonable motors, the rolling picture comes to rest the right way up, wherever the two discs
   start, and with no drag or dropout it's locked from 100 pictures' time on.
   - The exception: discs of up to 120 holes have the gentle servo. At 120, the worst reasonable motors
     lose the lock about once in 500 million lines, for six pictures.
6. The template puts every hole where the kit says, and a disc that can't be drilled is refused.
7. A set of any size that a toy could have runs faster than real time, however it's drilled.
8. Drilling changes only the picture, never the lock or the turns. The timing holes, the mask, the
   silhouettes and the template stay as planned.
9. Each line is drawn where `inspect` says, so equal misses on both discs never displace the scene.
10. `inspect` calls a line poor whenever the mask hides its whole path.
11. With steady, reasonable motors and no drag, a set that was locked holds the camera's speed to
    within 2% on a dead wire, however that crackled first. If it was pulling the picture in as the wire
    died, the pull dies away within 50 lines.

## Other rules

### The discs
- Lines run from bottom to top. The first hole's is on the right, if the spiral runs inward.
- The receiver's sensor sees the same ring of timing holes that makes the camera's sync pulses, so one
  template serves for both discs.
- The window shrinks to suit unevenly spaced holes, so that two holes' centers are never in it
  together, if they're drilled as planned. The edges of two wide holes can be.
- A disc is refused if two holes touch, if their paths overlap by more than half a hole, if a hole
  reaches the rim, or if the timing holes don't fit between the spindle and the window, or would be
  under 0.001 mm across.

### The motors and the servo
- These motors are "reasonable". Many others lock too.
  - The camera's error is within 5%, and the receiver's within 20%.
  - Neither lag is longer than 25 pictures or 2,000 lines. If the motors are steady, a heavier
    receiver locks too, at most four lags later. It may be too slow to follow a camera that wobbles.
  - The camera wobbles by up to 0.2% and jitters by up to 1%, and the receiver by up to 1% and 2%.
  - A motor whose lag is under 50 lines doesn't wobble or jitter, since nothing would smooth that out.
    So the harbor with a receiver lag of 0 isn't reasonable: its picture shakes, and gets no lock.
- The servo's gain is set once, for the rated speed and the lag of the receiver's own motor. It's
  never told a speed, an angle or a motor's faults. With over 120 holes and a lag of up to 2,000 lines,
  it holds a lined-up picture more firmly.
- The servo can at most double its motor's drive, and has no brake. A set whose motor is too weak, or
  wobbles too fast for its line rate, doesn't hold a lock. With a camera 30% or more slow and a much
  stronger receiver, it may hunt for ever. Those are results, so the run exits with 0.
- The camera is already at speed when the receiver is switched on, with nothing drawn. If the
  receiver's disc starts partway through a line, only the rest of that line is drawn.
- Drags and dropouts are looked at once in each line's time at the rated speed, counting from 0
  seconds, and then hold until the next look. So one that falls between two looks does nothing, and
  one that covers a look lasts for at least a line's time.
- Jitter has a fixed seed, so a kit always gives the same run.

### The signal
- A sync pulse should last a sixteenth of a line, at the speed that the pulses' starts give. One with
  under 60% of that is a misfit. It ends the lock, and the five pictures start again. So does one that
  has lost its start and ends before the sensor's begins, or that's cut at both ends to a wrong length.
  Wobble and jitter that add up to about 60% or more can make a misfit even on a live wire.
- A disc that gives no pulse for 131,072 lines' time at the rated speed counts as stopped.
- Without a signal, the lamp is dark and the receiver holds the camera's last known speed. After a
  lock, one lost pulse makes it hold that speed, and stop pulling the picture in, until twelve good
  pulses have come in a row. Before any lock, or once the camera has lurched since the last, it
  believes every pulse.

### What's shown and saved
- A line lingers in the viewer's eye for one and a half pictures, and has faded after three.
- A window that's too thin for the screen's pixels or characters is drawn a little over one thick.
- `--turns` prints the lines that the disc has finished since it was last at its zero mark. Its offset
  is the discs' true one, which the receiver isn't told.
- `watch` redraws, status and all, when a turn ends, or after one and a half pictures if none does.
  A film shows each frame during the time that led up to it. Both show at most 50 frames a second, and
  drop the rest.
- `watch` fits each frame to the terminal as it is then, and a status that's too wide loses its start.
  Into a pipe or a file, it draws for 80 by 24. It uses plain characters unless the terminal has at
  least 256 colors.
- `--gif` takes a file or /dev/null, and refuses a pipe.
- An output file is saved whole or not at all, and never over the kit. A film that's stopped by
  Ctrl-C or a closed pipe is thrown away. After a kill, its hidden file stays until it's next saved.

### Drilling
- A drilling is refused for a hole that's listed twice or isn't on the disc. How early or late a hole
  may be is measured at its planned radius, and holds even if it's plugged.
- An open hole that just touches the rim or another open one isn't clear of it, nor is one that reaches
  in as far as the timing holes' outer edges. Paths may overlap by any amount.
- The plan is checked first, then the camera's drilling, then the receiver's. The first flaw is named.
- A scattered hole's draws depend only on the seed and the hole's number.
- A drilling in which no hole misses is the same as none.
- A line's "light" is its brightness, and not the total across its width. So a line that `inspect`
  gives 100% is as bright in its middle as a perfect one, however wide it is. Light is only limited on
  the screen, so a large hole on one disc makes up for a small one on the other, but a line over 100%
  is no brighter than the screen's brightest.
- A wider camera hole blurs more. What it sees outside the mask's window is dark, though `inspect`'s
  light and stripe both ignore that.
- What an early or late camera hole sees during a sync pulse, or the missing one, isn't sent. A
  receiver hole is dark at those times of its own disc, so a locked set doesn't mix up two lines.
- While the picture rolls, a camera hole's area goes with the line that's sent, and a receiver hole's
  with the line that's drawn.
- If any hole misses, a pixel or a character that's wider than a line averages all the lines in it.
  With perfect discs it shows the two that are nearest its middle.
