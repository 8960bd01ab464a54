# Notes

## Open questions
- **How many pictures are "several", and how close is "lined up"?** Five whole pictures, with the two
  discs within a sixteenth of a line of each other all the way through.
- **May the servo be tuned for its motor?** It is. Its gain is set once, from the lag of the receiver's
  own motor, as a builder would set a trimmer. It's never told a speed, an angle or a motor's faults.
- **What does the disc sensor see?** A ring of timing holes, one for each line but the first. The
  same ring on the camera's disc makes the sync pulses, so one template serves for both discs.
- **Which motors are "reasonable"?** These, which were found by trial. Many others lock too.
  - The camera's error is within 5%, and the receiver's within 20%.
  - Neither lag is longer than 25 pictures or 2,000 lines. If the motors are steady, a heavier
    receiver locks too, at most four lags later. It may be too slow to follow a camera that wobbles.
  - The camera wobbles by up to 0.2% and jitters by up to 1%, and the receiver by up to 1% and 2%.
  - A motor whose lag is under 50 lines doesn't wobble or jitter, since nothing would smooth that out.
    So the harbor with a receiver lag of 0 isn't reasonable: its picture shakes, and gets no lock.
- **Should the servo follow a very slow camera?** It's tuned for the rated speed. With a camera 30% or
  more slow and a much stronger receiver, it may hunt for ever. Scaling its gains to the measured
  speed might cure that, but they'd no longer be set once.
- **How soon must a lock be withdrawn?** Within two and a half lines, which is under one picture.
  Treating a pulse that the other disc doesn't answer as a slip would cut that to just over one line,
  or two across the missing pulse.
- **Should the receiver check how long a pulse lasts?** It only times their starts. So dropouts that
  remove exactly every other pulse, with an odd number of holes, pass for a camera at half speed, and
  it locks onto that.
- **Should a very short drag or dropout count?** They're looked at once in each line's time at the
  rated speed, counting from 0 seconds, and then hold until the next look. So one that falls between
  two looks does nothing, and one that covers a look lasts for at least a line's time.

## Rules that must always hold
1. The receiver doesn't cheat. It steers only from the signal and its own disc sensor.
2. It never says "locked" until five pictures in a row have lined up.
3. It stops saying "locked" as soon as it sees the picture slip, or the pulses stop.
4. Each completed turn has exactly one line for each hole, however fast or slowly the disc turns.
5. With reasonable motors, the rolling picture comes to rest the right way up, from any start, and is
   locked within 100 pictures' time.
6. The template puts every hole where the kit says, and a disc that can't be drilled is refused.
7. A set of any size that a toy could have runs faster than real time.

## Other rules
- The camera is already at speed when the receiver is switched on, at rest and at its zero mark.
- Lines run from bottom to top. The first hole's is on the right, if the spiral runs inward.
- A hole may be up to a quarter of a line from its evenly spaced angle. The window shrinks to suit,
  so that two holes are never in it together.
- A disc is refused if two holes touch, if their paths overlap by more than half a hole, if a hole
  reaches the rim, or if the timing holes don't fit between the spindle and the window, or would be
  under 0.001 mm across.
- The receiver only learns from pulses, so it can take two and a half lines to notice a dead wire or
  a sudden stall, and a sudden slip goes unseen until that disc's next pulse. Until then it may keep
  a lock, but can't win one: that takes both discs' pulses at the end of the fifth picture.
- A disc that gives no pulse for 131,072 lines' time at the rated speed counts as stopped.
- Without a signal, the lamp is dark and the receiver holds the camera's last known speed.
- The servo can at most double its motor's drive, and has no brake. A set whose motor is too weak, or
  wobbles too fast for its line rate, doesn't hold a lock. That's a result, so the run exits with 0.
- A line lingers in the viewer's eye for one and a half pictures, and has faded after three.
- `--turns` prints the lines that the disc has finished since the turn before. Its offset is the
  discs' true one, which the receiver isn't told.
- Jitter has a fixed seed, so a kit always gives the same run.
- `watch` and `--gif` show at most 50 frames a second, and drop the rest. `watch` draws in plain
  characters unless the terminal has at least 256 colors.
- `watch` redraws, status and all, when a turn ends, or after one and a half pictures if none does.
  A film shows each frame during the time that led up to it.
- `--gif` takes a file or /dev/null, and refuses a pipe.
- An output file is saved whole or not at all, and never over the kit. A film that's stopped by
  Ctrl-C or a closed pipe is thrown away. After a kill, its hidden file stays until it's next saved.
- A window that's too thin for the screen's pixels or characters is drawn a little over one thick.
