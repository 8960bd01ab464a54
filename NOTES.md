# Notes

## Open questions
- **How many pictures are "several", and how close is "lined up"?** Five whole pictures, with the two
  discs within a sixteenth of a line of each other all the way through.
- **May the servo be tuned for its motor?** It is. Its gain is set once, from the lag of the receiver's
  own motor, as a builder would set a trimmer. It's never told a speed, an angle or a motor's faults.
- **What does the disc sensor see?** A ring of timing holes, one for each line but the first. The
  same ring on the camera's disc makes the sync pulses, so one template serves for both discs.

## Rules that must always hold
1. The receiver doesn't cheat. It steers only from the signal and its own disc sensor.
2. It never says "locked" until five pictures in a row have lined up.
3. It stops saying "locked" as soon as it sees the picture slip, or the pulses stop.
4. Each completed turn has exactly one line for each hole, however fast or slowly the disc turns.
5. With reasonable motors, the rolling picture comes to rest the right way up, from any start.
6. The template puts every hole where the kit says, and a disc that can't be drilled is refused.
7. The set runs faster than real time.
