# televisor

A toy mechanical television. A camera scans moving silhouettes through a spinning disc of holes, and
a lamp behind a second disc draws them again. The motors disagree, so the picture rolls until the
receiver's servo finds the missing sync pulse and pulls it into place.

    stet build -o tmp/televisor
    tmp/televisor watch examples/harbor.json
    tmp/televisor run examples/harbor.json --gif tmp/harbor.gif
    tmp/televisor template examples/harbor.json -o tmp/disc.svg

- `watch` plays the set in the terminal, in real time.
- `run` goes at full speed, and prints each change of the lock and then the last picture. `--gif`
  films what the viewer sees, with a dot that's green during a lock. `--turns` lists every turn.
- `template` draws the discs at full size, with their timing holes and the mask's window.

The set is on for 15 seconds, or for `--seconds N`. In the harbor, someone touches the disc at 7:

       3.07 s  locked
       7.02 s  lock lost
      10.48 s  locked

It exits with 1 for a bad kit, and 2 for a bad command line or a file that can't be read or saved.

## A kit

A kit is a JSON file, in which only `disc` is required.

```json
{
  "disc": {
    "diameter_mm": 200, "spindle_mm": 8, "hole_mm": 1,
    "holes": {"count": 24, "first_radius_mm": 90, "last_radius_mm": 67}
  },
  "camera_motor": {"error_percent": 2},
  "receiver_motor": {"error_percent": -5, "wobble_percent": 1},
  "silhouettes": [{
    "poses": [[".#.", "###", ".#."], ["#.#", ".#.", "#.#"]],
    "height": 0.5,
    "route": [{"x": 0, "y": 0.5}, {"seconds": 2, "x": 1, "y": 0.5}]
  }]
}
```

| Field | Meaning | Default |
|-|-|-|
| `disc.holes` | A spiral, as above, or a list of `{"degrees", "radius_mm"}` in clockwise order, as in examples/walker.json. 3 to 1,000 holes | |
| `pictures_per_second` | The motors' rated speed, from 0.1 to 1,000 | 12.5 |
| `camera_start_degrees` | How far the camera's disc has turned when the receiver is switched on | 0 |
| `dropouts` | When the wire is dead, each as `{"from_seconds", "for_seconds"}` | none |
| **In a motor** | | |
| `error_percent` | How much too fast it runs, from -90 to 90 | 0 |
| `wobble_percent`, `wobble_hz` | A regular swing in its pull, of up to 50% | 0, 1 |
| `jitter_percent` | A random one, of up to 50% | 0 |
| `lag_seconds` | How long it takes to make 63% of a change in speed | 0.5 |
| `drags` | Fingers on the rim, each as `{"from_seconds", "for_seconds", "percent"}` | none |
| **In a silhouette** | | |
| `poses` | Drawings that are shown in turn, where `#` is dark and `.` is clear | |
| `poses_per_second` | How fast they change | 4 |
| `height` | A fraction of the picture's height | |
| `route` | Where its center is at each time, from 0 seconds. It repeats. The picture runs from (0, 0) at the top left to (1, 1) | |

An hour of the harbor takes about 4.5 seconds on one core, and filming it runs about 50 times as
fast as real time. Past some 300,000 lines a second (the harbor has 400), a set may fall behind.

## What's proved

- Each completed turn of the receiver's disc has exactly one line for each hole, in order, and no
  turn is skipped. What light is in those lines is only tested.
- Whenever the receiver claims a lock, the angles that it has worked out from the signal and from its
  sensor agree to a sixteenth of a line. Working them out from the pulses is only tested.
- The lock is claimed exactly when five whole pictures have been reported in line, and one report
  that they're out of line withdraws it. Spotting where each picture starts is only tested.
- No silhouette can imitate a sync pulse.
- No signal can crash the receiver's electronics or make them allocate memory. The compiler also
  checks that their step has no input but the signal and the sensor.

## What's only tested

- The servo pulls the picture in from twelve starts, and with light, heavy, weak and strong motors.
- Under generated drags and dropouts, the lock agrees with the discs' true angles.
- The precomputed hole paths give the same signal as plain trigonometry.
- The template's positions, the refusal of bad discs, the pictures, the GIF and the speed.

A kit's numbers are checked as it's read. Other arithmetic that isn't proved is checked as it runs.
