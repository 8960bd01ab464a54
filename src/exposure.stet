// Works out what the viewer sees, from a record of how the discs moved. The light has no effect on
// the steering, so none of it is traced until somebody looks.
import ./camera { Camera, Reaches }
import ./raster { Line, Raster }
import ./rotor { Spin }
import ./standard { HoleCount, Ticks, black_level, step_length, steps_per_line, ticks_per_line }
import ./strip { Strip, item_length }

// The camera's end of the wire, as a beat starts.
pub data CameraBeat { spin: Spin, is_wire_dead: Bool, line_began: Int }

// Whether the wire is at the sync level, at one tick of this beat.
pub spec fn CameraBeat.is_sync(self, holes: HoleCount, tick: Int) -> Bool {
  not @is_wire_dead and @spin.line < holes and @spin.rotor(holes).is_lit_after(@spin.speed(), tick)
}

// That needs no light to be traced: whatever is on the stage, it says just when the camera's signal
// is blacker than black.
pub proof fn sync_is_the_signals(
  camera: Camera,
  now: F64,
  reaches: Reaches,
  beat: CameraBeat,
  holes: HoleCount,
  tick: Ticks,
) {
  require beat.spin.line < holes

  spec rotor = beat.spin.rotor(holes).after(beat.spin.speed(), tick)
  claim if camera.scan(rotor.line, now, reaches) returns signal {
    beat.is_sync(holes, tick) == (signal[rotor.step()] < black_level and not beat.is_wire_dead)
  }
}

pub data Beat { tick: Int, camera: CameraBeat, own: Spin }

// The beats that made all the light that can be seen at `tick`, in order. It may leave out those in
// which the receiver's disc stayed within one step.
pub data Exposure { holes: HoleCount, ticks_per_second: F64, tick: Int, beats: List<Beat> }

// The lamp's brightness at each step of the camera's line that began at one tick.
type Lamp {
  reaches: Reaches,
  ticks_per_second: F64,
  line_began: Int? = none,
  line: Strip = strip.dark,
}

// Sets the brightness at each of a beat's first `ticks`.
inline fn Lamp.shine(
  edit self,
  camera: Camera,
  beat: Beat,
  holes: HoleCount,
  ticks: Ticks,
  edit out: Strip,
) {
  if beat.camera.is_wire_dead {
    out = strip.dark
    return
  }

  speed = beat.camera.spin.speed()
  var rotor = beat.camera.spin.rotor(holes), line_began = beat.camera.line_began, done = 0
  while done < ticks {
    if @line_began != line_began {
      @line_began = line_began
      signal = camera.scan(rotor.line, F64(line_began) / @ticks_per_second, @reaches)

      // A sync pulse leaves it dark.
      for step in 0..steps_per_line { @line[step] = signal[step].saturating_sub(black_level) }
    }

    (count, scale) = (rotor.ticks_in_line(speed, ticks - done), item_length / step_length)
    strip.resample(@line, rotor.angle_in_line * scale, speed * scale, edit out, done, count)
    _ = rotor.advance(speed, count)
    done += count
    line_began = beat.tick + done
  }
}

// The finished lines of the turn that's under way, and the lines of the one before it. Those that
// can no longer be seen may be left dark.
pub simd fn Exposure.lines(self, camera: Camera) -> (List<Line>, List<Line>) {
  first = @beats.first() else return ([], [])
  (start, end) = (F64(first.camera.line_began) / @ticks_per_second, F64(@tick) / @ticks_per_second)
  var lamp = Lamp { reaches: camera.reaches(start, end), ticks_per_second: @ticks_per_second }
  var raster = Raster(first.own.rotor(@holes)), last_turn = List<Line>(), lamps = strip.dark
  for beat in @beats {
    crept = beat.own.rotor(@holes).angle_in_line - raster.rotor.angle_in_line
    if crept != 0 { _ = raster.sweep(crept, lamps, 0, 1, beat.tick) }

    (ticks, speed) = (min(@tick - beat.tick, ticks_per_line), beat.own.speed())
    lamp.shine(camera, beat, @holes, ticks, edit lamps)
    var done = 0
    while done < ticks {
      count = raster.rotor.ticks_in_line(speed, ticks - done)
      end_tick = beat.tick + done + count
      if raster.sweep(speed, lamps, done, count, end_tick) is some(turn) { last_turn = turn }
      done += count
    }
  }

  (raster.into_lines(), last_turn)
}

// For each step of those lines, the gain of the camera's hole whose line was being sent. That's
// another hole's while the picture rolls.
fn Exposure.gains_by_step(self, hole_gains: [F32]) -> List<F32> {
  var gains = List.filled(@holes * steps_per_line, F32(0.0)), line = [F32(0.0); steps_per_line]
  for beat in @beats {
    var sender = beat.camera.spin.rotor(@holes), own = beat.own.rotor(@holes)
    for _ in 0..min(@tick - beat.tick, ticks_per_line) {
      (hole, gain) = (own.line, hole_gains[sender.line])
      var from = own.step()
      if own.advance(beat.own.speed()) {
        line[from..].fill(gain)
        gains.chunk(hole, steps_per_line).copy_from(line)
        from = 0
      }

      for step in from..own.step() { line[step] = gain }
      _ = sender.advance(beat.camera.spin.speed())
    }
  }

  gains
}

// The light at each step of a turn, and what to multiply it by if the camera has gains. They're
// kept apart so that neither a wide hole's light nor a narrow one's has to fit in a byte.
pub data Afterimage { light: List<u8>, gains: List<F32>? = none }

// The light that lingers in the viewer's eye. It lasts a little over one picture's time and then
// fades, so a slow disc shows only a band of lines.
pub simd fn Exposure.afterimage(self, camera: Camera) -> Afterimage {
  picture_ticks = @holes * ticks_per_line
  (gone_after, fade_ticks) = (picture_ticks * 3, picture_ticks * 3 / 2)
  (this_turn, last_turn) = @lines(camera)
  var light = List.filled(@holes * steps_per_line, u8(0))
  for hole in 0..@holes {
    line = this_turn.get(hole) else last_turn.get(hole) else continue
    ticks_left = line.finished_tick + gone_after - @tick
    strength = u16((ticks_left * 256 / fade_ticks).clamp(0, 256))
    edit seen = light.chunk(hole, steps_per_line)
    for step in 0..steps_per_line { seen[step] = u8(u16(line.light[step]) * strength / 256) }
  }

  Afterimage { light, gains: camera.gains.map(gains => @gains_by_step(gains)) }
}
