// Runs the loop, and keeps the settings for how it moves.
import json { Json }
import storage
import ./desk
import ./rules/cartoon { Energy }
import ./rules/point { Point }

// A GIF counts time in hundredths of a second, so these are all whole hundredths.
pub table Speed | label: Str | frame_time: Duration {
  slow          | "Slow"     | 160ms
  steady        | "Steady"   | 100ms
  quick         | "Quick"    | 60ms
}

data Motion { energy: Energy = :lively, speed: Speed = :steady }
Motion is Json

live motion = storage.slot("motion", Motion {})

pub live energy = @motion.value.energy
pub live speed = @motion.value.speed

pub var is_playing = not Window.matches_media("(prefers-reduced-motion: reduce)")
pub var tick: Size = 0

pub live frame_count = desk.picture.cartoon.frame_count
pub live frame_number = @tick % @frame_count

// The frames of one picture at one energy. A large solid patch takes as long to trace as a frame
// is shown for, so each is traced only once.
data Reel { revision: Int, energy: Energy, frames: Map<Size, List<Point>> = Map() }

var reel = Reel { revision: 0, energy: :lively }

// Where each knot is in one frame.
pub fn places_in(number: Size) -> List<Point> {
  if @reel.revision != desk.revision or @reel.energy != @energy {
    @reel = Reel { revision: desk.revision, energy: @energy }
  }

  if @reel.frames.get(number) is some(places) { return places }
  places = desk.picture.cartoon.frame(number, @energy)
  @reel.frames[number] = places
  places
}

pub fn set_energy(choice: Energy) { @motion.change(it => it.energy = choice) }
pub fn set_speed(choice: Speed) { @motion.change(it => it.speed = choice) }
pub fn play_or_pause() { @is_playing = not @is_playing }

pub fn hold_on(number: Size) {
  @is_playing = false
  @tick = number
}

task run {
  run while @is_playing

  loop {
    await sleep(@speed.frame_time)
    @tick += 1
  }
}
