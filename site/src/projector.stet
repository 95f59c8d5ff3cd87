// Runs the loop.
import ./desk

pub var tick: Size = 0

pub live frame_number = @tick % desk.picture.cartoon.frame_count
pub live places = desk.picture.cartoon.frame(@frame_number, :lively)

task run {
  loop {
    await sleep(100ms)
    @tick += 1
  }
}
