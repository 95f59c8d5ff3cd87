// The picture that's being worked on. An edit reaches it by way of `edits` and `history`, and
// another tab's change by way of `sharing`.
import ./sharing
import ./rules/picture { Picture }

pub var picture = Picture(sharing.stored_doodle())

// This counts the changes, so that nothing has to compare pictures to see that it's out of date.
pub var revision = 0

pub live is_blank = @picture.doodle.strokes.is_empty()

pub fn show(take next: Picture) {
  @picture = next
  @revision += 1
}
