// How the shoot is going, and the ways out of a bad one.
import icons { Icon }
import ../address
import ../hints
import ../rules/words
import ../studio

pub view Cuts() {
  live is_blank = address.film.frames.is_empty()

  <div class="cuts">
    <p role="status" class.urgent={hints.current is not none or not address.film.can_shoot()}>
      if hints.current is some(hint) {
        {words.advice(hint)}
      } else {
        {words.standing(address.film)}
      }
    </p>
    <button type="button" class="ghost small" disabled={@is_blank} on.click={studio.undo()}>
      <Icon name={icons.undo_2}/> "Undo"
    </button>
    <button type="button" class="ghost small" disabled={@is_blank} on.click={studio.cut_to(0)}>
      <Icon name={icons.rotate_ccw}/> "Retake"
    </button>
    <button
      type="button"
      class="ghost small"
      disabled={address.film.is_finished()}
      on.click={hints.ask()}
    >
      <Icon name={icons.lightbulb}/> "Hint"
    </button>
  </div>
}
