// Asks for a homemade scene's new title.
import browser
import widgets/dialog
import ../renaming
import ../rules/design { longest_title, title_from }
import ../rules/homemade { Homemade }

pub view Rename(made: Homemade, on.close) {
  var typed: Text = made.design.title

  fn confirm() {
    renamed = made.retitled(title_from(@typed))

    // This dialog stays up meanwhile, so that nothing else can be chosen while the history moves.
    await renaming.rename(made, renamed)
    on.close()

    // The entry is drawn afresh under its new code, so the button that had the focus has gone.
    Window.focus("rename-{renamed.design.code()}")
  }

  <dialog.Dialog aria-label="Rename scene" on.close={on.close()}>
    <h2>"Rename scene"</h2>
    <form on.submit={await confirm()}>
      <label>
        "Title"
        <input
          autofocus
          placeholder="Untitled"
          value={@typed}
          on.mount={element.select()}
          on.input={@typed = value.first_chars(longest_title)}
        />
      </label>
      <footer>
        <button type="button" on.click={on.close()}>"Cancel"</button>
        <button class="primary">"Rename"</button>
      </footer>
    </form>
  </dialog.Dialog>
}
