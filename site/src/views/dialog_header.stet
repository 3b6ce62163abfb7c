// The top of a dialog: its heading, and the button that closes it.
import icons { Icon }
import ../overlay

pub view DialogHeader(children: view(), ...header) {
  <header ...>
    children()
    <button class="ghost icon" aria-label="Close" on.click={overlay.close()}>
      <Icon name={icons.x}/>
    </button>
  </header>
}
