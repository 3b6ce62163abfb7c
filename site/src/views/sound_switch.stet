import icons { Icon }
import ../sound

pub view SoundSwitch() {
  <button
    class="ghost icon"
    aria-label={if sound.is_on { "Turn sound off" } else { "Turn sound on" }}
    on.click={sound.toggle()}
  >
    <Icon name={if sound.is_on { icons.volume_2 } else { icons.volume_x }}/>
  </button>
}
