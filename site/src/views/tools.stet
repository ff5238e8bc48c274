// The buttons that aren't moves.
import icons { Icon }
import ../state/sheets
import ../state/sound

pub view Tools() {
  <div class="tools">
    <Tool label="How to play" icon={icons.circle_question_mark} on.press={sheets.open(:help)}/>
    <Tool label="New night" icon={icons.moon_star} on.press={sheets.open(:new_night)}/>
    <button
      class="ghost"
      aria-label={if sound.is_muted { "Unmute" } else { "Mute" }}
      on.click={sound.switch_mute()}
    >
      <Icon name={if sound.is_muted { icons.volume_x } else { icons.volume_2 }}/>
    </button>
  </div>
}

// There's only room for the label on a wide screen.
view Tool(label: Str, icon: icons.Drawing, on.press) {
  <button class="ghost" aria-label={label} on.click={on.press()}>
    <Icon name={icon}/><span>{label}</span>
  </button>
}
