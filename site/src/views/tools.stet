// The buttons that aren't moves.
import icons { Icon }
import ../state/sheets

pub view Tools() {
  <div class="tools">
    <button
      class="ghost icon"
      aria-label="New night"
      data-tip="New night"
      on.click={sheets.open(:new_night)}
    >
      <Icon name={icons.moon_star}/>
    </button>
  </div>
}
