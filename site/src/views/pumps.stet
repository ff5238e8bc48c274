// The pumps are painted on the canvas, and these buttons lie over them.
import ../picture/layout { Layout, Point, lane_width, lane_x, pump_y }
import ../rules/districts
import ../rules/grid { lane_count }
import ../state/game
import ../state/keys
import ../state/selection

pub view Pumps(layout: Layout) {
  <div role="group" aria-label="Pumps">
    for lane in 0..lane_count {
      corner = layout.to_pixels(Point { x: lane_x(lane) - lane_width / 2.0, y: pump_y - 30.0 })
      <button
        class="plain pump"
        aria-label="Shut pump {lane + 1}"
        aria-pressed={game.night.bay.is_shut[lane]}
        data-tip="Lights {districts.lit_by(lane).title}"
        disabled={game.is_over}
        style.left="{corner.x}px"
        style.top="{corner.y}px"
        style.width="{lane_width * layout.scale()}px"
        style.height="{78.0 * layout.scale()}px"
        on.click={
          selection.switch_pump(lane)
          keys.focus_bay_unless_keyed(event)
        }
      ></button>
    }
  </div>
}
