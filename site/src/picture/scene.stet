// Paints a whole frame, from the back to the front.
import browser
import ./brush { Pen }
import ./facts { Facts }
import ./layout { Point }
import ./motion { Motion }
import ./quays
import ./rescue
import ./sea
import ./shoal
import ./station
import ./streams
import ./town

pub fn draw(pen: Pen, pixel_ratio: F64, facts: Facts, motion: Motion) {
  layout = facts.layout
  origin = layout.to_pixels(Point { x: 0.0, y: 0.0 })
  scale = layout.scale() * pixel_ratio
  pen.set_transform(scale, 0, 0, scale, origin.x * pixel_ratio, origin.y * pixel_ratio)
  pen.line_cap = :round
  pen.line_join = :round

  sea.draw(pen, layout, motion.hour, motion.time)
  town.draw(pen, layout, motion)
  town.draw_signal(pen, layout, facts.night, motion.time)
  rescue.draw_boat(pen, layout, facts.night.bay.rescued, motion.time)
  streams.draw(pen, facts, motion)
  quays.draw(pen, layout)
  if facts.is_stormy { sea.draw_rain(pen, layout, motion.time) }
  station.draw(pen, layout, facts.night.bay, motion)
  streams.draw_forecast(pen, facts, motion)
  shoal.draw(pen, facts, motion)
  for flight in motion.flights { rescue.draw_flight(pen, layout, flight) }
}
