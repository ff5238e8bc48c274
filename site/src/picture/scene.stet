// Paints a whole frame, from the back to the front.
import browser
import ./brush { Pen }
import ./jellyfish { coat_of }
import ./layout { Layout, Point }
import ./motion { Motion, Sprite }
import ./quays
import ./sea

pub fn draw(pen: Pen, layout: Layout, pixel_ratio: F64, motion: Motion) {
  origin = layout.to_pixels(Point { x: 0.0, y: 0.0 })
  scale = layout.scale() * pixel_ratio
  pen.set_transform(scale, 0, 0, scale, origin.x * pixel_ratio, origin.y * pixel_ratio)
  pen.line_cap = :round
  pen.line_join = :round

  sea.draw(pen, layout, motion.hour, motion.time)
  quays.draw(pen, layout)
  for _, sprite in motion.sprites {
    at_sprite(
      pen,
      sprite,
      motion.time,
      beat => jellyfish.draw_trail(pen, coat_of(sprite.jelly), beat),
    )
  }

  for _, sprite in motion.sprites {
    at_sprite(
      pen,
      sprite,
      motion.time,
      beat => jellyfish.draw_bell(pen, sprite.jelly, coat_of(sprite.jelly), beat),
    )
  }
}

// Each jellyfish bobs to a beat of its own, which is passed to `paint`.
fn at_sprite(pen: Pen, sprite: Sprite, time: F64, paint: fn(F64)) {
  beat = 2.2 * time + 2.4 * F64(sprite.jelly.id)
  pen.save()
  pen.translate(sprite.at.x, sprite.at.y + 1.3 * beat.cos())
  pen.rotate(0.04 * (0.6 * beat).sin())
  pen.scale(sprite.size, sprite.size)
  paint(beat)
  pen.restore()
}
