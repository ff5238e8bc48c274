// All the jellyfish, and the line that's traced through them.
import browser
import ./brush { Pen, color, outline, trace_line }
import ./facts { Facts }
import ./jellyfish { Coat, draw_bell, draw_letter, draw_trail }
import ./motion { Motion, Sprite }
import ../rules/jelly { Jelly }

pub fn draw(pen: Pen, facts: Facts, motion: Motion) {
  each_sprite(pen, motion, (jelly, beat) => draw_trail(pen, coat_for(jelly, facts), beat))
  each_sprite(pen, motion, (jelly, beat) => draw_bell(pen, coat_for(jelly, facts), beat))
  draw_chain(pen, facts, motion)
  each_sprite(pen, motion, (jelly, _) => draw_letter(pen, jelly))
}

fn coat_for(jelly: Jelly, facts: Facts) -> Coat {
  if facts.traced.has(jelly) { chain_coat(facts) } else { jellyfish.coat_of(jelly) }
}

fn chain_coat(facts: Facts) -> Coat {
  if facts.is_word { :in_word } else { :traced }
}

// Each link stops short of the letters that it joins.
fn draw_chain(pen: Pen, facts: Facts, motion: Motion) {
  places = facts.traced.filter_map(jelly => motion.sprites.get(jelly.id)?.at)
  for i in 1..places.size {
    trace_line(pen, [0.4, 0.6].map(fraction => places[i - 1].toward(places[i], fraction)))
    outline(pen, color(chain_coat(facts).rim).css(), 17.0)
    outline(pen, color(chain_coat(facts).light).css(), 12.0)
  }
}

// Calls `paint` with the pen moved to each jellyfish, which bobs to a beat of its own.
fn each_sprite(pen: Pen, motion: Motion, paint: fn(Jelly, F64)) {
  for _, sprite in motion.sprites {
    beat = 2.2 * motion.time + 2.4 * F64(sprite.jelly.id)
    pen.save()
    pen.translate(sprite.at.x, sprite.at.y + 1.3 * beat.cos())
    pen.rotate(0.04 * (0.6 * beat).sin())
    pen.scale(sprite.size, sprite.size)
    paint(sprite.jelly, beat)
    pen.restore()
  }
}
