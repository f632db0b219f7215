// The fur that trims the whole costume.
import browser
import math { tau }
import ./ink { Pen }
import ./space { Point, at, scatter }
import ./theme { Coat }

const wisps = 7

// Puts a tuft at each point, over a shadow of the same shape.
pub fn draw(pen: Pen, points: [Point], radius: F64, coat: Coat) {
  draw_tufts(pen, points, at(0.0, 0.3 * radius), radius, coat.fur_shade)
  draw_tufts(pen, points, at(0.0, 0.0), radius, coat.fur)
}

fn draw_tufts(pen: Pen, points: [Point], shift: Point, radius: F64, color: Str) {
  pen.fill_style = color
  pen.begin_path()
  for i, point in points {
    center = point + shift
    (twist, size) = (tau * scatter(i, 6), radius * (1.05 + 0.25 * scatter(i, 7)))
    pen.move_to(center.x + size * twist.cos(), center.y + size * twist.sin())
    for corner in 1..2 * wisps {
      angle = twist + tau * F64(corner) / F64(2 * wisps)
      reach = if corner % 2 == 0 { size } else { size * 0.74 }
      pen.line_to(center.x + reach * angle.cos(), center.y + reach * angle.sin())
    }
  }

  pen.fill()
}
