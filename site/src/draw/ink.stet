// Simple shapes for a canvas.
import browser
import math { tau }
import ./space { Point }

pub type Pen = CanvasRenderingContext2D

pub const gold = "#ffc94d"
pub const red = "#d92b2b"
pub const cream = "#fff6e0"
pub const black = "#1d1014"
pub const jade = "#5fe0b7"

pub fn disc(pen: Pen, center: Point, radius: F64, color: Str) {
  oval(pen, center, radius, radius, color)
}

pub fn oval(pen: Pen, center: Point, across: F64, down: F64, color: Str, turn: F64 = 0.0) {
  pen.fill_style = color
  pen.begin_path()
  pen.ellipse(center.x, center.y, across, down, turn, 0, tau)
  pen.fill()
}

pub fn ring(pen: Pen, center: Point, across: F64, down: F64, width: F64, color: Str) {
  pen.stroke_style = color
  pen.line_width = width
  pen.begin_path()
  pen.ellipse(center.x, center.y, across, down, 0, 0, tau)
  pen.stroke()
}

pub fn line(pen: Pen, points: [Point], width: F64, color: Str) {
  pen.stroke_style = color
  pen.line_width = width
  follow(pen, points)
  pen.stroke()
}

pub fn shape(pen: Pen, points: [Point], color: Str) {
  pen.fill_style = color
  follow(pen, points)
  pen.fill()
}

fn follow(pen: Pen, points: [Point]) {
  pen.begin_path()
  for point in points { pen.line_to(point.x, point.y) }
}

pub fn box(pen: Pen, corner: Point, width: F64, height: F64, color: Str) {
  pen.fill_style = color
  pen.fill_rect(corner.x, corner.y, width, height)
}

// A box whose colors run from its top to its bottom.
pub fn wash(pen: Pen, corner: Point, width: F64, height: F64, colors: [Str]) {
  gradient = pen.create_linear_gradient(0, corner.y, 0, corner.y + height)
  for i, color in colors {
    gradient.add_color_stop(F64(i) / F64(colors.size - 1), color)
  }

  pen.fill_style = gradient
  pen.fill_rect(corner.x, corner.y, width, height)
}

// The color has six hex digits, to which this adds an opacity.
pub fn glow(pen: Pen, center: Point, radius: F64, color: Str) {
  gradient = pen.create_radial_gradient(center.x, center.y, 0, center.x, center.y, radius)
  gradient.add_color_stop(0, "{color}70")
  gradient.add_color_stop(0.45, "{color}24")
  gradient.add_color_stop(1, "{color}00")
  pen.fill_style = gradient
  pen.fill_rect(center.x - radius, center.y - radius, 2.0 * radius, 2.0 * radius)
}

// Draws with the origin moved and turned.
pub fn placed(pen: Pen, origin: Point, turn: F64, draw: fn()) {
  pen.save()
  pen.translate(origin.x, origin.y)
  pen.rotate(turn)
  draw()
  pen.restore()
}

pub fn faded(pen: Pen, opacity: F64, draw: fn()) {
  pen.save()
  pen.global_alpha = pen.global_alpha * opacity.clamp(0.0, 1.0)
  draw()
  pen.restore()
}

// Centered words, with a dark edge that keeps them readable on anything.
pub fn words(pen: Pen, text: Str, center: Point, size: F64, color: Str) {
  pen.font = "bold {size}px system-ui, sans-serif"
  pen.text_align = :center
  pen.text_baseline = :middle
  pen.stroke_style = "{black}d0"
  pen.line_width = size / 4.0
  pen.stroke_text(text, center.x, center.y)
  pen.fill_style = color
  pen.fill_text(text, center.x, center.y)
}

// Fades a drawing as a whole, by way of a spare canvas, so that its parts still hide each other.
pub fn ghosted(pen: Pen, spare: HTMLCanvasElement, opacity: F64, draw: fn(Pen)) {
  layer = spare.get_context("2d") else return

  // Setting a canvas's size also wipes it.
  spare.width = pen.canvas.width
  spare.height = pen.canvas.height
  view = pen.get_transform()
  layer.set_transform(view.a, view.b, view.c, view.d, view.e, view.f)
  layer.line_cap = pen.line_cap
  layer.line_join = pen.line_join
  draw(layer)
  faded(pen, opacity, () => {
    pen.reset_transform()
    pen.draw_image(spare, 0, 0)
  })
}
