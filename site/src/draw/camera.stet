// Which part of the world is on the canvas.
import ../rules/show { Show }
import ./space { Place, Point, at, place_of }

// `corner` is the top left of the view. It and the size are in centimeters, and `scale` is the
// number of CSS pixels in one.
pub data Camera { corner: Point, width: F64, height: F64, scale: F64 }

// The least that the stage shows, in centimeters, and the share of its width that's left of the
// head. style.css repeats the last two as --centimeter and --head-x, to keep the advice, the gauges
// and the notice off the lion and its poles. So change them there too.
const least_width = 620.0
const least_height = 600.0
const head_share = 0.38

// Frames the lion on a canvas of that many CSS pixels, with room ahead of it for a great leap.
pub fn Camera.following(show: Show, time: Int, size: Point) -> Camera {
  scale = max(min(size.x / least_width, size.y / least_height), 0.01)
  (width, height) = (size.x / scale, size.y / scale)
  head = recent_place(show, time)
  corner = at(head.x - head_share * width, -175.0 - 0.65 * (head.height - 100.0) - height / 2.0)
  Camera { corner, width, height, scale }
}

// Averaging the last moments makes the camera glide, and needs no state that a replay would lack.
fn recent_place(show: Show, time: Int) -> Place {
  var sum = Place {}
  for i in 0..20 { sum += place_of(show.feet_at(time - 37 * i).head) }

  sum / 20.0
}

pub fn Camera.right(self) -> F64 { @corner.x + @width }
pub fn Camera.bottom(self) -> F64 { @corner.y + @height }

// The number and the x of each thing in view, in an endless row of them. A row whose `pace` is
// under 1 slides by more slowly than the poles, and so looks further off.
pub fn Camera.row(self, spacing: F64, pace: F64) -> List<(Int, F64)> {
  first = (@corner.x * pace / spacing).floor().to_int_clamped() - 1
  count = (@width / spacing).to_int_clamped(0, 1000) + 4
  List.filled_by(count, i => (first + i, F64(first + i) * spacing + @corner.x * (1.0 - pace)))
}

// How tall words should be, in centimeters, so that they can still be read on a phone.
pub fn Camera.text_size(self) -> F64 { max(13.0, 13.0 / @scale) }
