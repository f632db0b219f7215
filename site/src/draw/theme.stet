// Each drum has its own hour of the night, and its own lion.
import ../rules/design { Drum }

pub data Sky {
  top: Literal,
  middle: Literal,
  horizon: Literal,
  hills: Literal,
  town: Literal,
  moon_size: F64,
}

pub table sky_of(drum: Drum) -> Sky {
  :slow   => Sky { top: "#1b1140", middle: "#56245e", horizon: "#e8734a", hills: "#6b2f5c", town: "#33173f", moon_size: 24.0 }
  :medium => Sky { top: "#061b33", middle: "#0f4660", horizon: "#4fa8a0", hills: "#19586b", town: "#0b2a40", moon_size: 34.0 }
  :fast   => Sky { top: "#07081f", middle: "#1b1d52", horizon: "#57509e", hills: "#2b2b6b", town: "#14143a", moon_size: 72.0 }
}

// `shade` is the cloth's darker tone, and `fur_shade` the fur's.
pub data Coat { cloth: Literal, shade: Literal, trim: Literal, fur: Literal, fur_shade: Literal }

pub table coat_of(drum: Drum) -> Coat {
  :slow   => Coat { cloth: "#ffc21f", shade: "#ee8a12", trim: "#d92b2b", fur: "#fff8e8", fur_shade: "#e5c9a0" }
  :medium => Coat { cloth: "#e8352b", shade: "#a81824", trim: "#ffc94d", fur: "#fff8e8", fur_shade: "#e3bfae" }
  :fast   => Coat { cloth: "#8fd3f4", shade: "#4a8fd6", trim: "#e0457b", fur: "#ffffff", fur_shade: "#c3cbea" }
}
