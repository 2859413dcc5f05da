// Colors that can be mixed. Each part runs from 0 to 255.
pub data Color { red: F64, green: F64, blue: F64 }
pub Color is vector

pub fn hex(code: Int) -> Color {
  Color { red: F64(code >> 16), green: F64((code >> 8) & 255), blue: F64(code & 255) }
}

pub fn Color.mix(self, other: Color, share: F64) -> Color { self + (other - self) * share }

pub fn Color.css(self) -> Text { "rgb({@red.round()} {@green.round()} {@blue.round()})" }

pub const ink = "#24324d"
pub const paper = "#fffaf0"
pub const post_red = "#d3402f"
pub const post_blue = "#2a5b9e"
pub const post_green = "#24703f"
pub const amber = "#a3620a"

// Each layer has a color, which it keeps on the chart and in the sky.
pub const layer_colors: [Literal; 10] = [
  "#ff8a70", "#ffab5e", "#ffd058", "#e3e862", "#9fe87e",
  "#6fe8c0", "#7fe0f5", "#a9c4ff", "#d0b0ff", "#ffa8e0",
]
