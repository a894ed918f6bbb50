// The colors of the chart and the road. They're drawn on a dark ground whatever the terminal's is.
import extra/tui { Color, Style }
import ./driving { Speed, mph }

pub const ground: Color = :numbered(233)

pub const faint = Style { color: :numbered(240), background: ground }
pub const label = Style { color: :numbered(248), background: ground }
pub const chosen = Style { color: :numbered(231), background: ground, bold: true }
pub const trail = Style { color: :numbered(213), background: ground, bold: true }
pub const radio = Style { color: :numbered(51), background: ground, bold: true }

// How well traffic is moving, with a bright color for the past and a dim one for the future.
pub table Pace | label: Str | bright: u8 | dim: u8 {
  cruising     | "cruising" | 77         | 28
  slowed       | "slowed"   | 226        | 100
  crawling     | "crawling" | 208        | 130
  stopped      | "stopped"  | 196        | 88
}

pub fn pace_of(speed: Speed) -> Pace {
  if speed == 0 { return :stopped }
  if speed < 20 * mph { return :crawling }
  if speed < 45 * mph { :slowed } else { :cruising }
}

// A standstill is a solid block, so that it shows without color too.
pub fn Pace.style(self, is_dim: Bool = false) -> Style {
  color = if is_dim { @dim } else { @bright }
  Style { color: :numbered(color), background: ground, reverse: self == :stopped }
}
