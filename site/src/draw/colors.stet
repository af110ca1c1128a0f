// The light that each scent is drawn in.
import shading { Rgb, rgb }
import ../scent { Scent }

pub table of_steam(scent: Scent) -> Rgb {
  :violet      => rgb(0.36, 0.1, 1)
  :honeysuckle => rgb(1, 0.19, 0.08)
  :jasmine     => rgb(0.03, 0.48, 0.42)
}

// A moth's track is warm where it surges, and cools to the scent's own shade where it sweeps.
pub table of_surge(scent: Scent) -> Rgb {
  :violet      => rgb(1.4, 0.72, 0.25)
  :honeysuckle => rgb(1.3, 0.95, 0.25)
  :jasmine     => rgb(0.7, 1.1, 0.5)
}

pub table of_sweep(scent: Scent) -> Rgb {
  :violet      => rgb(0.7, 0.3, 1.05)
  :honeysuckle => rgb(1.2, 0.33, 0.16)
  :jasmine     => rgb(0.06, 0.65, 0.6)
}

pub const moonlit = rgb(0.3, 0.42, 0.8)
