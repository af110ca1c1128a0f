// The light that each scent is drawn in.
import shading { Rgb, rgb }
import ../scent { Scent }

pub table of_steam(scent: Scent) -> Rgb {
  :violet      => rgb(0.36, 0.1, 1)
  :honeysuckle => rgb(1, 0.36, 0.05)
  :jasmine     => rgb(0.06, 0.7, 0.5)
}
