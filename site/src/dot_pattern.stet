// A density as it would look from above, with a dot for each person in a patch of 3 by 3 meters.
import ../../share/density { Density }

const patch_area = 9
const golden_ratio = 1.618034

// With no density, the patch is hatched.
pub view DotPattern(density: Density?) {
  <svg viewBox="0 0 300 300" class.unknown={density is none} aria-hidden="true">
    if density is some(band) {
      for i, dot in dots(band) key i { <circle cx={dot.0} cy={dot.1} r="18"/> }
    }
  </svg>
}

// The middle of the band, in centimeters. Stepping by the golden ratio spreads any number of dots
// evenly, without lining them up in ranks.
fn dots(band: Density) -> List<(F64, F64)> {
  count = ((band.low + band.high) * patch_area).ceil_div(20)
  List.filled_by(count, i => {
    across = (F64(i) + 0.5) / F64(count)
    down = F64(i) * golden_ratio + 0.5
    (20.0 + across * 260.0, 20.0 + (down - down.floor()) * 260.0)
  })
}
