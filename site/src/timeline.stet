// The range over time, as a band that the claim's line runs through or past.
import locale
import ../../share/period { Period }
import ./history { Point }
import ./scale { Scale }
import ./times { period_text }

// Each point is a column that's one unit wide. `chosen` is the position of the one that's marked.
pub view Timeline(
  points: [Point],
  scale: Scale,
  claimed: Int,
  period: Period?,
  chosen: Int,
  on.choose: Int,
) {
  live is_one_day = day_of(points.first()) == day_of(points.last())
  live covered = if period is some(it) { history.covering(points, it) } else { none }

  <div class="timeline">
    <div class="chart" role="img" aria-label="The range over time, against the claim">
      if @covered is some((first, last)) {
        <div
          class="period"
          style.left="{F64(first) * 100.0 / F64(points.size)}%"
          style.width="{F64(last + 1 - first) * 100.0 / F64(points.size)}%"
        ></div>
      }
      for tick in scale.ticks() {
        <div class="level" style.bottom="{scale.percent(tick)}%">
          <span>{tick.with_commas()}</span>
        </div>
      }
      <svg viewBox="0 0 {points.size} 100" preserveAspectRatio="none">
        for i, point in points key i {
          <rect
            class.implausible={point.verdict is some(:too_high | :too_low)}
            class.unjudged={point.verdict is none}
            x={i}
            y={100.0 - scale.percent(point.range.high)}
            width="1"
            height={scale.percent(point.range.width())}
          />
        }
      </svg>
      <div class="claim" style.bottom="{scale.percent(claimed)}%"><span>"Claim"</span></div>
      <div class="cursor" style.left="{(F64(chosen) + 0.5) * 100.0 / F64(points.size)}%"></div>
    </div>
    <input
      type="range"
      aria-label="Time of the finding"
      aria-valuetext={time_of(points.get(chosen), @is_one_day)}
      min="0"
      max={points.size - 1}
      value={chosen}
      on.input={on.choose(value)}
    />
    <div class="ends">
      <span>{time_of(points.first(), @is_one_day)}</span>
      <span>{time_of(points.last(), @is_one_day)}</span>
    </div>
    if period is some(marked) {
      <p class="key">
        if @covered is none {
          "The period, {period_text(marked)}, is off this chart."
        } else {
          "Dashed lines mark the period, {period_text(marked)}."
        }
      </p>
    }
  </div>
}

fn day_of(point: Point?) -> Text? { point.map(it => locale.moment_date(it.at)) }

fn time_of(point: Point?, is_one_day: Bool) -> Text {
  at = point?.at else return ""
  if is_one_day { locale.moment_time(at) } else { locale.date_time(at, date_style: :month_and_day) }
}
