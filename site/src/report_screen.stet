// What the desk publishes: the peak, and the finding at a chosen time, with workings and a method.
import locale
import ../../share/density { Density }
import ../../share/field_log { FieldLog }
import ../../share/reading { recent_minutes }
import ../../src/events
import ./dot_pattern { DotPattern }
import ./event_layout { EventLayout }
import ./hearing { server_time }
import ./history
import ./past_log { log_behind_chart }
import ./peak_report { PeakReport }
import ./quote { NoQuote, Quote }
import ./scale { Scale }
import ./statement { statement }
import ./timeline { Timeline }
import ./workings { Workings }

view ReportScreen(id: Text) at "/events/{id}/report" in EventLayout {
  live log = await Server.events.one(id)
  live stamp = await Server.events.stamp(id)
  live server = server_time(@stamp)
  live time = @server.for_log(@log)
  live now = @time.now
  live points = history.points(@log, @now)

  // With no time picked, the report follows the latest.
  var picked: Moment? = none
  live chosen = @points.find_last_where(it => it.at <= (@picked else it.at)) else 0

  if @log.period is some(period) {
    <PeakReport log={@log} period={period} time={@time}/>
  } else {
    <p class="muted">
      "To judge the claim against the crowd's peak, an editor can "
      if @log.is_closed() { "reopen the log and " }
      "set its period on Set up."
    </p>
  }
  if @points.get(@chosen) is some(point) {
    at = min(@picked else point.at, @now)  // The chart may no longer have a point at that time.
    then = log_behind_chart(@log, at, @now)
    finding = then.finding(at)
    if @log.period is none {
      <MinuteFinding log={then} at={at} heard={@time.heard}/>
    }
    <section class="stack">
      <hgroup>
        <h2>"The range over time"</h2>
        <p>
          if finding.verdict() is not none { "It's red where the claim lay outside it. " }
          "Slide to report on an earlier time."
        </p>
      </hgroup>
      <Timeline
        points={@points}
        scale={Scale(finding)}
        claimed={@log.details.claimed}
        period={@log.peak_period()}
        chosen={@chosen}
        on.choose={@picked = if value < @points.size - 1 { @points[value].at } else { none }}
      />
      if @log.period is not none {
        <MinuteFinding log={then} at={at} heard={@time.heard}/>
      }
    </section>
    <section class="stack">
      <h2>"Workings at {locale.moment_time(at)}"</h2>
      <Workings log={then} at={at}/>
    </section>
  } else if @log.readings.is_empty() {
    <p class="empty">"The report begins with the first reading."</p>
  } else {
    <p class="empty">"Every reading has been withdrawn, so there's nothing to report."</p>
  }
  <Method/>
}

// `log` is as it stood at that time.
view MinuteFinding(log: FieldLog, at: Moment, heard: Moment?) {
  <div class="minute stack">
    if statement(log, at, heard) is some(quoted) {
      <Quote statement={quoted} button="Copy the finding"/>
    } else {
      <NoQuote finding={log.reported_finding(at, heard)}/>
    }
    <p class="muted">"One minute may not be the peak."</p>
  </div>
}

view Method() {
  <section class="stack">
    <h2>"Method"</h2>
    <p>
      "Each zone's area is multiplied by the band that a checker last matched to it, in people to a square meter. A reading counts for {recent_minutes} minutes, and a zone without one counts as anything from empty to packed. Withdrawn readings are left out throughout."
    </p>
    <p>
      "The peak takes the range at every instant of the claim's period, and runs from the highest of its low ends to the highest of its high ends. So zones' busiest moments are never added together, and any gap in a zone's readings allows for packed. It's the most people who were there at once, and doesn't count everyone who came and went."
    </p>
    <p>
      "A finding rounds its low end down and its high end up to two significant figures, keeping more only where the range would otherwise reach a claim that lies outside it."
    </p>
    <ul class="bands">
      for density in Density.all {
        <li>
          <DotPattern density={density}/>
          <strong>{density.label}</strong>
          "{density.band_text()} per m²"
        </li>
      }
    </ul>
  </section>
}
