// The first screen, which lists the events.
import icons { Icon }
import router
import ../../share/field_log { FieldLog, LogTime }
import ../../share/peak { Peak }
import ../../src/account
import ../../src/events
import ../../src/sample
import ./event_forms { NewEventDialog }
import ./event_layout { StageBadge }
import ./hearing { server_time }
import ./layout { Shell }
import ./range_bar { RangeBar }
import ./times { period_text }

view EventsScreen(before: Text? = none) at "/" in Shell {
  live page = await Server.events.list(before)
  live is_editor = await Server.account.is_editor()
  live stamp = await Server.events.page_stamp(before)
  live server = server_time(@stamp)
  var is_adding = false

  <title>"Events"</title>
  <main class="flow">
    <header>
      <h1>"Events"</h1>
      if @is_editor {
        <button
          on.click={
            id = await Server.sample.load()
            router.push("/events/{id}")
          }
        >
          "Load a practice event"
        </button>
        <button class="primary" on.click={@is_adding = true}>
          <Icon name={icons.plus}/>"New event"
        </button>
      }
    </header>
    if @page.summaries.is_empty() {
      <div class="empty">
        <h2>"No claims to check yet"</h2>
        <p>"An event appears here as soon as an editor sets it up."</p>
      </div>
    }
    <ul class="events">
      for i, summary in @page.summaries key summary.id {
        <EventCard summary={summary} peak={@page.peaks[i]} time={@server.for_log(summary)}/>
      }
    </ul>
    <nav class="row" aria-label="More events">
      if before is not none { <a class="button" href="/">"Newest events"</a> }
      if @page.next is some(next) {
        <a class="button end" href="/?before={next}">"Older events"</a>
      }
    </nav>
    if @is_adding { <NewEventDialog on.close={@is_adding = false}/> }
  </main>
}

view EventCard(summary: FieldLog, peak: Peak?, time: LogTime) {
  <li>
    <a href="/events/{summary.id}" aria-label={summary.details.title}>
      <hgroup>
        <h2>{summary.details.title}</h2>
        <p class="row">{summary.details.place} <StageBadge stage={summary.stage}/></p>
      </hgroup>
      if peak is some(found) and summary.is_period_over(time.now) {
        <p class="peak-label"><strong>"The peak"</strong>", from {period_text(found.period)}"</p>
        <RangeBar finding={summary.peak_finding(found, time)}/>
      } else {
        <RangeBar finding={summary.current_finding(time.now)}/>
      }
    </a>
  </li>
}
