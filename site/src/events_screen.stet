// The first screen, which lists the events.
import ../../src/events
import ./layout { Shell }

view EventsScreen() at "/" in Shell {
  live summaries = await Server.events.list()

  <main class="flow">
    <h1>"Events"</h1>
    <ul class="list">
      for summary in @summaries { <li><h2>{summary.details.title}</h2></li> }
    </ul>
  </main>
}
