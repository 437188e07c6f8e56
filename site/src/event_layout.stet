// The heading and the links that an event's screens share.
import locale
import router
import ../../share/event { Stage }
import ../../src/account
import ../../src/events
import ./layout { Shell }

pub view EventLayout(id: Text, children: view()) at "/events/{id}" in Shell {
  live log = await Server.events.one(id)
  live is_editor = await Server.account.is_editor()
  live screen = Text(router.segments().get(2) else "")

  <title>{@log.details.title}</title>
  <main class="flow">
    <header>
      <hgroup>
        <h1>{@log.details.title}</h1>
        <p class="row">{@log.details.place} <StageBadge stage={@log.stage}/></p>
      </hgroup>
      <nav aria-label="This event">
        <a href="/events/{id}" aria-current={if @screen == "" { "page" }}>
          "Field"
        </a>
        <a href="/events/{id}/log" aria-current={if @screen == "log" { "page" }}>
          "Log"
        </a>
        <a href="/events/{id}/report" aria-current={if @screen == "report" { "page" }}>
          "Report"
        </a>
        if @is_editor {
          <a href="/events/{id}/set-up" aria-current={if @screen == "set-up" { "page" }}>
            "Set up"
          </a>
        }
      </nav>
    </header>
    children()
  </main>
}

pub view StageBadge(stage: Stage) {
  match stage {
    :setting_up => <span class="badge warning">"Being set up"</span>
    :open => <span class="badge success">"Open"</span>
    :closed(closed_at) => <span class="badge">"Closed {locale.date_time(closed_at)}"</span>
  }
}
