// The page. Each screen is a view with an address. Its file has to be imported here.
import calls { CallError }
import router
import site
import ../../src/readings
import ./layout { Layout }
import ./account_screen
import ./events_screen
import ./field_screen
import ./log_screen
import ./people_screen
import ./record_screen
import ./report_screen
import ./reset_screens
import ./set_up_screen
import ./welcome { Welcome }
import ./withdrawal

// A withdrawal can't be undone, so every screen goes through the function that asks first.
claim never uses readings.withdraw except [withdrawal.ask_and_withdraw]

// The page's settings, which an ordinary app leaves as they are.
const config = site.Config {}

// This takes a screen's place if there's no such address, or if a query that the screen awaits is
// refused.
view ErrorPage(error: CallError) at else in Layout {
  // If a session has just ended, the layout is already offering a sign-in.
  if error.kind is :signed_out and not Server.session_ended {
    <Welcome/>
  } else {
    <main class="flow narrow">
      <div class="empty">
        <h1>{error.message}</h1>
        if not router.segments().is_empty() { <a href="/">"Go to the events"</a> }
      </div>
    </main>
  }
}
