import test_tabs { css }
import server/scenarios { anonymous }
import ./account { joined, signed_in }
import ./main { play }
import ./people { invited }

const rally = EventDetails { title: "Rally", place: "Square", claimant: "Union", claimed: 9_000 }

test "the team sees an editor's event, and outsiders don't" with scenarios, test_tabs {
  play(() => {
    _ = signed_in("editor").send(Server.events.add(rally))
    (ann, _) = invited("ann")
    expect ann.open_tab("/").texts(css("li h2")) == ["Rally"]
    expect ann.send(Server.events.add(rally)) fails e and e.message == "Only an editor can do that."
    expect joined("mal").send(Server.events.list()) fails e and e.kind is :forbidden
    expect anonymous().send(Server.events.list()) fails e and e.kind is :signed_out
  })
}
