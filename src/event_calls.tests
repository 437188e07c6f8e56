import server/scenarios { served_routes }
import ./main { play }

test "the proofs leave out no export, apart from those for accounts" with scenarios {
  play(() => {
    served =
      served_routes().filter_map(((_, path)) => path.strip_prefix("/_calls/")?.replace("/", "_"))
    left_out = served.filter(name => Route.from_name(name) is none and not is_for_accounts(name))
    expect left_out.sorted() == ["live", "session", "sign_out"]  // These are Stet's own.
  })
}

// routes.stet claims that these never read an event.
fn is_for_accounts(name: Str) -> Bool { name.cut('_').0 is "account" | "people" | "reset" }
