// All that a visitor sees. It says what the app is for, and nothing about any event.
import ../../share/density { Density }
import ./dot_pattern { DotPattern }
import ./sign_in { SignInForm }

pub view Welcome() {
  <main>
    <div class="stack">
      <div class="strip">
        for density in Density.all { <DotPattern density={density}/> }
      </div>
      <h1>"Crowd Claim Field Log"</h1>
      <p>
        "Record how tightly people are standing, zone by zone, and see whether the claimed turnout holds up."
      </p>
    </div>
    <SignInForm/>
  </main>
}
