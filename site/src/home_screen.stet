// The first screen.
import ./layout { Shell }

view HomeScreen() at "/" in Shell {
  <h1>"Can we roll back?"</h1>
  <a href="/data">"List the kinds of data"</a>
}
