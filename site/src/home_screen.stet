// The first screen.
import ./layout { Shell }

view HomeScreen() at "/" in Shell {
  <title>"Surveys"</title>
  <h1>"Surveys"</h1>
  <p class="empty">"There are no surveys yet."</p>
}
