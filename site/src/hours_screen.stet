// Where a host says when they work.
import ../../src/preferences
import ./layout { Shell }
import ./preferences_form { PreferencesForm }

view HoursScreen() at "/hours" in Shell {
  live saved = await Server.preferences.mine()

  <title>"My hours"</title>
  <main class="flow">
    <h1>"My hours"</h1>
    <PreferencesForm saved={@saved}/>
  </main>
}
