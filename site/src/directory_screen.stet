// The first screen lists the businesses.
import icons { Icon }
import ../../src/directory
import ./layout { Shell }

view DirectoryScreen() at "/" in Shell {
  live entries = await Server.directory.list()

  <header>
    <h1>"Who should you call?"</h1>
    <a class="button" href="/add"><Icon name={icons.plus}/>"Add a business"</a>
  </header>
  if @entries.is_empty() { <p class="empty">"No businesses yet"</p> }
  <ul class="list">
    for entry in @entries {
      <li><a href="/businesses/{entry.id}">{entry.details.name}</a></li>
    }
  </ul>
}
