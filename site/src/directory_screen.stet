// The first screen lists the businesses.
import ../../src/directory
import ./layout { Shell }

view DirectoryScreen() at "/" in Shell {
  live entries = await Server.directory.list()

  <h1>"Who should you call?"</h1>
  if @entries.is_empty() { <p class="empty">"No businesses yet"</p> }
  <ul class="list">
    for entry in @entries { <li>{entry.details.name}</li> }
  </ul>
}
