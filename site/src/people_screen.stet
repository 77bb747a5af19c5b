// The director's list of people. For anyone else the query is refused, and they get the error page.
import ../../src/people
import ./layout { Shell }

view PeopleScreen() at "/people" in Shell {
  live everyone = await Server.people.list()

  <title>"People"</title>
  <h1>"People"</h1>
  <ul class="list">
    for person in @everyone { <li>"{person.details.name} ({person.email})"</li> }
  </ul>
}
