// A camper's stays.
import ../../share/calendar { weekend_name }
import ../../src/stays
import ./layout { Shell }

view HomeScreen() at "/" in Shell {
  live my_stays = await Server.stays.mine()

  <h1>"Your stays"</h1>
  if @my_stays.is_empty() { <p class="empty">"You have no stays coming up."</p> }
  <ul class="list">
    for stay in @my_stays { <li>{weekend_name(stay.friday)}</li> }
  </ul>
}
