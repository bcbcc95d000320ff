// A camper's stays.
import ../../share/calendar { weekend_name }
import ../../src/stays
import ./layout { Layout }

view HomeScreen() at "/" in Layout {
  live my_stays = await Server.stays.mine()

  <header>
    <h1>"Your stays"</h1>
    <button on.click={Server.sign_out("/")}>"Sign out"</button>
  </header>
  if @my_stays.is_empty() { <p class="empty">"You have no stays coming up."</p> }
  <ul class="list">
    for stay in @my_stays { <li>{weekend_name(stay.friday)}</li> }
  </ul>
}
