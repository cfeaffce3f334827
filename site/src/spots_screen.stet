// The team's trouble spots.
import ../../src/spots
import ./layout { Layout }

view SpotsScreen() at "/" in Layout {
  live known = await Server.spots.list()

  <header>
    <h1>"Trouble spots"</h1>
    <button on.click={Server.sign_out("/")}>"Sign out"</button>
  </header>
  <ul class="list">
    for spot in @known { <li>{spot.details.name}</li> }
  </ul>
}
