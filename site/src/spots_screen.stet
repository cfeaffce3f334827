// The team's trouble spots.
import ../../src/spots
import ./layout { Shell }

view SpotsScreen() at "/spots" in Shell {
  live known = await Server.spots.list()

  <h1>"Trouble spots"</h1>
  <ul class="list">
    for spot in @known { <li>{spot.details.name}</li> }
  </ul>
}
