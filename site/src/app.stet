import ./chart_table { ChartTable }
import ./game
import ./lookout { Lookout }
import ./orders { Orders }
import ./rules/itinerary { leg_count }

view Page() {
  <main class="light">
    <header>
      <h1>"Where Was This Sketched"</h1>
      if game.trip is some(trip) {
        <p class="tally">
          "Island {game.island_id.leg.number()} of {leg_count} · "
          <strong>{trip.total().with_noun("point", "points")}</strong>
        </p>
      }
    </header>
    <Lookout/>
    <ChartTable/>
    <Orders/>
  </main>
}
