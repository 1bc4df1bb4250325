import ./chart_table { ChartTable }
import ./lookout { Lookout }

view Page() {
  <main class="light">
    <header><h1>"Where Was This Sketched"</h1></header>
    <Lookout/>
    <ChartTable/>
  </main>
}
