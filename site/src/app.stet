import ./chart_table { ChartTable }

view Page() {
  <main class="light">
    <header><h1>"Where Was This Sketched"</h1></header>
    <ChartTable/>
  </main>
}
