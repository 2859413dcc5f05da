import ./views/stage { Stage }
import ./views/wind_chart { WindChart }

view Page() {
  <main class="game light">
    <Stage/>
    <div class="panel records"><WindChart/></div>
  </main>
}
