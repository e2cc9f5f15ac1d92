import ./rules/season
import ./scene/map { AirfieldMap }

view Page() {
  <main class="dark"><AirfieldMap field={season.mornings[17].puzzle.start}/></main>
}
