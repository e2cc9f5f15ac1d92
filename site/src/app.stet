import ./play/board { Board }
import ./rules/season

view Page() {
  <div class="page dark">
    <header>
      <h1><img src="/icon.svg" alt=""/>"The Airfield Falconer"</h1>
    </header>
    <Board morning={season.mornings[0]}/>
  </div>
}
