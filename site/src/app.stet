import ./play
import ./stage { Stage }

view Page() {
  <main class="game">
    <div class="stage">
      <Stage/>
      <header>
        <hgroup><p>"Walking the Statues"</p><h1>{play.shore.name}</h1></hgroup>
        <p class="score">
          <strong>{play.game.pulls.size.with_noun("pull", "pulls")}</strong>
          <span>"par {play.shore.par}"</span>
        </p>
      </header>
    </div>
    <footer class="deck">
      <button class="rope left" on.click={play.pull(:left)}>"Pull left"</button>
      <p role="status">{play.shore.advice}</p>
      <button class="rope right" on.click={play.pull(:right)}>"Pull right"</button>
    </footer>
  </main>
}
