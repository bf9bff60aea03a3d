// The Longest Animal: write the order in which a siphonophore buds, and see how long it grows.
import ./game
import ./views/stage { Stage }

view Page() {
  <main class="app dark">
    <header class="masthead">
      <h1>"The Longest Animal"</h1>
    </header>
    <Stage/>
    <button class="primary" disabled={game.is_diving} on.click={game.release()}>"Release"</button>
  </main>
}
