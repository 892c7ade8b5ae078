import ./coach { Coach }
import ./hand
import ./stage { Stage }

view Page() {
  <div class="app" on.keydown.escape={hand.drop()}>
    <header class="masthead">
      <h1><img src="/icon.svg" alt=""/>"Offcuts " <em>"Flipped Outward"</em></h1>
    </header>
    <main class="workshop">
      <section class="bench" aria-label="Design">
        <Stage/>
        <Coach/>
      </section>
    </main>
  </div>
}
