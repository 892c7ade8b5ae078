import widgets/tooltips { Tooltips }

import ./coach { Coach }
import ./commands
import ./inventory { Inventory }
import ./stage { Stage }
import ./toolbox { TableButtons, Toolbox }

view Page() {
  <div class="app" on.keydown={commands.hear(event)}>
    <header class="masthead">
      <h1><img src="/icon.svg" alt=""/>"Offcuts " <em>"Flipped Outward"</em></h1>
    </header>
    <main class="workshop">
      <Toolbox/>
      <section class="bench" aria-label="Design">
        <Stage/>
        <TableButtons/>
        <Coach/>
      </section>
      <Inventory/>
    </main>
    <Tooltips/>
  </div>
}
