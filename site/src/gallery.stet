// The examples, as pictures to choose from.
import ./commands
import ./drawings { Pieces }
import ./paper/examples { Example }
import ./paper/layout { extent, lay_out }
import ./studio
import ./svg { view_box }

pub view Gallery() {
  <section>
    <h2>"Start from"</h2>
    <div class="gallery">
      for example in examples.all { <Thumbnail example={example}/> }
    </div>
  </section>
}

view Thumbnail(example: Example) {
  live pieces = lay_out(example.pattern.cut_out())

  <button class="plain" on.click={commands.run(:show(example))}>
    <svg
      viewBox={view_box(extent(@pieces) + 12.0)}
      aria-hidden="true"
      style.background-color={studio.stock.light}
    >
      <Pieces pieces={@pieces} color={studio.stock.dark}/>
    </svg>
    {example.name}
  </button>
}
