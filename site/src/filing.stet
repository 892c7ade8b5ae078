// The buttons that save and open files.
import browser
import icons { Icon }
import uploads
import widgets/toasts

import ./commands
import ./documents { design_text, guide_text, read_design }
import ./guide { Guide }
import ./studio

// The fullest sheet that the rules allow makes a file of about half this size.
const largest_file = 16_000_000

fn save_design() {
  text = design_text(studio.sheet, studio.stock)
  Files.download(Files.from_bytes("offcuts-design.svg", "image/svg+xml", text))
}

// The guide is drawn out of sight and copied, so the file is just what the page shows.
action save_guide() {
  skip if running

  await next_draw()
  article = document.element("article.guide")
  Files.download(
    Files.from_bytes("offcuts-guide.html", "text/html", guide_text(article.outer_html))
  )
}

action open(file: File) {
  restart if running

  name = Files.name(file)
  text = await Files.read_text(Files.slice(file, 0, largest_file))
  (opened, paper) = read_design(text else "") else {
    toasts.show("{name} isn't a design that was saved here, so nothing has changed.", kind: :error)
    return
  }

  commands.run(:drop)
  studio.choose_stock(paper)
  studio.open(name, opened)
}

pub view FileButtons() {
  <uploads.FileButton
    class="ghost"
    accept=".svg"
    multiple={false}
    on.files={for file in value { open(file) }}
  >
    <Icon name={icons.folder_open}/>"Open"
  </uploads.FileButton>
  <button on.click={save_guide()}><Icon name={icons.list_ordered}/>"Save guide"</button>
  <button class="primary" on.click={save_design()}>
    <Icon name={icons.download}/>"Save design"
  </button>
  if save_guide.running { <div hidden><Guide sheet={studio.sheet}/></div> }
}
