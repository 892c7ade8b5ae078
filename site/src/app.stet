import icons { Icon }
import widgets/tabs
import widgets/toasts { ToastList }
import widgets/tooltips { Tooltips }

import ./coach { Coach }
import ./commands
import ./drag
import ./filing { FileButtons }
import ./guide { Guide }
import ./help { Help }
import ./inventory { Inventory }
import ./keyboard
import ./stage { Stage }
import ./studio
import ./toolbox { TableButtons, Toolbox }

table Screen | label: Str {
  design     | "Design"
  guide      | "Cutting guide"
}

var screen = Screen.design

fn show(chosen: Screen) {
  commands.run(:drop)
  @screen = chosen
}

view Page() {
  <div
    class="app"
    on.keydown={keyboard.hear(event)}
    on.keyup={if event.key == "Shift" { drag.set_down() }}
  >
    <header class="masthead">
      <h1><img src="/icon.svg" alt=""/>"Offcuts " <em>"Flipped Outward"</em></h1>
      <tabs.Tabs
        id="screens"
        aria-label="Views"
        items={Screen.all}
        selected={@screen}
        on.select={show(value)}
      >
        view label(choice) { {choice.label} }
      </tabs.Tabs>
      <div class="row end"><Help/><FileButtons/></div>
    </header>
    <tabs.Panel id="screens" class="screen">
      match @screen {
        :design => <Workshop/>
        :guide => <Lectern/>
      }
    </tabs.Panel>
    <ToastList/>
    <Tooltips/>
  </div>
}

view Workshop() {
  <main class="workshop" on.keydown={keyboard.steer(:body, event)}>
    <Toolbox/>
    <div class="bench">
      <Stage/>
      <TableButtons/>
      <Coach/>
    </div>
    <Inventory/>
  </main>
}

view Lectern() {
  <main class="lectern">
    <button on.click={Window.print()}><Icon name={icons.printer}/>"Print"</button>
    <Guide sheet={studio.sheet}/>
  </main>
}
