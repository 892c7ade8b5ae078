// The two lines under the table, which say what just happened or what to do next.
import icons { Icon }

import ./hand
import ./studio

pub view Coach() {
  <div class="coach" class.refusing={studio.notice is :refused(_, _) | :unchanged(_)} role="status">
    match studio.notice {
      :refused(miss, _) => {
        <Icon name={icons.circle_slash}/>
        <Words title={miss.reason.title} detail="{miss.reason.advice} Nothing was cut."/>
      }
      :unchanged(fault) => {
        <Icon name={icons.circle_slash}/>
        <Words title={fault.title()} detail="{fault.advice()} Nothing was changed."/>
      }
      :done(title, detail) => {
        <Icon name={icons.check}/>
        <Words title={title} detail={detail}/>
      }
      :quiet if hand.tool == :adjust => {
        <Icon name={icons.move}/>
        if studio.picked is some(number) {
          <Words title="Piece {number} is picked." detail="Type its Width or Depth, or mirror it."/>
        } else {
          <Words title="Pick a piece to adjust its cut." detail={hand.tool.how}/>
        }
      }
      :quiet => {
        <Icon name={icons.scissors}/>
        <Words title="Draw a cut that starts and ends on the same edge." detail={hand.tool.how}/>
      }
    }
    if hand.is_pinning {
      <button class="small" on.click={hand.drop()}>"Drop this line"</button>
    }
  </div>
}

view Words(title: Str, detail: Str) {
  <p><strong>{title}</strong><span>{detail}</span></p>
}
