// The two lines under the table, which say what just happened or what to do next.
import icons { Icon }

import ./hand
import ./studio

pub view Coach() {
  <div class="coach" class.refusing={studio.notice is :refused(_, _)} role="status">
    match studio.notice {
      :refused(miss, _) => {
        <Icon name={icons.circle_slash}/>
        <Words title={miss.reason.title} detail="{miss.reason.advice} Nothing was cut."/>
      }
      :done(title, detail) => {
        <Icon name={icons.check}/>
        <Words title={title} detail={detail}/>
      }
      :quiet => {
        <Icon name={icons.scissors}/>
        <Words title="Draw a cut that starts and ends on the same edge." detail={hand.tool.how}/>
      }
    }
    if hand.is_pinning {
      <button class="small" on.click={hand.drop()}>"Drop this line"</button>
    }
  </div>
}

view Words(title: Str, detail: Str) {
  <p><strong>{title}</strong><span>{detail}</span></p>
}
