// The two lines under the table, which say what just happened or what to do next.
import icons { Icon }

import ./drag
import ./hand
import ./notices { Notice }
import ./studio

// A drag is spoken of in place of whatever happened before it.
live notice: Notice = match drag.trial {
  some(:refused(fault, _)) => :change_refused(fault)
  some(:fits(_)) => :quiet
  none => notices.current
}

pub view Coach() {
  <div
    class="coach"
    class.refusing={@notice is :cut_refused(_, _) | :change_refused(_)}
    role="status"
  >
    match @notice {
      :cut_refused(miss, _) => {
        <Icon name={icons.circle_slash}/>
        <Words title={miss.reason.title} detail="{miss.reason.advice} Nothing was cut."/>
      }
      :change_refused(fault) => {
        <Icon name={icons.circle_slash}/>
        outcome = if drag.trial is none {
          "Nothing was changed."
        } else {
          "It would be refused here."
        }
        <Words title={fault.title()} detail="{fault.advice()} {outcome}"/>
      }
      :outcome(title, detail) => {
        <Icon name={icons.check}/>
        <Words title={title} detail={detail}/>
      }
      :quiet if hand.tool == :adjust => {
        <Icon name={icons.move}/>
        if drag.trial is not none {
          <Words title="Let go to keep this." detail="Escape puts it back."/>
        } else if studio.picked is some(number) {
          <Words
            title="Piece {number} is picked."
            detail="Drag it along its hinge, drag a handle, or type a size."
          />
        } else {
          <Words title="Pick a piece to adjust its cut." detail={hand.tool.how}/>
        }
      }
      :quiet => {
        <Icon name={icons.scissors}/>
        <Words title="Draw a cut that starts and ends on the same edge." detail={hand.tool.how}/>
      }
    }
    if hand.is_pinning {
      <button class="small" on.click={hand.drop()}>"Drop this line"</button>
    }
  </div>
}

view Words(title: Str, detail: Str) {
  <p><strong>{title}</strong><span>{detail}</span></p>
}
