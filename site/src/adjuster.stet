// The Adjust tool's controls, and its marks on the table.
import icons { Icon }

import ./commands
import ./drag
import ./keyboard
import ./paper/fault { Fault }
import ./paper/grid { side_mm }
import ./paper/handles { Pick, handles }
import ./paper/layout { center }
import ./paper/plane { Spot, spot_of }
import ./paper/sizes { depth_of, width_of }
import ./paper/stretch { Measure }
import ./studio
import ./svg { closed_path, line_path, open_path }
import ./typing { SizeField }

pub view Adjuster() {
  <section class="adjuster">
    if drag.shown_pick is some(pick) {
      <h2>"Piece {pick.piece.number}"</h2>
      <div class="sizes">
        for measure in Measure.all {
          <SizeField key={pick.piece.number} measure={measure} cut={pick.cut}/>
        }
      </div>
      <button on.click={commands.run(:mirror)}>
        <Icon name={icons.flip_vertical_2}/>"Mirror"
      </button>
    } else {
      <p class="muted">"No piece is picked. Click one, or choose it in the list."</p>
    }
  </section>
}

// `extent` is how far the view reaches, which the marks grow with so as to look the same size.
pub view PickMarks(pick: Pick, extent: F64) {
  <path class="line picked" d={closed_path(pick.piece.corners)}/>
  <path class="line hinge" d={line_path(pick.hinge())}/>
  <Size pick={pick} measure={:width} extent={extent}/>
  <Size pick={pick} measure={:depth} extent={extent}/>
  for grip in handles {
    spot = pick.spot_of(grip)
    <circle
      class="line handle"
      cx={spot.x}
      cy={spot.y}
      r={extent / 50.0}
      tabindex="0"
      role="slider"
      aria-label="{pick.name_of(grip)} handle"
      aria-valuenow={
        (if grip == :depth { depth_of(pick.cut) } else { width_of(pick.cut) }).round_to(1)
      }
      aria-valuemax={2 * side_mm}
      on.keydown={keyboard.steer(grip, event)}
    />
  }
}

// Width goes behind the hinge, and Depth above or below its handle. Both are kept in view.
view Size(pick: Pick, measure: Measure, extent: F64) {
  (outward, room) = (pick.axis(:depth), Spot(0.2, 0.07) * extent)
  spot = match measure {
    :width => pick.spot_of(:body) - Spot(outward.x * room.x, outward.y * room.y)
    :depth => pick.spot_of(:depth) + Spot(0.0, if outward.y > 0.01 { room.y } else { -room.y })
  }

  offset = spot - center

  <text
    class="size"
    x={center.x + offset.x.clamp(room.x - extent, extent - room.x)}
    y={center.y + offset.y.clamp(room.y / 2.0 - extent, extent - room.y / 2.0)}
    font-size={extent / 24.0}
  >
    "{measure.label} {measure.shown(pick.cut)} mm"
  </text>
}

// The cuts that a refusal names, along the pieces that they freed.
pub view Blamed(fault: Fault) {
  for at, number in fault.cuts() key at {
    line = studio.sheet.cuts[number - 1].path.map(
      point => studio.pieces[number].to_table(spot_of(point))
    )
    <path class="line at-fault" d={open_path(line)}/>
  }
}
