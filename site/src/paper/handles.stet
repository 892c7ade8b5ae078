// The parts of a picked piece that can be held, and where they are on the table.
import ./layout { Piece }
import ./plane { Line, Spot, line_of, sides_of, spot_of, surrounds }
import ./sheet { Cut }
import ./sizes { deepest, depth_of, width_of }
import ./stretch { Change }

pub type Grip = body | start | end | depth

pub const handles = [Grip.start, :end, :depth]

// A cut, with the piece that it freed.
pub data Pick { cut: Cut, piece: Piece }

// The number of the top piece at the spot. It's none on the square or the bare table.
pub fn offcut_at(pieces: [Piece], spot: Spot) -> Int? {
  pieces[1..].last_where(piece => surrounds(sides_of(piece.corners), spot))?.number
}

pub fn Pick.hinge(self) -> Line { Line { from: @spot_of(:start), to: @spot_of(:end) } }

pub fn Pick.spot_of(self, grip: Grip) -> Spot {
  @piece.to_table(match grip {
    :body => line_of(@cut.hinge).middle()
    :start => spot_of(@cut.hinge.from)
    :end => spot_of(@cut.hinge.to)
    :depth => deepest(@cut)
  })
}

// An end is named for where it is on the table.
pub fn Pick.name_of(self, grip: Grip) -> Str {
  if grip == :depth { return "Depth" }
  out = @spot_of(grip) - @spot_of(:body)
  if out.x.abs() >= out.y.abs() {
    return if out.x < 0.0 { "Left end" } else { "Right end" }
  }

  if out.y < 0.0 { "Upper end" } else { "Lower end" }
}

// One millimeter in the direction that the grip moves on the table.
pub fn Pick.axis(self, grip: Grip) -> Spot {
  (hinge, far) = (@hinge(), @spot_of(:depth))
  way = if grip == :depth { Line { from: hinge.foot(far), to: far } } else { hinge }
  (way.to - way.from) / way.length()
}

// The change that's made by moving the grip this far along its axis.
pub fn Pick.change_by(self, grip: Grip, distance: F64) -> Change {
  match grip {
    :body => :slide(distance)
    :start => :move_start(distance)
    :end => :move_end(distance)
    :depth => :depth(depth_of(@cut) + distance)
  }
}

// What a press takes hold of. A handle reaches less far over a small piece, to leave room to slide
// it.
pub fn Pick.grip_at(self, spot: Spot, reach: F64) -> Grip? {
  is_on_piece = surrounds(sides_of(@piece.corners), spot)
  room = if is_on_piece { min(reach, min(width_of(@cut), depth_of(@cut)) / 4.0) } else { reach }
  nearest = handles.min_by(grip => @spot_of(grip).distance(spot)) else panic("there are three")
  if @spot_of(nearest).distance(spot) <= room { return nearest }
  if is_on_piece { :body } else { none }
}
