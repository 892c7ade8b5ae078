import ./grid { Point }
import ./helpers/samples { notch, path, sheet_with }
import ./layout { lay_out }

fn last_of(paths: [List<Point>]) -> Pick {
  sheet = sheet_with(paths)
  Pick { cut: sheet.cuts[paths.size - 1], piece: lay_out(sheet)[paths.size] }
}

test "the handles are on the piece where it lies, and move as it has been flipped" {
  pick = last_of([notch(30, 120, 60), path([(30, 10), (50, 20), (30, 40)])])
  expect handles.map(grip => pick.spot_of(grip).rounded(1.0))
    == [Spot(30.0, -40.0), Spot(30.0, -10.0), Spot(10.0, -20.0)]
  expect pick.axis(:body) == Spot(0.0, 1.0) and pick.axis(:depth) == Spot(-1.0, 0.0)
}

test "the depth handle is in the middle of a flat bottom" {
  expect last_of([notch(30, 120, 60)]).spot_of(:depth) == Spot(75.0, -60.0)
}

test "a finger can slide a piece that's smaller than a handle's reach" {
  pick = last_of([path([(100, 0), (110, 20), (120, 0)])])
  expect pick.grip_at(Spot(110.0, -7.0), 17.0) == Grip.body
  expect pick.grip_at(Spot(110.0, -17.0), 17.0) == Grip.depth
  expect pick.grip_at(Spot(130.0, 5.0), 17.0) == Grip.end
  expect pick.grip_at(Spot(130.0, 5.0), 5.0) is none
}

test "where pieces collide, the top one is found" {
  doors = [path([(60, 10), (40, 30), (60, 50)]), path([(90, 10), (110, 30), (90, 50)])]
  pieces = lay_out(sheet_with([notch(60, 90, 60)] + doors))
  expect [65.0, 75.0, 20.0].map(x => offcut_at(pieces, Spot(x, 30.0))) == [some(2), some(3), none]
}
