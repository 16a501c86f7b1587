import ./fixtures { upright_van }
import ./glass { Glass }
import ./van { Power }

// Each pillar is 1,020 mm long, rounded up from 1,019.8.
const tapered_van = Van { ..upright_van, glass: Glass { ..upright_van.glass, top_width: 1200 } }

fn lengths(van: Van, x: Int, y: Int) -> (List<Int>, Int) {
  cable = Cable(van, 300, Point { x, y })
  (cable.legs.map(leg => Int(leg.length)), cable.length)
}

test "a high camera's cable follows the headliner and the pillar" {
  expect lengths(tapered_van, 200, 185) == ([185, 800, 1020, 700, 300], 3100)
  expect lengths(tapered_van, 200, 180) == ([180, 800, 1020, 700, 300], 3000)
}

test "the cable goes to the side that has the power" {
  van = Van { ..tapered_van, power: Power { side: :right, run: 50 } }
  expect lengths(van, 200, 180) == ([180, 400, 1020, 50, 300], 2000)
}

test "a low camera's cable follows the dash, so it doesn't cross the driver's view" {
  expect lengths(tapered_van, 200, 920) == ([80, 1000, 700, 300], 2100)
}

test "a camera beyond the top edge's end is wired to the corner" {
  expect lengths(tapered_van, -630, 400) == ([402, 0, 1020, 700, 300], 2500)
}
