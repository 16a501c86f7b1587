// Where the camera is in the open model.
import ../rules/checks
import ../rules/geometry { Point }
import ../rules/scene { Scene }
import ../rules/survey { Survey }
import ./garage

pub live scene = Scene(garage.van, garage.kit)
pub live survey = Survey(@scene)
pub live outcome = @survey.outcome(garage.model.choice)
pub live position = @outcome.position() else Point { x: 0, y: 200 }
pub live passes = checks.passes(@scene, @position)
