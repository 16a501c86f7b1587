import ./samples { panel_van, sample_fleet }
import ./scene { Scene }
import ./survey { Survey }

test "two models never share a name" {
  var fleet = sample_fleet()
  expect fleet.add("city VAN", panel_van) == 4
  expect fleet.model(4)?.name == "city VAN 2"
  expect not fleet.rename(4, "panel van")
  expect fleet.rename(1, "PANEL VAN")
}

test "the last model stays" {
  var fleet = sample_fleet()
  for id in 1..=3 { fleet.remove(id) }
  expect fleet.models.map(model => model.id) == [3]
}

test "a fleet reads back, unless it breaks a rule" {
  saved = json.encode(sample_fleet())
  expect json.try_decode<Fleet>(saved) == sample_fleet()
  expect json.try_decode<Fleet>(saved.replace("City van", "Step van")) is none
  expect json.try_decode<Fleet>(saved.replace(`"slope":48`, `"slope":0`)) is none
  expect json.try_decode<Fleet>(saved.replace(`"lens_gap":40`, `"lens_gap":47`)) is none
}

test "the samples show both outcomes" {
  outcomes =
    sample_fleet().models.map(model => Survey(Scene(model.van, sample_fleet().kit)).outcome(none))
  expect outcomes.map(outcome => outcome is :template(_)) == [true, true, false]
}
