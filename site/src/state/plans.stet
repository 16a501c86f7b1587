// The plan for each model, for the screens that show the whole fleet.
import ../rules/plan { Plan }
import ./garage
import ./screens

var known = List<Plan>()

pub live all = plan.for_fleet(garage.fleet, @known)

task remember {
  run while screens.current == :fleet or screens.has_every_sheet
  restart on garage.fleet

  @known = copy @all
}
