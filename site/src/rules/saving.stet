// The fleet as it's written in the browser or a file. An earlier version may have saved names that
// differ only in their gaps, so those are let in, and are told apart as the fleet is opened.
import json { Json }
import ./fleet { Fleet, Model, have_own_ids, names_of }
import ./geometry { Point }
import ./kit { Kit }
import ./names { Name }
import ./van { Van }

pub data SavedModel is Json { id: Int, name: Name, van: Van, choice: Point? = none }
  where names.are_spelled_apart(van.areas.map(area => area.name)),
    "needs each of its areas to have its own name"

pub data SavedFleet is Json { kit: Kit, models: List<Model>, is_in_inches: Bool = false }
  where not models.is_empty()
      and have_own_ids(models)
      and names.are_spelled_apart(names_of(models)),
    "needs at least one model, each with its own name"

pub fn SavedModel.of(model: Model) -> SavedModel {
  SavedModel { id: model.id, name: model.name, van: model.van, choice: model.choice }
}

pub fn SavedModel.opened(take self) -> Model {
  var van = @van
  for i, name in names.made_distinct(van.area_names()) { van.areas[i].name = name }

  Model { id: @id, name: @name, van, choice: @choice }
}

pub fn SavedFleet.of(fleet: Fleet) -> SavedFleet {
  SavedFleet { kit: fleet.kit, models: fleet.models, is_in_inches: fleet.is_in_inches }
}

pub fn SavedFleet.opened(take self) -> Fleet {
  var models = @models
  for i, name in names.made_distinct(names_of(models)) { models[i].name = name }
  Fleet { kit: @kit, models, is_in_inches: @is_in_inches }
}
