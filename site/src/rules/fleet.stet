// All that the manager has entered. This is what's saved, undone and exported.
import json { Json }
import ./areas
import ./geometry { Point }
import ./kit { Kit }
import ./names { Name }
import ./van { Van }

// `choice` is where the manager last left the camera with a pass. A measurement may have changed
// since, so it's only a wish, and `Survey.outcome` decides.
pub data Model { key id: Int, name: Name, van: Van, choice: Point? = none }
  where areas.have_own_names(van.areas), "needs each of its areas to have its own name"

// Two models with one name would look like one model with two templates. `is_in_inches` is only for
// the sheets, so it's kept out of the Kit, where changing it would start every search again.
pub data Fleet { kit: Kit, models: List<Model>, is_in_inches: Bool = false }
  where not models.is_empty() and have_own_ids(models) and names.are_distinct(names_of(models)),
    "needs at least one model, each with its own name"

fn have_own_ids(models: [Model]) -> Bool {
  Set.of(models.map(model => model.id)).size == models.size
}

fn names_of(models: [Model]) -> List<Name> { models.map(model => model.name) }

// What's in the browser or a file may have names that differ only in their gaps. They're told apart
// as it's read.
pub data SavedModel is Json { id: Int, name: Name, van: Van, choice: Point? = none }
  where names.are_spelled_apart(van.areas.map(area => area.name)),
    "needs each of its areas to have its own name"

pub data SavedFleet is Json { kit: Kit, models: List<Model>, is_in_inches: Bool = false }
  where not models.is_empty()
      and have_own_ids(models)
      and names.are_spelled_apart(names_of(models)),
    "needs at least one model, each with its own name"

pub Model is StandIn {
  fn stand_in(self) -> SavedModel {
    SavedModel { id: @id, name: @name, van: @van, choice: @choice }
  }

  fn from_stand_in(take saved: SavedModel) -> Model? {
    var van = saved.van
    for i, name in names.made_distinct(van.areas.map(area => area.name)) {
      van.areas[i].name = name
    }

    Model { id: saved.id, name: saved.name, van, choice: saved.choice }
  }
}

pub Fleet is StandIn {
  fn stand_in(self) -> SavedFleet {
    SavedFleet { kit: @kit, models: @models, is_in_inches: @is_in_inches }
  }

  fn from_stand_in(take saved: SavedFleet) -> Fleet? {
    var models = saved.models
    for i, name in names.made_distinct(names_of(models)) { models[i].name = name }
    Fleet { kit: saved.kit, models, is_in_inches: saved.is_in_inches }
  }
}

pub fn Fleet.model(self, id: Int) -> Model? { @models.first_where(model => model.id == id) }

// Returns the new model's id. If the name is taken, it gets a number after it.
pub fn Fleet.add(edit self, name: Name, van: Van) -> Int {
  free_name = names.made_free(name, names_of(@models))
  var id = 1
  while @model(id) is not none { id += 1 }
  @models.push(Model { id, name: free_name, van })
  id
}

// The last model is never removed.
pub fn Fleet.remove(edit self, id: Int) {
  if @models.size > 1 { @models.retain(model => model.id != id) }
}

// Does nothing if the model has gone, as it may have in another tab.
pub fn Fleet.change_model(edit self, id: Int, change: fn(edit Model)) {
  position = @models.find_where(model => model.id == id) else return

  // allow(slow-guard): A fleet has few models, and this runs once for each edit.
  change(edit @models[position])
}

// Returns false if another model has that name.
pub fn Fleet.rename(edit self, id: Int, typed: Name) -> Bool {
  others = @models.filter_map(model => if model.id == id { none } else { some(model.name) })
  name = names.accepted(typed, others) else return false
  @change_model(id, model => model.name = name)
  true
}

// Returns false if another of the model's areas has that name.
pub fn Model.rename_area(edit self, i: Size, typed: Name) -> Bool {
  all = @van.area_names()
  @van.areas[i].name = names.accepted(typed, all[..i] + all[i + 1..]) else return false
  true
}
