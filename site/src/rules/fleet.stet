// All that the manager has entered. This is what's saved, undone and exported.
import ./areas
import ./geometry { Point }
import ./kit { Kit }
import ./names { Name }
import ./saving { SavedFleet, SavedModel }
import ./van { Van }

// `choice` is where the manager last left the camera with a pass. A measurement may have changed
// since, so it's only a wish, and `Survey.outcome` decides.
pub data Model { key id: Int, name: Name, van: Van, choice: Point? = none }
  where areas.have_own_names(van.areas), "needs each of its areas to have its own name"

// Two models with one name would look like one model with two templates. `is_in_inches` is only for
// the sheets, so it's kept out of the Kit, where changing it would start every search again.
pub data Fleet { kit: Kit, models: List<Model>, is_in_inches: Bool = false }
  where not models.is_empty() and have_own_ids(models) and names.are_distinct(names_of(models)),
    "needs at least one model, each with its own name"

pub fn have_own_ids(models: [Model]) -> Bool {
  Set.of(models.map(model => model.id)).size == models.size
}

pub fn names_of(models: [Model]) -> List<Name> { models.map(model => model.name) }

// Both are saved in the forms that saving.stet has.
pub Model is StandIn {
  fn stand_in(self) -> SavedModel { SavedModel.of(self) }
  fn from_stand_in(take saved: SavedModel) -> Model? { saved.opened() }
}

pub Fleet is StandIn {
  fn stand_in(self) -> SavedFleet { SavedFleet.of(self) }
  fn from_stand_in(take saved: SavedFleet) -> Fleet? { saved.opened() }
}

pub fn Fleet.model(self, id: Int) -> Model? { @models.first_where(model => model.id == id) }

// Returns the new model's id. If the name is taken, it gets a number after it.
pub fn Fleet.add(edit self, name: Name, van: Van) -> Int {
  free_name = names.made_free(name, names_of(@models))
  var id = 1
  while @model(id) is not none { id += 1 }
  @models.push(Model { id, name: free_name, van })
  id
}

// The last model is never removed.
pub fn Fleet.remove(edit self, id: Int) {
  if @models.size > 1 { @models.retain(model => model.id != id) }
}

// Does nothing if the model has gone, as it may have in another tab.
pub fn Fleet.change_model(edit self, id: Int, change: fn(edit Model)) {
  position = @models.find_where(model => model.id == id) else return

  // allow(slow-guard): A fleet has few models, and this runs once for each edit.
  change(edit @models[position])
}

// Returns false if another model has that name.
pub fn Fleet.rename(edit self, id: Int, typed: Name) -> Bool {
  others = @models.filter_map(model => if model.id == id { none } else { some(model.name) })
  name = names.accepted(typed, others) else return false
  @change_model(id, model => model.name = name)
  true
}

// Returns false if another of the model's areas has that name.
pub fn Model.rename_area(edit self, i: Size, typed: Name) -> Bool {
  all = @van.area_names()
  @van.areas[i].name = names.accepted(typed, all[..i] + all[i + 1..]) else return false
  true
}
