// All that the manager has entered. This is what's saved, undone and exported.
import json { Json }
import unicode
import ./areas
import ./geometry { Point }
import ./kit { Kit }
import ./van { Name, Van }

// `choice` is where the manager last left the camera with a pass. A measurement may have changed
// since, so it's only a wish, and `Survey.outcome` decides.
pub data Model is Json { key id: Int, name: Name, van: Van, choice: Point? = none }
  where areas.have_own_names(van.areas), "needs each of its areas to have its own name"

// Two models with one name would look like one model with two templates. `is_in_inches` is only for
// the sheets, so it's kept out of the Kit, where changing it would start every search again.
pub data Fleet is Json { kit: Kit, models: List<Model>, is_in_inches: Bool = false }
  where not models.is_empty() and are_distinct(models),
    "needs at least one model, each with its own name"

fn are_distinct(models: [Model]) -> Bool {
  Set.of(models.map(model => model.id)).size == models.size
    and Set.of(models.map(model => unicode.name_key(model.name))).size == models.size
}

pub fn Fleet.model(self, id: Int) -> Model? { @models.first_where(model => model.id == id) }

pub fn Fleet.model_named(self, name: Str) -> Model? {
  @models.first_where(model => unicode.name_key(model.name) == unicode.name_key(name))
}

// Returns the new model's id. If the name is taken, it gets a number after it.
pub fn Fleet.add(edit self, name: Name, van: Van) -> Int {
  var free_name = copy name, number = 1
  while @model_named(free_name) is not none {
    number += 1
    free_name = "{name} {number}"
  }

  var id = 1
  while @model(id) is not none { id += 1 }
  @models.push(Model { id, name: free_name, van })
  id
}

// The last model is never removed.
pub fn Fleet.remove(edit self, id: Int) {
  if @models.size > 1 { @models.retain(model => model.id != id) }
}

// Does nothing if the model has gone, as it may have in another tab.
pub fn Fleet.change_model(edit self, id: Int, change: fn(edit Model)) {
  position = @models.find_where(model => model.id == id) else return

  // allow(slow-guard): A fleet has few models, and this runs once for each edit.
  change(edit @models[position])
}

// Returns false if another model has that name.
pub fn Fleet.rename(edit self, id: Int, name: Name) -> Bool {
  if @model_named(name) is some(other) and other.id != id { return false }
  @change_model(id, model => model.name = name)
  true
}
