// The fleet as it's saved in the browser, and the model that's open.
import storage
import ../rules/samples { sample_fleet }

live store = storage.slot("fleet", sample_fleet())

var open_id = 1

pub live fleet = @store.value
pub live kit = @fleet.kit
pub live model = @fleet.model(@open_id) else @fleet.models[0]
pub live van = @model.van

pub fn open(id: Int) { @open_id = id }
