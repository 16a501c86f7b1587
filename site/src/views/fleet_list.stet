// The screen that lists every model with its result.
import fields
import icons { Icon }
import extra/data_table
import widgets/toasts
import ../rules/names { Name }
import ../rules/plan { Plan }
import ../rules/samples
import ../rules/van { Van }
import ../state/garage
import ../state/plans
import ../state/screens
import ../wording
import ./fleet_file { FleetFile, UnreadableFleets }

data Row { id: Int, name: Text, has_template: Bool, summary: Text, cable: Int? }
pub Row is fields.Fields

fn Row.of(plan: Plan) -> Row {
  summary = match plan.outcome {
    :template(at) => wording.position(at)
    :none_works(reasons) =>
      reasons.map(reason => "{wording.broken(reason.rule, plan.scene)}.").join(" ")
  }

  Row {
    id: plan.model.id,
    name: plan.model.name,
    has_template: plan.outcome is :template(_),
    summary,
    cable: plan.cable()?.length,
  }
}

fn open(id: Int) {
  garage.open(id)
  screens.show(:place)
}

fn add(name: Name, van: Van) {
  open(garage.change(fleet => fleet.add(name, van)))
  Window.focus("model-name")
}

fn duplicate(id: Int) {
  model = garage.fleet.model(id) else return
  add(model.name, model.van)
}

fn remove(row: Row) {
  garage.change(fleet => fleet.remove(row.id))
  toasts.show("Deleted “{row.name}”. Undo brings it back, until you reload.")
}

pub view FleetList() {
  live rows = plans.all.map(Row.of)
  live columns = [
    data_table.column("name", "Model"),
    data_table.column("has_template", "Result"),
    data_table.column("summary", "Position, or reasons", sortable: false, cell_class: "wrap"),
    data_table.column("cable", "Cable"),
    data_table.actions_column("Actions", width: 104),
  ]
  live table = data_table.table(@rows, row => "{row.id}", @columns)

  <section>
    <header>
      <h2>
        "Templates for {@rows.count(row => row.has_template)} of {@rows.size.with_noun("model", "models")}"
      </h2>
      <button on.click={screens.show(:template, has_every_sheet: true)}>
        <Icon name={icons.printer}/>"All sheets"
      </button>
      <button class="primary" on.click={add(names.for_new_model, samples.panel_van)}>
        <Icon name={icons.plus}/>"Add a model"
      </button>
    </header>
    <UnreadableFleets/>
    <data_table.Table table={@table} label="Van models">
      view cell(row, field) { <Cell row={row} field={field}/> }
    </data_table.Table>
    if @table.page_count > 1 { <data_table.Footer table={@table}/> }
    <FleetFile/>
  </section>
}

view Cell(row: Row, field: Str) {
  match field {
    "name" => <button class="link" aria-label="Open {row.name}" on.click={open(row.id)}>
      {row.name}
    </button>
    "has_template" if row.has_template => <span class="badge success">"Has a template"</span>
    "has_template" => <span class="badge danger">"No position works"</span>
    "summary" => <span class="summary">{row.summary}</span>
    "cable" => <span class="cable">{row.cable.map(wording.meters) else "–"}</span>
    else => <RowButtons row={row}/>
  }
}

view RowButtons(row: Row) {
  <button
    class="ghost icon"
    aria-label="Duplicate {row.name}"
    data-tip="Duplicate"
    on.click={duplicate(row.id)}
  >
    <Icon name={icons.copy_plus}/>
  </button>
  <button
    class="ghost icon"
    aria-label="Delete {row.name}"
    data-tip="Delete"
    disabled={garage.fleet.models.size == 1}
    on.click={remove(row)}
  >
    <Icon name={icons.trash}/>
  </button>
}
