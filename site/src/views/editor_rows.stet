// The editor's table of surfaces.
import fields
import icons { Icon }
import text_search
import extra/data_table
import widgets/combobox { Combobox }
import ../rules/design
import ../rules/draft { Draft, Mistake }
import ../rules/glasses

data Place is fields.Fields { id: Int, at: Int }

const columns = [
  data_table.column("number", "No.", has_data: false),
  data_table.column("radius", "Radius", has_data: false),
  data_table.column("thickness", "Thickness", has_data: false),
  data_table.column("glass", "Glass", has_data: false),
  data_table.column("diameter", "Diameter", has_data: false),
  data_table.actions_column("Actions", width: 84),
]

pub view SurfaceRows(edit edited: Draft, mistake: Mistake?) {
  live places = List.filled_by(@edited.rows.size, at => Place { id: @edited.rows[at].id, at })
  live table = data_table.table(@places, place => "{place.id}", columns, data_table.Query {
    page_size: design.max_surfaces,
  })

  <data_table.Table table={@table} label="Surfaces to edit" class="rows" cards={false}>
    view cell(place, field) {
      if place.at >= @edited.rows.size { return }
      match field {
        "number" => "{place.at + 1}"
        "actions" => <RowButtons edited={edit @edited} at={place.at}/>
        else => <Field
          row={edit @edited.rows[place.at]}
          field={field}
          number={place.at + 1}
          is_last={place.at == @edited.rows.size - 1}
          is_faulty={mistake is some(found) and found.row == place.at and found.field == field}
        />
      }
    }
  </data_table.Table>
}

view Field(edit row: draft.Row, field: Str, number: Int, is_last: Bool, is_faulty: Bool) {
  match field {
    // A disabled field can't take the focus, so the box around it does, to say why.
    "radius" => <div
      tabindex={@row.plate.map(_ => 0)}
      data-tip={@row.plate.map(
        plate => "Held to a plate of {plate}. Release it to change its radius."
      )}
    >
      <input
        aria-label="Radius {number}"
        aria-invalid={is_faulty}
        disabled={@row.plate is not none}
        value={edit @row.radius}
      />
    </div>
    "diameter" => <input
      aria-label="Diameter {number}"
      inputmode="decimal"
      aria-invalid={is_faulty}
      value={edit @row.diameter}
    />
    "thickness" if not is_last => <input
      aria-label="Thickness {number}"
      inputmode="decimal"
      aria-invalid={is_faulty}
      value={edit @row.thickness}
    />
    "glass" if not is_last => <GlassField
      text={edit @row.glass}
      aria-label="Glass {number}"
      aria-invalid={is_faulty}
    />
    "glass" => <span class="muted last">"air"</span>
    else => {}
  }
}

// Once the field has a whole name in it, the list offers every other one too.
view GlassField(edit text: Text, ...Combobox) {
  names = ["air"] + glasses.catalogue.map(glass => glass.name)
  matches = if names.has(@text) {
    names
  } else {
    names.filter(name => text_search.contains(name, @text))
  }

  <Combobox text={@text} options={matches} on.input={@text = value} on.pick={@text = value} ...>
    view row(name) {
      {name}
      if glasses.read(name) is some(glass) { <small class="muted index">"{glass.index}"</small> }
    }
  </Combobox>
}

view RowButtons(edit edited: Draft, at: Int) {
  <div class="buttons">
    <button
      type="button"
      class="ghost icon small"
      aria-label="Insert a surface after {at + 1}"
      data-tip="Insert a surface after this one"
      disabled={@edited.rows.size >= design.max_surfaces}
      on.click={@edited.insert_after(at)}
    >
      <Icon name={icons.plus}/>
    </button>
    <button
      type="button"
      class="ghost icon small"
      aria-label="Remove surface {at + 1}"
      data-tip="Remove this surface"
      disabled={@edited.rows.size <= 2}
      on.click={@edited.remove(at)}
    >
      <Icon name={icons.trash}/>
    </button>
  </div>
}
