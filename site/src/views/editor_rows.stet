// The editor's table of surfaces.
import fields
import icons { Icon }
import text_search
import extra/data_table
import widgets/combobox { Combobox }
import ../rules/design
import ../rules/editing/mistakes { Column, Field }
import ../rules/editing/rows { Row, insert_after, remove_row }
import ../rules/glasses

data Place is fields.Fields { id: Int, at: Int }

const columns = [
  data_table.column("number", "No.", has_data: false),
  data_table.column(Column.radius.name, "Radius", has_data: false),
  data_table.column(Column.thickness.name, "Thickness", has_data: false),
  data_table.column(Column.glass.name, "Glass", has_data: false),
  data_table.column(Column.diameter.name, "Diameter", has_data: false),
  data_table.actions_column("Actions", width: 84),
]

pub view SurfaceRows(edit rows: List<Row>, faulty: Field?) {
  live places = List.filled_by(@rows.size, at => Place { id: @rows[at].id, at })
  live table = data_table.table(@places, place => "{place.id}", columns, data_table.Query {
    page_size: design.max_surfaces,
  })

  <data_table.Table table={@table} label="Surfaces to edit" class="rows" cards={false}>
    view cell(place, field) {
      if place.at >= @rows.size { return }
      if Column.from_name(field) is some(column) {
        <Cell
          row={edit @rows[place.at]}
          column={column}
          number={place.at + 1}
          is_last={place.at == @rows.size - 1}
          is_faulty={faulty == :cell(place.at, column)}
        />
      } else if field == "number" {
        "{place.at + 1}"
      } else {
        <RowButtons rows={edit @rows} at={place.at}/>
      }
    }
  </data_table.Table>
}

view Cell(edit row: Row, column: Column, number: Int, is_last: Bool, is_faulty: Bool) {
  match column {
    // A disabled field can't take the focus, so the box around it does, to say why.
    :radius => <div
      tabindex={@row.plate.map(_ => 0)}
      data-tip={@row.plate.map(
        plate => "Held to a plate of {plate}. Release it to change its radius."
      )}
    >
      <input
        aria-label="Radius {number}"
        aria-invalid={is_faulty}
        disabled={@row.plate is not none}
        value={edit @row.radius}
      />
    </div>
    :diameter => <input
      aria-label="Diameter {number}"
      inputmode="decimal"
      aria-invalid={is_faulty}
      value={edit @row.diameter}
    />
    :thickness if not is_last => <input
      aria-label="Thickness {number}"
      inputmode="decimal"
      aria-invalid={is_faulty}
      value={edit @row.thickness}
    />
    :glass if not is_last => <GlassField
      text={edit @row.glass}
      aria-label="Glass {number}"
      aria-invalid={is_faulty}
    />
    :glass => <span class="muted last">"air"</span>
    :thickness => {}
  }
}

// Once the field has a whole name in it, the list offers every other one too.
view GlassField(edit text: Text, ...Combobox) {
  names = ["air"] + glasses.catalogue.map(glass => glass.name)
  matches = if names.has(@text) {
    names
  } else {
    names.filter(name => text_search.contains(name, @text))
  }

  <Combobox text={@text} options={matches} on.input={@text = value} on.pick={@text = value} ...>
    view row(name) {
      {name}
      if glasses.read(name) is some(glass) { <small class="muted index">"{glass.index}"</small> }
    }
  </Combobox>
}

view RowButtons(edit rows: List<Row>, at: Int) {
  <div class="buttons">
    <button
      type="button"
      class="ghost icon small"
      aria-label="Insert a surface after {at + 1}"
      data-tip="Insert a surface after this one"
      disabled={@rows.size >= design.max_surfaces}
      on.click={insert_after(edit @rows, at)}
    >
      <Icon name={icons.plus}/>
    </button>
    <button
      type="button"
      class="ghost icon small"
      aria-label="Remove surface {at + 1}"
      data-tip="Remove this surface"
      disabled={@rows.size <= 2}
      on.click={remove_row(edit @rows, at)}
    >
      <Icon name={icons.trash}/>
    </button>
  </div>
}
