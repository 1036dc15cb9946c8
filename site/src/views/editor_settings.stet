// The editor's fields for the design's name, its light and its limits.
import ../rules/editing/mistakes { Field, Setting }
import ../rules/editing/settings { Settings }

// Each field's label, and what it shows while it's blank.
table wording(setting: Setting) -> (Str, Str?) {
  :design_name    => ("Name", none)
  :beam           => ("Beam, mm", none)
  :field_angle    => ("Field angle, °", "None")
  :pupil          => ("Entrance pupil, mm", "0")
  :tolerance      => ("Focal length ± %", none)
  :min_edge       => ("Thinnest edge", none)
  :max_edge       => ("Thickest edge", "No limit")
  :back_focus     => ("Back focus ± mm", "No limit")
  :max_blur       => ("Greatest blur, µm", "No limit")
  :max_field_blur => ("Greatest field blur, µm", "No limit")
}

pub view SettingFields(edit settings: Settings, faulty: Field?) {
  <div class="settings">
    for setting in Setting.all {
      (label, placeholder) = wording(setting)

      // A phone's keypad for decimals has no minus sign, which the pupil may need.
      is_decimal = setting is not :design_name | :pupil

      <label>
        {label}
        <input
          inputmode={if is_decimal { some("decimal") } else { none }}
          aria-invalid={faulty == :setting(setting)}
          value={edit @settings.text(setting)}
          placeholder={placeholder}
        />
      </label>
    }
  </div>
}
