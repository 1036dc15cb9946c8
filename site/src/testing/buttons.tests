// The labels of the page's buttons. The tests spell them only here, so one can be renamed in one
// place.

// The toolbar.
pub const undo = "Undo"
pub const redo = "Redo"
pub const release_all = "Release all"
pub const examples = "Examples"
pub const scale = "Scale"
pub const edit_design = "Edit design"

// The surfaces, the offers and the sets. An offer is given by its title.
pub fn plates_for(surface: Int) -> Text { "Plates for surface {surface}" }
pub fn release(surface: Int) -> Text { "Release surface {surface}" }
pub fn accept(offer: Str) -> Text { "Accept {offer}" }
pub fn accept_set(number: Int) -> Text { "Accept set {number}" }
pub const show_all = "Show all surfaces"
pub const find_sets = "Find whole sets"
pub const stop = "Stop"

// The revised design and the order.
pub const download = "Download CSV"
pub const print = "Print"
pub const copy_order = "Copy order"
pub const hold_radii = "Hold these radii"

// The design's editor.
pub fn insert_after(surface: Int) -> Text { "Insert a surface after {surface}" }
pub fn remove(surface: Int) -> Text { "Remove surface {surface}" }
pub const add_element = "Add an element"
pub const paste_prescription = "Paste a prescription"
pub const use_surfaces = "Use these surfaces"
pub const save_design = "Save design"

// The shop's plates.
pub const edit_plates = "Edit plates"
pub fn save_plates(count: Int) -> Text { "Save {count.with_noun("plate", "plates")}" }

// The other dialogs.
pub const scale_design = "Scale design"
pub const cancel = "Cancel"
pub const replace_design = "Replace"
pub const discard = "Discard"
pub const keep_editing = "Keep editing"
