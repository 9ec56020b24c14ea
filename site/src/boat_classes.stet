// Finding a boat's class, and picking one.
import ../../src/boats { ShownBoat }
import ../../src/classes { ShownClass }

pub fn class_of(classes: [ShownClass], boat: ShownBoat) -> read ShownClass {
  from classes

  classes[
    classes.find_where(class => class.id == boat.class_id) else panic("her class comes with her")
  ]
}

// With only one class, nobody has to pick one. Otherwise this is "", for none yet.
pub fn only_id(classes: [ShownClass]) -> Text {
  if classes is [only] { only.id } else { "" }
}

// If the chosen class is removed, this asks for another, even if only one is left. So nothing goes
// to a class that the person didn't mean.
pub view ClassPicker(
  classes: List<ShownClass>,
  chosen_id: Text,
  label: Str = "Class",
  on.choose: Text,
) {
  live is_chosen = classes.any(class => class.id == chosen_id)

  if @is_chosen and classes.size == 1 { return }

  <div class="class-picker">
    <label>
      {label}
      <select required value={if @is_chosen { chosen_id } else { "" }} on.change={on.choose(value)}>
        if not @is_chosen { <option value="">"Choose a class"</option> }
        for class in classes { <option value={class.id}>{class.name}</option> }
      </select>
    </label>
    if not @is_chosen and not chosen_id.is_empty() {
      <small class="field-error" role="alert">"That class has been removed."</small>
    }
  </div>
}
