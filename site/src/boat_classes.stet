// Finding a boat's class.
import ../../src/boats { ListedBoat }
import ../../src/classes { ListedClass }

pub fn class_of(classes: [ListedClass], boat: ListedBoat) -> read ListedClass {
  from classes

  classes[classes.find_where(class => class.id == boat.class_id) else panic("her class is listed")]
}
