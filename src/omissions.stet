// Finds what a mesh file has that isn't in the ship's figures.

// The object and the group that some faces are in. Either may be empty.
pub data Naming { object: Text, group: Text }

// `namings` has an entry for each stretch of faces in an OBJ file, in order.
pub data Inventory { namings: List<Naming> = [], has_curves: Bool = false }

// `unused` names the faces that no part uses.
pub data Omission { file: Text, unused: List<Text>, has_curves: Bool }

fn Naming.shown(self) -> Text {
  if not @group.is_empty() { return @group }
  if @object.is_empty() { "(no name)" } else { @object }
}

// `objects` has what each part that uses the file asks for, where none is all of it.
pub fn find(file: Str, inventory: Inventory, objects: [Text?]) -> Omission {
  // Some faces are named just if no part has them.
  claim every naming in inventory.namings {
    naming.is_in_a_part(objects) or result.unused.has(naming.shown())
  }

  claim every name in result.unused { is_left_out(name, inventory, objects) }
  claim result.has_curves == inventory.has_curves

  asked = Set.of(objects)
  var unused = Set<Text>()
  for done, naming in inventory.namings {
    invariant every earlier in inventory.namings[..done] {
      earlier.is_in_a_part(objects) or unused.has(earlier.shown())
    }

    invariant every name: Text {
      if unused.has(name) { is_left_out(name, inventory, objects) }
    }

    is_used = asked.has(none) or asked.has(naming.object) or asked.has(naming.group)
    if not is_used { unused.add(naming.shown()) }
  }

  Omission { file, unused: unused.keys(), has_curves: inventory.has_curves }
}

spec fn Naming.is_in_a_part(self, objects: [Text?]) -> Bool {
  any asked in objects { asked is none or asked == @object or asked == @group }
}

spec fn is_left_out(name: Str, inventory: Inventory, objects: [Text?]) -> Bool {
  any naming in inventory.namings { naming.shown() == name and not naming.is_in_a_part(objects) }
}
