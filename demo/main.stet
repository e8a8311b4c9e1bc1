// A program that uses the package. It lets the categories of a small zoo come from its animals.
import lattice { Changes, Lattice }

fn print_changes(edit_made: Str, changes: Changes<Text>) {
  Console.print(edit_made)
  for group in changes.appeared { Console.print("  + {group}") }
  for group in changes.vanished { Console.print("  - {group}") }
}

fn add(edit zoo: Lattice<Text, Text>, animal: Str, traits: [Text]) {
  changes = zoo.insert(animal, traits) catch refusal {
    Console.print("can't add {animal}: {refusal}")
    return
  }

  print_changes("add {animal}", changes)
}

fn main() {
  var zoo = Lattice<Text, Text>.new(group_limit: 8)
  add(edit zoo, "duck", ["feathers", "flies", "swims"])
  add(edit zoo, "penguin", ["feathers", "swims"])
  add(edit zoo, "swift", ["feathers", "flies"])
  add(edit zoo, "bat", ["flies", "fur"])
  add(edit zoo, "otter", ["fur", "swims"])

  if zoo.lookup(["swims"]) is some(found) {
    Console.print("{found.items} swim, and also have {found.further_traits}")
    Console.print("  broader: {found.broader}")
    Console.print("  narrower: {found.narrower}")
  }

  if zoo.remove("duck") is some(changes) { print_changes("remove duck", changes) }
}
