// A layer panel. Each layer keeps a copy of its label, so code that has only the layers, such as a
// renderer, can tell which is in front.
import precedence { Item, Label, OrderedList, Place, Relabeling }

data Layer { name: Text, label: Label }

type Panel {
  order: OrderedList = OrderedList.new(),
  layers: Map<Item, Layer> = Map(),
  relabelings: Int = 0,
}

fn Panel.add(edit self, name: Str, place: Place) -> Item {
  var changes = List<Relabeling>()
  item = @order.insert(place, change => changes.push(change))
  @apply(changes)
  @layers[item] = Layer { name, label: @order.label(item) }
  item
}

fn Panel.drag(edit self, first: Item, last: Item, place: Place) {
  var changes = List<Relabeling>()
  @order.move_run(first, last, place, change => changes.push(change))
  @apply(changes)
}

fn Panel.apply(edit self, changes: [Relabeling]) {
  for change in changes { @layers[change.item].label = change.to }
  @relabelings += changes.size
}

// Uses only the saved labels.
fn Panel.print(self, title: Str) {
  Console.print(title)
  for layer in @layers.values().sorted_by(layer => layer.label) {
    Console.print("  {layer.label.group().hex(8)} {layer.label.position().hex(8)}  {layer.name}")
  }
}

fn main() {
  var panel = Panel {}
  sky = panel.add("Sky", :last)
  boat = panel.add("Boat", :last)
  sail = panel.add("Sail", :last)
  sea = panel.add("Sea", :after(sky))
  panel.print("From back to front, with each layer's group and position:")

  panel.drag(boat, sail, :before(sea))
  panel.print("The boat and its sail go behind the sea, and only their labels change:")

  // Always inserting between the two newest layers is the quickest way to use up a gap.
  var newest = sea
  for n in 1..=1000 {
    newest = panel.add("Wave {n}", if n % 2 == 1 { :before(newest) } else { :after(newest) })
  }

  Console.print("With 1,000 waves crowded in, {panel.relabelings} changes have been reported.")
  is_in_step = panel.layers.all((item, layer) => layer.label == panel.order.label(item))
  Console.print("Every saved label is current: {is_in_step}")
  Console.print("The boat is behind the sea: {panel.order.precedes(boat, sea)}")
}
