// Finds out what's locked, by trying to lock it.
import io
import ./items { Item }
import ./locks { Neighbors }

// The items that someone holds, with the shared ones in parentheses.
pub fn held_items(folder: Path, order: [Item]) -> Text {
  probe = locks.open(io.Folder.open_to_edit(folder))
  var found = List<Text>()
  for item in order {
    if probe.try_all(Neighbors { shared: [item.slug] }) is not none {
      found.push(item.slug)
    } else if probe.try_all(Neighbors { exclusive: [item.slug] }) is not none {
      found.push("({item.slug})")
    }
  }

  found.join(" ")
}
