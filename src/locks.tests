import ./items { Story }
import ./samples { evening, show_of }

// The items that a change to the sample locks, with the shared ones in parentheses.
fn locked_by(change: Change) -> Text {
  show = show_of(evening)
  touched = touched_by(show, change)
  var found = List<Text>()
  for item in show.items {
    if touched.exclusive.has(item.slug) {
      found.push(item.slug)
    } else if touched.shared.has(item.slug) {
      found.push("({item.slug})")
    }
  }

  found.join(" ")
}

test "a change locks only its story and the neighbors on each side" {
  expect locked_by(:insert("otter", Story { length: 10 }, :after("fire"))) == "(fire) council"
  expect locked_by(:drop(["council"])) == "(fire) council panda"
  expect locked_by(:move("headlines", :before("end"))) == "headlines fire (weather) end"
}
