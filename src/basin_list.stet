// The list that a basin is picked from: the fifteen, and then the players' as they were when it
// opened.
import ./basin { Basin, BasinId }
import ./fifteen
import ./shelf

// `id` is none for a file that can't be read, or breaks a rule.
pub data Row { title: Text, id: BasinId? }

// Returns the row's place among the fifteen, or none if it's a player's.
pub fn Row.built_in_index(self) -> Size? {
  if @id is some(:built_in(index)) { index } else { none }
}

// The rows are frozen, since the App is copied at every key.
pub data BasinList { rows: Frozen<List<Row>>, is_folder_unreadable: Bool, selected: Size }

// Selects the current basin, or the first if that's no longer listed.
pub fn BasinList.open(current: Basin) -> BasinList {
  var rows = List<Row>(), is_folder_unreadable = false
  for index, given in fifteen.all { rows.push(Row { title: given.title, id: :built_in(index) }) }
  files = shelf.list() catch _ {
    is_folder_unreadable = true
    []
  }

  for file in take files {
    rows.push(Row { title: file.title, id: file.plan.map(plan => BasinId.own(plan)) })
  }

  selected = rows.find_where(row => row.stands_for(current)) else 0
  BasinList { rows: Frozen.of(rows), is_folder_unreadable, selected }
}

// A player's basin is found by its title, since its file may have changed.
fn Row.stands_for(self, basin: Basin) -> Bool {
  match basin.id {
    :built_in(_) => @id == basin.id
    :own(_) => @built_in_index() is none and @title == basin.title
  }
}
