// Records for the tests, and a slow check of the balance that's written from the spec's words.
import ./record { Record }
import ./report { ReportRow }

// There are few names, so that generated records often share a category.
pub type Name = a | b | c
pub type Place = top | one(Name) | two(Name, Name) | three(Name, Name, Name)

pub fn records_at(places: [Place], prefix: Str = "r") -> List<Record> {
  List.filled_by(places.size, at => Record {
    id: "{prefix}{at}",
    categories: places[at].categories(),
  })
}

pub fn Place.categories(self) -> List<Text> {
  match self {
    :top => []
    :one(x) => [x.name]
    :two(x, y) => [x.name, y.name]
    :three(x, y, z) => [x.name, y.name, z.name]
  }
}

// Each has some records in one place.
pub type BatchSize = Int where 1 <= it <= 30
pub type Batches = List<(Place, BatchSize)> where it.size <= 5

pub fn records_in(batches: Batches, prefix: Str = "r") -> List<Record> {
  records_at(batches.flat_map(((place, size)) => List.filled(size, place)), prefix)
}

// Returns `count` records in a category such as "North/Leeds".
pub fn batch(path: Str, count: Size) -> List<Record> {
  categories: List<Text> = path.split('/').map(name => "{name}")
  List.filled_by(count, at => Record { id: "{path}#{at}", categories })
}

// Returns a record with no categories for each letter, which is its id.
pub fn lettered(letters: Str) -> List<Record> {
  letters.char_list().map(letter => Record { id: "{letter}" })
}

// Reads records such as "a:North/Leeds b:West c", where c has no categories.
pub fn listed(text: Str) -> List<Record> {
  text.words().map(word => {
    (id, path) = word.cut(':')
    Record { id, categories: path.map(names => names.split('/').map(name => "{name}")) else [] }
  })
}

pub fn ids(records: [Record]) -> List<Text> { records.map(record => record.id) }

pub fn by_id(records: [Record]) -> List<Record> { records.sorted_by(record => record.id) }

pub fn members(records: [Record], category: [Text]) -> Int {
  records.count(record => record.categories.first_items(category.size) == category)
}

pub fn is_in_row(record: Record, row: ReportRow) -> Bool {
  record.categories.first_items(row.category.size) == row.category
    and (not row.stops_here or record.categories == row.category)
}

pub fn categories_of(records: [Record]) -> Set<List<Text>> {
  var found = Set<List<Text>>()
  for record in records {
    for depth in 1..=record.categories.size { found.add(copy record.categories[..depth]) }
  }

  found
}

// The records that share a quota: a parent's child, or with no name, those that stop at the parent.
pub data Group { parent: List<Text>, name: Text? }

pub fn Group.members(self, records: [Record]) -> Int {
  name = @name else return records.count(record => record.categories == @parent)
  members(records, @parent + [name])
}

pub fn groups_of(records: [Record]) -> List<Group> {
  var found = Set<Group>()
  for record in records {
    for depth in 0..=record.categories.size {
      found.add(Group { parent: record.categories[..depth], name: record.categories.get(depth) })
    }
  }

  found.keys()
}

// Each group's count in any prefix is less than one away from its share of its parent's count.
pub fn is_proportionate(order: [Record]) -> Bool {
  for group in groups_of(order) {
    (size, parent_size) = (group.members(order), members(order, group.parent))
    var count = 0, parent_count = 0
    for at in 0..order.size {
      count += group.members(order[at..at + 1])
      parent_count += members(order[at..at + 1], group.parent)
      if (count * parent_size - parent_count * size).abs() >= parent_size { return false }
    }
  }

  true
}

test "the check refuses an order that's a whole record out, at either level" {
  expect is_proportionate(batch("a", 1) + batch("b", 2))
  expect not is_proportionate(batch("a", 2) + batch("b", 2))
  expect not is_proportionate(batch("a/x", 2) + batch("a/y", 2))
}

test "the check refuses an order in which only the records that stop at a parent are out" {
  expect not is_proportionate(batch("a", 2) + batch("a/x", 1) + batch("a/y", 1))
  expect not is_proportionate(records_at([:one(:a), :one(:b), :top, :top]))
  expect is_proportionate(records_at([:one(:a), :top, :one(:b), :top]))
}
