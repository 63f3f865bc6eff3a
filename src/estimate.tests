import ./samples { batch }

// Some records in one category, of which the first few have findings.
data Batch { path: Text, size: Size, findings: List<Int> = [], intake: Size = 0 }

fn split(batches: [Batch]) -> Group {
  records = batches.flat_map(each => batch(each.path, 1))
  var entries = List<Entry>()
  for number, Batch { size, findings, intake, .. } in batches {
    for at in 0..size {
      entries.push(Entry { record: records[number], intake, finding: findings.get(at) })
    }
  }

  split_by_intake(entries, 0)
}

test "categories that are within one are pooled, and not weighted by size" {
  group = split([
    Batch { path: "a", size: 6, findings: [0] },
    Batch { path: "b", size: 2, findings: [10] },
  ])

  expect group.estimate == Estimate { total: 40.0, errors: 4.0 } and group.is_balanced
}

test "categories or intakes that are exactly one out are weighted by size" {
  (path, intake) = each(("b", 0), ("a", 3))
  group = split([
    Batch { path: "a", size: 6, findings: [0, 0, 0] },
    Batch { path, size: 6, findings: [10], intake },
  ])

  expect group.estimate == Estimate { total: 60.0, errors: 6.0 }
  expect group.unrepresented == 0 and not group.is_balanced
}

test "a part with no findings is left out, and is unrepresented in the groups above it" {
  group = split([
    Batch { path: "a/x", size: 4, findings: [0, 6] },
    Batch { path: "a/y/deeper", size: 4 },
    Batch { path: "b", size: 8, findings: [0, 0] },
  ])

  expect group.estimate == Estimate { total: 24.0, errors: 4.0 }
  expect group.unrepresented == 4 and not group.is_balanced
}

test "a category with no findings that's within one is represented, even if it has children" {
  group = split([
    Batch { path: "a", size: 8, findings: [1, 3] },
    Batch { path: each("b", "b/x"), size: 2 },
  ])

  expect group.estimate == Estimate { total: 20.0, errors: 10.0 } and group.unrepresented == 0
}

test "large findings that nearly cancel leave the exact truth" {
  large = 1_000_000_000_000
  group = split([
    Batch { path: "a", size: 3, findings: [large, large, 2] },
    Batch { path: "b", size: 7, findings: [-large, -large, -1, 0, 0, 0, 0], intake: 3 },
  ])

  expect group.estimate == Estimate { total: 1.0, errors: 6.0 }
}
