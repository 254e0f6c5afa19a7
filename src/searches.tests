import ./state { State }
import ./upgrade { run_upgrade }

test "searches that an earlier release saved have their criteria made again, in any size of batch" {
  limit = each(1..=5)
  search = Search { words: "Java™", locations: ["New York"] }
  saved_before = Criteria { words: ["javatm"], locations: [["new york"]], min_pay: none }
  keys: List<Key> = [("an", "a"), ("an", "b"), ("ann", "a"), ("bob", "a")]

  var state = State()
  for key in keys {
    row = SavedSearch.upgrade(SavedSearchV1 { search, criteria: saved_before, after: 7 })
    state.searches.saved.put(key, row)
  }

  run_upgrade(edit state, limit)
  criteria = Criteria { words: ["java"], locations: [["newyork"]], min_pay: none }
  expect state.searches.saved.all().to_list()
    == keys.map(key => (key, SavedSearch { search, criteria, after: 7 }))
}
