test "a search that an earlier release saved has its criteria made again" {
  search = Search { words: "Java™" }
  saved_before = Criteria { words: ["javatm"], locations: [], min_pay: none }
  expect SavedSearch.upgrade(SavedSearchV1 { search, criteria: saved_before, after: 7 })
    == SavedSearch { search, criteria: Criteria { ..saved_before, words: ["java"] }, after: 7 }
}
