import ./actions
import ./criteria { Search }
import ./posting { Posting }
import ./protocol {
  ForApplicant, ForPosting, ForSearch, SaveSearch, SetPay, TwoEmployers, TwoPostings,
}
import ./upgrade { run_upgrade }

fn request_from(kind: u8, which: u8, size: u8) -> Request {
  (id, other) = ("id{which % 3}", "id{size % 3}")
  words = "word ".repeat(Int(size % 10) + 1)
  match kind % 10 {
    0 => :subscribe(ForApplicant { applicant: id })
    1 => :unsubscribe(ForApplicant { applicant: id })
    2 => :save_search(SaveSearch { applicant: id, name: other, search: Search { words } })
    3 => :remove_search(ForSearch { applicant: id, name: other })
    4 => :post(Posting { id, employer: other, title: words, location: "Leeds" })
    5 => :close(ForPosting { id })
    6 => :set_pay(SetPay { id, pay: Int(size) })
    7 => :merge_vacancies(TwoPostings { id, other })
    8 => :merge_employers(TwoEmployers { employer: id, other })
    else => :next
  }
}

test "the count never drifts, and only more applicants, searches and postings are refused" (
  steps: [(u8, u8, u8); 60],
  limit: u8,
) {
  var state = State()
  for n, (kind, which, size) in steps {
    request = request_from(kind, which, size)
    var draft = copy state
    _ = actions.apply(edit draft, request, Moment.epoch(), () => "d{n}") catch _ { continue }
    charge(edit draft, state, allowance(request, Int(limit) * 20)) catch _ {
      expect request is :subscribe(_) | :save_search(_) | :post(_)
      expect count_all(draft) > max(count_all(state), Int(limit) * 5)
      continue
    }

    state = draft
    expect state.row_bytes == count_all(state)
  }
}

test "an upgrade counts the rows that an earlier build saved" {
  var state = State()
  for kind in [u8(0), 2, 4] {
    _ = actions.apply(edit state, request_from(kind, 0, 0), Moment.epoch(), () => "d")
  }

  run_upgrade(edit state, 1)
  expect state.row_bytes == count_all(state) and state.row_bytes > 0
}
