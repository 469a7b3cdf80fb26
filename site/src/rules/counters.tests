import ./plan { Plan }

fn plain_cap() -> Guide {
  plan = Plan {
    stitches: 30,
    rows: 20,
    shapings: [
      Shaping {
        id: 1,
        name: "Underarm",
        action: :bind_off,
        stitches: 3,
        edges: :both,
        first_row: 1,
      },
      Shaping { id: 2, name: "Cap", edges: :both, first_row: 3, interval: 4, times: 3 },
    ],
  }

  Guide(plan)
}

fn counted(guide: Guide, progress: Progress) -> Counters {
  count(guide, progress) else panic("the guide stops short of this place")
}

test "each instruction has its own tally" {
  var progress = Progress()
  progress.knit_to(7)
  counters = counted(plain_cap(), progress)
  expect counters.stitches() == 20
  expect counters.tallies.map(it => (it.done, it.total)) == [(6, 6), (4, 6)]
  expect counters.tallies[0].next_row is none and counters.tallies[1].next_row == 11
  expect counters.tallies[1].rows == [3, 7, 11]
}

test "a missed decrease leaves its tally until it's made up, and the total stays" {
  plan = plain_cap().plan
  var progress = Progress()
  progress.knit_to(8)
  progress.make_up(Change { shaping_id: 2, row: 7, edge: :left, action: :decrease, stitches: 1 })
  counters = counted(Guide(plan, progress.make_ups), progress)
  cap = counters.tallies[1]
  expect counters.stitches() == 21 and (cap.done, cap.total) == (3, 6)
  expect cap.next_row == 9 and cap.rows == [3, 7, 9, 11]
}

test "unpicking shows the counters that were written down on the way up" (moves: List<Bool>) {
  guide = plain_cap()
  var progress = Progress(), notebook = List<Counters?>()
  for is_knitting in moves {
    if is_knitting {
      notebook.push(count(guide, progress))
      progress.knit_to(notebook.size)
    } else if notebook.pop() is some(written) {
      progress.unpick_to(notebook.size)
      expect count(guide, progress) == written
    }
  }
}
