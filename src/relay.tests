import server/scenarios { CommandResult, run_command }

fn print_numbers() -> u8 {
  print(
    30,
    () => 0,
    (edit _, page, edit out) => {
      _ = tasks.sleep(1ms * (page * page % 11))
      out.add("{page} ")
    },
  ) catch _ {
    return 1
  }

  0
}

test "pages that cores finish out of order are printed in order" with scenarios {
  scenarios.run(print_numbers, autostart: false, () => {
    expect run_command("STET_CORES={each(1, 2, 4)}")
      == CommandResult { stdout: List.filled_by(30, page => "{page} ").join("") }
  })
}

test "a page waits for those before it, and a core for a buffer" {
  var pile = Pile { page_count: 3, free: List.filled(2, Output.new()) }
  expect pile.next_job() is some(:fill(0, _)) and pile.next_job() is some(:fill(1, _))
  expect pile.hand_in(1, Output.new()) is none and pile.next_job() is none
  expect pile.hand_in(0, Output.new()) is not none and pile.hand_back(Output.new()) is not none

  // Page 1 is still being printed.
  expect pile.next_job() is some(:fill(2, _)) and pile.hand_in(2, Output.new()) is none
  expect pile.next_job() is some(:stop)
}
