// What `score` prints.
import server/scenarios { CommandResult }
import ../main { best_of_four, four_rows, run_score_on, with_program }

test "a tree is scored" with scenarios {
  with_program(() => {
    expect run_score_on(four_rows, best_of_four) == CommandResult { stdout: "3\n" }
    expect run_score_on(four_rows, "((English,French),(German,Italian));")
      == CommandResult { stdout: "4\n" }
  })
}
