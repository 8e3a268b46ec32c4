// These tests run the real main on a simulated machine.
import server/scenarios { CommandResult, run_command }

const words = """
  language,hand,dog,water
  English,hand,dog,water
  French,manus,hound,aqua
  German,hand,hound,water
  Italian,manus,hound,?
  """

fn with_files(scene: fn()) {
  scenarios.run(
    main,
    autostart: false,
    files: [("words.csv", words), ("bad.csv", "l,dog\nA,x\nA,y")],
    scene,
  )
}

fn refusal(message: Str) -> CommandResult {
  CommandResult { exit_code: 2, stderr: "famtree: {message}\n" }
}

test "a table is read" with scenarios {
  with_files(() => {
    expect run_command("words.csv") == CommandResult { stdout: "4 languages, 3 meanings\n" }
  })
}

test "a mistake is reported with its file" with scenarios {
  with_files(() => {
    expect run_command("bad.csv") == refusal("bad.csv: line 3: A already has a row")
    expect run_command("missing.csv") == refusal("missing.csv: no such file or folder")
  })
}
