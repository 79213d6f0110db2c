// These tests run the real main on a simulated machine.
import server/scenarios { CommandResult, run_command }

const one_word =
  `{"rules": [], "words": [{"text": "Hi", "left": 1, "top": 2, "right": 9, "bottom": 12}]}`

fn with_tool(scene: fn()) {
  files: [(Str, [u8])] = [("page.json", one_word)]
  scenarios.run(main, autostart: false, files: files, scene)
}

test "a page is read from a file or from standard input" with scenarios {
  with_tool(() => {
    from_file = run_command("page.json")
    expect from_file.exit_code == 0
    expect json.parse(from_file.stdout).at("unplaced_words").item(0).at("text").text() == "Hi"
    expect run_command("", input: one_word) == from_file
    expect run_command("-", input: one_word) == from_file
  })
}

test "a bad page exits with 1, and a bad command line with 2" with scenarios {
  with_tool(() => {
    slanted = `{"words": [], "rules": [{"x1": 0, "y1": 0, "x2": 5, "y2": 5}]}`
    expect run_command("", input: slanted) == CommandResult {
      exit_code: 1,
      stderr: "retable: \"rules[0]\": must be horizontal or vertical\n",
    }

    expect run_command("", input: "").exit_code == 1
    expect run_command("missing.json") == CommandResult {
      exit_code: 2,
      stderr: "retable: \"missing.json\": no such file or folder\n",
    }

    expect run_command("--nope").exit_code == 2
  })
}
