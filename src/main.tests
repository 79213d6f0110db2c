// These tests run the real main on a simulated machine.
import server/scenarios { CommandResult, run_command }
import ./page { Page }
import ./random_pages { scrawled_page }
import ./report { Report }

const one_word =
  `{"rules": [], "words": [{"text": "Hi", "left": 1, "top": 2, "right": 9, "bottom": 12}]}`

fn with_tool(scene: fn()) {
  files: [(Str, [u8])] = [("page.json", one_word)]
  scenarios.run(main, autostart: false, files: files, scene)
}

test "a page is read from a file or from standard input" with scenarios {
  with_tool(() => {
    from_file = run_command("page.json")
    expect from_file.exit_code == 0
    expect json.parse(from_file.stdout).at("unplaced_words").item(0).at("text").text() == "Hi"
    expect run_command("", input: one_word) == from_file
    expect run_command("-", input: one_word) == from_file
  })
}

test "a bad page exits with 1, and a bad command line with 2" with scenarios {
  with_tool(() => {
    slanted = each(
      `{"words": [], "rules": [{"x1": 0, "y1": 0, "x2": 5, "y2": 5}]}`,
      `{"rules":[{"x1":0,"y1":0,"x2":50,"y2":1}],"words":[]}`,
    )

    expect run_command("", input: slanted) == CommandResult {
      exit_code: 1,
      stderr: "retable: \"rules[0]\": must be horizontal or vertical\n",
    }

    expect run_command("", input: "").exit_code == 1
    expect run_command("missing.json") == CommandResult {
      exit_code: 2,
      stderr: "retable: \"missing.json\": no such file or folder\n",
    }

    expect run_command(
      each("--nope", "--tolerance=-1", "--min-gap 0", "--format xml", "--rows all")
    ).exit_code == 2
  })
}

// A box of two rows, whose middle rule stops 3 short, with a gap of 20 in words that are 10 high.
const two_rows = `
  {"rules": [{"x1": 0, "y1": 0, "x2": 60, "y2": 0}, {"x1": 3, "y1": 20, "x2": 60, "y2": 20},
             {"x1": 0, "y1": 40, "x2": 60, "y2": 40},
             {"x1": 0, "y1": 0, "x2": 0, "y2": 40}, {"x1": 60, "y1": 0, "x2": 60, "y2": 40}],
   "words": [{"text": "a", "left": 10, "top": 5, "right": 20, "bottom": 15},
             {"text": "b", "left": 40, "top": 5, "right": 50, "bottom": 15},
             {"text": "c", "left": 10, "top": 25, "right": 20, "bottom": 35},
             {"text": "d", "left": 40, "top": 25, "right": 50, "bottom": 35}]}
  `

fn listed(options: Str) -> Text {
  run_command("--format text {options}", input: two_rows).stdout
}

test "each option reaches the rebuilding" with scenarios {
  with_tool(() => {
    expect listed("").ends_with("row 1, column 1: d  [c; b]\n")
    expect listed("--tolerance 2").starts_with("Table 0: 1 row, 2 columns")
    expect listed("--tolerance 2 --rows lines").starts_with("Table 0: 2 rows, 2 columns")
    expect listed("--min-gap 21").starts_with("Table 0: 2 rows, 1 column,")
    expect listed("--header-rows 0").ends_with("d  [c]\n")
    expect listed("--header-columns 0").ends_with("d  [b]\n")
  })
}

fn as_json(input: Page) -> Text {
  rules = input.rules.map(rule => {
    "\{\"x1\": {rule.left}, \"y1\": {rule.top}, \"x2\": {rule.right}, \"y2\": {rule.bottom}}"
  })

  words = input.words.map(word => {
    "\{\"text\": {json.encode(word.text)}, " + json.encode(word.box).trim_prefix("\{")
  })

  "\{\"rules\": [{rules.join(", ")}], \"words\": [{words.join(", ")}]}"
}

type OddTexts = List<Text> where it.size <= 5

test "any page is read in full, and its report is written in full" (seed: u64, odd_texts: OddTexts)
    with scenarios {
  var input = scrawled_page(seed)
  for at, text in odd_texts.first_items(input.words.size) { input.words[at].text = text }
  with_tool(() => {
    ran = run_command("", input: as_json(input))
    expect ran.exit_code == 0
    expect json.decode<Report>(ran.stdout) == rebuild.rebuild(input)
  })
}
