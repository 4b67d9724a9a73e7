// Files that are refused, and odd ones that aren't. input.tests has the finer points.
import server/scenarios { CommandResult, run_command, write_file }
import ../main { with_tool }
import ../money { Usd }
import ./days { Day, Person, Restaurant, dish, person, small_day }

test "a bad file is refused" with scenarios {
  with_tool(() => {
    expect run_command("x")
      == CommandResult { exit_code: 2, stderr: "lunch: \"x\": no such file or folder\n" }
    expect run_command("-", input: small_day().replace("Bo", "Ann"))
      == CommandResult { exit_code: 2, stderr: "lunch: two people are named Ann\n" }
  })
}

// Ann would like a Wrap, and there's one other person. Deli has nothing else.
fn ann_and(other: Person, delivery_fee: Usd = 0) -> Day {
  Day {
    restaurants: [Restaurant { name: "Deli", delivery_fee, menu: [dish("Wrap", 10)] }],
    people: [person("Ann", 15, ["Wrap"]), other],
  }
}

test "a choice matches whatever its case, and someone may list nothing" with scenarios {
  file = ann_and(person("Bo", 15, []), delivery_fee: 1)
    .file()
    .replace(`["Deli","Wrap"]`, `["deli","WRAP"]`)
  expect file.contains("WRAP")
  with_tool(() => {
    write_file("day.json", file)
    result = run_command("day.json")
    expect result.exit_code == 0
    expect result.stdout == """
      Confirmed: Deli
        Name   Meal  Price   Fee   Bill  Limit
        Ann    Wrap  10.00  1.00  11.00  15.00
        Total        10.00  1.00  11.00

      Without lunch
        Bo listed no meals

      Lunch is confirmed for 1 of 2.

      """
  })
}

test "one unknown dish refuses the whole file" with scenarios {
  file = ann_and(person("Bo", 15, [])).file().replace("[]", `[["Deli","Soup"]]`)
  with_tool(() => {
    expect run_command("-", input: file) == CommandResult {
      exit_code: 2,
      stderr: "lunch: Bo lists Soup, which isn't on the menu at Deli\n",
    }
  })
}

test "two people can't have the same name in different cases" with scenarios {
  with_tool(() => {
    expect ann_and(person("ANN", 15, ["Wrap"])).order()
      == CommandResult { exit_code: 2, stderr: "lunch: two people are named ANN\n" }
  })
}
