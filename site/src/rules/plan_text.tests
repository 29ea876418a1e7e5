import ./health { Faults }
import ./rounding { Step }
import ./samples { World, chain, node, only }

test "a plan reads back as it was written" (world: World, step: Step) {
  plan = Plan { ..world.plan(900), round_to: step }
  expect read_plan(write_plan(plan)) == plan
}

const by_hand = `{"deadline": 900, "tree": {"call": {"name": "A", "service": "S"}, `
  + `"children": [{"call": {"name": "B", "service": "T", "retries": 2}}]}}`

test "a file that's written by hand needs no ids" {
  expect read_plan(by_hand).tree.calls().map(call => (call.id, Int(call.retries)))
    == [(0, 0), (1, 2)]
}

// The page wrote this before it had locks or slowest normal times.
const older_file = `{"deadline":24,"traffic":200,"faults":{},"tree":{"call":{"id":0,"name":"Page",`
  + `"service":"Frontend","work":20,"order":"sequential","timeout":2000,"retries":0,"pause":0,`
  + `"backoff":"fixed","need":"required","fallback_name":"","fallback_work":0},"children":[]}}`

test "an older file or save has no lock and no slowest normal work" {
  plan = read_plan(older_file)
  expect not plan.tree.call.is_locked and plan.tree.call.slowest_work is none
  expect read_saved_plan(older_file) == plan
}

test "an older file or save has a step of 1 ms" {
  expect read_plan(older_file).round_to == 1 and read_saved_plan(older_file)?.round_to == 1
}

test "a step that isn't one of the six is refused, naming the field" {
  for step in [-5, 0, 2, 7, 20, 200] {
    text = by_hand.replace(`"deadline"`, `"round_to": ` + "{step}, " + `"deadline"`)
    expect complaint(text) == "The field “round_to” must be 1, 5, 10, 25, 50 or 100 ms."
    expect read_saved_plan(text) is none
  }
}

test "a file or a save that breaks a rule is refused" {
  for (right, wrong) in [("2}", "10}"), (`"T"`, `" "`), (`"S"`, `"S", "need": "optional"`)] {
    text = by_hand.replace(right, wrong)
    expect read_plan(text) fails Unreadable { .. }
    expect read_saved_plan(text) is none
  }

  tree = chain(11, _ => node("A", 1).call, [node("A", 1)])
  expect read_plan(write_plan(Plan { deadline: 1, tree })) fails Unreadable {
    reason: "Calls can be nested at most 10 levels deep.",
  }
}

// It's empty if the file is opened.
fn complaint(text: Str) -> Text {
  _ = read_plan(text) catch Unreadable(problem) { return problem.reason }
  ""
}

test "a field that's misspelled or misplaced is named, and isn't skipped" {
  (right, wrong, path) = each(
    (`"retries"`, `"retry"`, "tree.children[0].call.retry"),
    (`"children"`, `"calls"`, "tree.calls"),
    (`"service": "S"`, `"service": "S", "children": []`, "tree.call.children"),
    (`"deadline"`, `"fault": {"T": "down"}, "deadline"`, "fault"),
  )
  expect complaint(by_hand.replace(right, wrong)).starts_with("A plan has no field “{path}”.")
}

test "a file's ids are made distinct at every level" {
  branch = node("A", 1, children: [node("A", 1)])
  tree = node("A", 1, children: [branch, branch])
  plan = read_plan(write_plan(Plan { deadline: 1, tree }))
  expect plan.tree.calls().map(call => call.id) == [0, 1, 2, 3, 4]
}

test "a file is refused for every fault that nothing calls, but “healthy” isn't a fault" {
  faults = `"faults": {"X": "down", "t": "hung", "W": "healthy", "Y": "hung", "Z": {"slow": 2}}, `
  expect complaint(by_hand.replace(`"deadline"`, faults + `"deadline"`))
    == "It has faults on “X”, “Y” and “Z”, which nothing calls."
  expect read_plan(by_hand.replace(`"deadline"`, `"faults": {"W": "healthy"}, "deadline"`))
    == read_plan(by_hand)
}

test "a file is refused for a second mark in any spelling, but a save with one still opens" {
  for (marks, reason) in [
    (`"t": "down", "S": "hung", " t": "down"`, "It marks “T” more than once."),
    (`"W": "healthy", "w": "healthy"`, "It marks “w” more than once."),
    (`"T": "down", "T": "down"`, "The field “faults.T” appears twice."),
  ] {
    expect complaint(by_hand.replace(`"deadline"`, `"faults": {` + marks + `}, "deadline"`))
      == reason
  }

  save = by_hand.replace(`"deadline"`, `"faults": {"T": "down", "t": "down"}, "deadline"`)
  expect read_saved_plan(save)?.faults == only("T", :down)
}

test "a file's services are matched as typed ones are" {
  tree = node("A", 1, children: [node("Catalog", 1), node("catalog ", 1)])
  plan = read_plan(write_plan(Plan { deadline: 1, faults: only("CATALOG", :down), tree }))
  expect plan.tree.services() == ["A", "Catalog"] and plan.faults == only("Catalog", :down)
}

test "a file can have 200 calls, but not 201" {
  for (count, is_read) in [(200, true), (201, false)] {
    tree = node("A", 1, children: List.filled(count - 1, node("B", 1)))
    expect complaint(write_plan(Plan { deadline: 1, tree })).is_empty() == is_read
  }
}

// It begins with its subject, has one mark at its end, and has no label with a colon.
fn is_sentence(reason: Str) -> Bool {
  subjects = ["It ", "The ", "A plan ", "An outline ", "Calls ", "Every call "]
  subjects.any(subject => reason.starts_with(subject))
    and (reason.ends_with(".") or reason.ends_with("?"))
    and not reason.ends_with("?.")
    and not reason.contains(": ")
}

const wrong_values: List<Text> = [
  "null", "true", "-1", "0.5", "9e2", "99999999999999999999", `"x"`, `""`, `"\ud800"`, "[]", "[1]",
  "\{}", `{"x": 1}`, `{"": 1}`, `{"slow": 1}`, `{"down": 3}`, `{"slow": 3, "down": 1}`,
]

fn full_file() -> Text {
  write_plan(Plan {
    deadline: 900,
    round_to: 25,
    faults: only("B", :down),
    tree: node("A", 1, children: [node("B", 1, slowest_work: 2, is_locked: true)]),
  })
}

test "however a file is damaged, the reason is a whole sentence" {
  text = full_file()
  pieces = wrong_values + ["", ",", ":", "}", "]", `"`, `"id":1,`]
  piece = pieces[each(0..pieces.size)]
  for from in 0..text.size {
    for cut in [0, 1, 2, 3, 5, 9] {
      reason = complaint(text[..from] + piece + text[min(from + cut, text.size)..])
      expect reason.is_empty() or is_sentence(reason)
    }
  }
}

test "a file that's cut short anywhere is said to be incomplete" {
  text = json.pretty(full_file())
  for size in 1..text.trim().size {
    expect complaint(text[..size]) == "It isn't complete JSON, since it ends too soon."
  }
}

test "whatever is wrong with a field's value, the sentence names the field" {
  for (path, value) in [
    ("deadline", "900"),
    ("round_to", "25"),
    ("faults.B", `"down"`),
    ("tree.children[0].call.need", `"required"`),
    ("tree.children[0].call.timeout", "1000"),
  ] {
    (before, after) = full_file().cut_last_text(":" + value)
    for wrong in wrong_values {
      reason = complaint(before + ":" + wrong + (after else panic("the file has the value")))
      expect is_sentence(reason) and reason.contains("“{path}")
    }
  }
}

test "each kind of mistake in the JSON has its own sentence" {
  expect complaint(" ") == "It is empty."
  expect complaint("\{\n  deadline: 900 }") == "It isn't valid JSON at line 2, column 3."
  expect complaint(by_hand + "\nt") == "It isn't valid JSON at line 2, column 1."
  expect complaint("[1, 2]") == "The plan must be an object."
  expect complaint(`{"colour": 1}`) == "A plan has no field “colour”."
  expect complaint(`{"dedline": 1}`) == "A plan has no field “dedline”. Did you mean deadline?"
  expect complaint("\{}") == "The field “deadline” is needed."
  expect complaint(`{"deadline": 9, "deadline": 9}`) == "The field “deadline” appears twice."
  expect complaint(by_hand.replace("2}", "10}"))
    == "The field “tree.children[0].call.retries” must be from 0 to 9."
  expect complaint(by_hand.replace("2}", `2, "slowest_work": 60001}`))
    == "The field “tree.children[0].call.slowest_work” must be from 0 to 60,000 ms."
  expect complaint(`{"faults": {"T": {"slw": 3}}}`)
    == "The name of the field “faults.T.slw” must be healthy, slow, down or hung."

  level = `{"call": {"name": "A", "service": "S"}, "children": [`
  expect complaint(`{"deadline": 1, "tree": ` + level.repeat(1000) + "]}".repeat(1000) + "}")
    == "Calls can be nested at most 10 levels deep."
}

test "a save with two marks on one service opens with the last" {
  for (marks, faults) in [
    (`"T": "down", "t": "hung"`, only("T", :hung)),
    (`"t": "hung", "T": "down"`, only("T", :down)),
    (`"T": "down", "t": "healthy"`, Faults()),
  ] {
    save = by_hand.replace(`"deadline"`, `"faults": {` + marks + `}, "deadline"`)
    expect read_saved_plan(save)?.faults == faults
  }
}
