// What the report says when the search gives up.
import random
import server/scenarios { run_command }
import ../main { with_tool }
import ./clients { Client }
import ./random_clients { ModelField, model_client, revised }

test "--effort says when the search gives up" with scenarios {
  with_tool(() => {
    // Each pair of these meets, and there are two columns. It takes a search two steps to see that.
    Client {
      kinds: `{"p": ["open"], "q": ["open"], "r": ["open"]}`,
      columns: [`{"name": "F1", "type": "flag"}`, `{"name": "F2", "type": "flag"}`],
      fields: [
        `{"name": "a", "type": "flag", "kinds": ["p", "q"]}`,
        `{"name": "b", "type": "flag", "kinds": ["q", "r"]}`,
        `{"name": "c", "type": "flag", "kinds": ["r", "p"]}`,
      ],
      records: "id,kind,status,a,b,c\n",
    }.write()

    (option, reason) = each(
      (" --effort 1 --dry-run", "The search gave up, so it may still fit. Try a larger --effort."),
      (
        " --effort 1",
        "The search gave up, so it might have fit. Now that the other fields are published, "
          + "they can't move to make room.",
      ),
      (" --effort 2", "No arrangement has room for it as well as a, b."),
      ("", "No arrangement has room for it as well as a, b."),
    )
    ran = run_command("layout fields records out --new-client{option}")
    expect ran.exit_code == 1 and ran.stdout.contains("Left out: c, flag\n  {reason}\n")
  })
}

// These all fit in two columns, but only if d or a is moved from the first one that's free.
const chain: List<ModelField> = [
  ModelField { name: "a", kinds: ["a"], statuses: ["open"] },
  ModelField { name: "d", kinds: ["c"], statuses: ["open"] },
  ModelField { name: "b", kinds: ["a", "b"], statuses: ["open"] },
  ModelField { name: "c", kinds: ["b", "c"], statuses: ["open"] },
]

test "a run that has published its map doesn't suggest a larger --effort" with scenarios {
  with_tool(() => {
    model_client(["T0", "T1"], chain).write()
    command = "layout fields records out --new-client"
    expect run_command("{command} --dry-run").exit_code == 0
    ran = run_command("{command} --effort 1")
    expect ran.exit_code == 1 and run_command(command).exit_code == 1
    expect not ran.stdout.contains("Try a larger --effort")
  })
}

test "if the report suggests a larger --effort, it's not too late for one" (seed: u64)
    with scenarios {
  // Random fields seldom make the search give up, but these do: one fills a column, and the chain
  // needs the other two.
  has_chain = each(false, true)
  filler = ModelField { name: "filler", kinds: ["a", "b", "c"], statuses: ["open"] }
  first_fields: List<ModelField> = if has_chain { [filler] + chain } else { [] }

  var rng = random.new(seed), wanted = List<ModelField>(), was_suggested = false
  command = "layout fields records out --new-client"
  with_tool(
    () => for _ in 0..2 {
      for _ in 0..4 { wanted = revised(edit rng, wanted) }
      model_client(["T0", "T1", "T2"], first_fields + wanted).write()
      at_best = run_command("{command} --dry-run")
      for option in [" --dry-run", ""] {
        if run_command("{command} --effort 1{option}").stdout.contains("Try a larger --effort") {
          expect run_command("{command} --dry-run") == at_best
          was_suggested = true
        }
      }
    }
  )

  expect was_suggested or not has_chain
}
