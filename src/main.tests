// The command line, and the mistakes that a network's description can have.
import server/scenarios { CommandResult, run_command }

const demo: Str = embed "../demo/network.json"

test "check prints the way to each link" with scenarios {
  scenarios.run(main, autostart: false, files: [("network.json", demo)], () => {
    routes =
      "hill: town > hill\nmarket: town > hill > market\nclinic: town > hill > market > clinic\n"
    expect run_command("check") == CommandResult { stdout: routes }
    expect run_command("check --network absent.json").exit_code == 2
    expect run_command("").exit_code == 2
  })
}

table Mistake  | right: Str               | wrong: Str              | message: Str {
  no_home      | `"home": "town"`         | `"home": "city"`        | "no chain of links"
  ring         | `"mast": "clinic"`       | `"mast": "hill"`        | "reached another way"
  path_as_name | `"name": "hill"`         | `"name": "../hill"`     | "small letters"
  same_radio   | "hill/far"               | "hill/near/"            | "two radios have the URL"
  not_a_url    | "http://"                | "ssh://"                | "no http or https URL"
  no_width     | `"width": 20`            | `"width": 0`            | "width"
  no_reversal  | `"reversal_seconds": 10` | `"reversal_seconds": 0` | "reversal_seconds has to be"
  misspelled   | "poor_polls"             | "pour_polls"            | "pour_polls"
}

test "a mistake in the description is named" with scenarios {
  mistake = each(Mistake.all)
  text = demo.replace(mistake.right, mistake.wrong)
  scenarios.run(main, autostart: false, files: [("network.json", text)], () => {
    refusal = run_command("check")
    expect refusal.exit_code == 2 and refusal.stderr.contains(mistake.message)
  })
}

test "the token is never sent over the air in the clear" with scenarios {
  text = demo.replace("127.0.0.1", "10.0.0.1")
  scenarios.run(main, autostart: false, files: [("network.json", text)], () => {
    expect run_command("check").exit_code == 0
    expect run_command("RADIO_TOKEN=secret check").exit_code == 2
  })
}
