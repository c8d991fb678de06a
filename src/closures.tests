// `closed_mhz` in the description, and what `check` says of it.
import server/scenarios { CommandResult, run_command }
import ./descriptions { Description, link_entry }
import ./scenes { expect_refusal, with_description }

with scenarios

const band: List<Int> = [5180, 5200, 5220, 5240, 5260]

// Runs a scene on trunk, market and school, each of which has a width and its frequencies.
fn with_closed(
  closed_mhz: Str,
  channels: [(Int, List<Int>)] = [(20, band), (20, band), (20, band)],
  scene: fn(),
) {
  var links = [
    link_entry("trunk", "town", "hill"),
    link_entry("market", "hill", "market"),
    link_entry("school", "town", "school"),
  ]
  for i, (width, frequencies) in channels {
    links[i].width = width
    links[i].frequencies = frequencies
  }

  with_description(Description { links, closed_mhz }, scene)
}

fn expect_endings(trunk: Str, market: Str, school: Str) {
  stdout = "trunk: town > hill{trunk}\nmarket: town > hill > market{market}\nschool: town > school{school}\n"
  expect run_command("check") == CommandResult { stdout }
}

test "check lists the closed frequencies in their order, but none that only touch a range" {
  channels: List<(Int, List<Int>)> = [
    (20, [5580, 5600, 5620, 5680]),
    (20, [5660, 5590, 5180]),
    (20, [5659, 5180, 5591]),
  ]
  with_closed(`["5600-5650"]`, channels, () => {
    expect_endings(" (closed: 5600, 5620)", "", " (closed: 5659, 5591)")
  })
}

test "a channel's whole width counts, down to half a megahertz" {
  with_closed(`["5210-5230"]`, [(20, band), (21, band), (40, [5190, 5200, 5240, 5250])], () => {
    expect_endings(" (closed: 5220)", " (closed: 5200, 5220, 5240)", " (closed: 5200, 5240)")
  })
}

test "ranges may overlap, come in any order and lie inside a channel" {
  ranges = `["5245-5300", "5181-5182", "5235-5255"]`
  with_closed(ranges, [(20, band), (20, [5260, 5180]), (20, [])], () => {
    expect_endings(" (closed: 5180, 5240, 5260)", " (closed: 5260, 5180)", "")
  })
}

test "the list may close nothing, or everything" {
  with_closed(`[]`, () => expect_endings("", "", ""))

  all = " (closed: 5180, 5200, 5220, 5240, 5260)"
  with_closed(`["1-3000000"]`, () => expect_endings(all, all, all))
}

test "every command refuses a malformed range, and names closed_mhz" {
  closed_mhz = each(
    `["5650-5600"]`,
    `["5210-5230", "5600-5600"]`,
    `["5600"]`,
    `["5600-5650.5"]`,
    `["0-5650"]`,
    `["5600-3000001"]`,
    `["5600-99999999999999999999999"]`,
    `["+5600-5650"]`,
    `["5600 - 5650"]`,
    `["5600-5650-5700"]`,
    `["-5650"]`,
    `["5600-"]`,
    `[""]`,
    `[5600]`,
    `[{"low":5600,"high":5650}]`,
    `"5600-5650"`,
  )
  with_closed(closed_mhz, () => {
    for command in ["check", "history", "hours", "status", "run"] {
      expect_refusal(command, 2, "closed_mhz")
    }
  })
}
