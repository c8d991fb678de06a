// What the commands make of the records that they find.
import server/scenarios { CommandResult, run_command, write_file }
import ./descriptions { Description, link_entry }
import ./scenes { expect_refusal, with_description }

with scenarios

fn with_chain(scene: fn()) {
  links = [
    link_entry("trunk", "town", "hill"),
    link_entry("market", "hill", "market"),
    link_entry("clinic", "market", "clinic"),
  ]
  with_description(Description { links }, scene)
}

// `rest` is the JSON of the move's other members.
fn move(id: Str, day_and_time: Str, from: Int, to: Int, snr_before: Int, rest: [Str] = []) -> Text {
  members: List<Text> = [
    "\"id\":\"{id}\"",
    "\"began\":\"2027-01-{day_and_time}:00Z\"",
    "\"from\":\{\"mhz\":{from},\"width\":20}",
    "\"to\":\{\"mhz\":{to},\"width\":20}",
    "\"snr_before\":{snr_before}",
  ]
  "\{{(members + rest.map(member => copy member)).join(",")}}"
}

fn write_record(link: Str, moves: [Text], folder: Str = "data") {
  write_file("{folder}/{link}.moves.json", "\{\"moves\":[{moves.join(",")}]}")
}

const ordinary = `"is_after_busy_hours":false,"is_off_closed_channel":false`
const owed = `"is_after_busy_hours":true,"is_off_closed_channel":false`
const off_closed = `"is_after_busy_hours":false,"is_off_closed_channel":true`
const for_trunk = `"makes_room_for":"trunk"`
const kept = `"outcome":"kept"`
const reversed = `"outcome":"reversed"`
const overridden = `"outcome":"overridden"`

test "history lists every link's moves in order, and doesn't hide a damaged record" {
  with_chain(() => {
    expect run_command("history") == CommandResult {}

    write_record("trunk", [move("a", "01T11:00", 5180, 5200, 5)])
    write_record("market", [move("a", "01T10:00", 5180, 5200, 5, [for_trunk, kept])])
    expect run_command("history").stdout.lines() == [
      "2027-01-01T10:00:00.000Z market 5180/20 > 5200/20 to make room for trunk: kept",
      "2027-01-01T11:00:00.000Z trunk 5180/20 > 5200/20 at 5 dB: not settled",
    ]

    write_file("data/trunk.moves.json", "")
    expect_refusal("history", 1, "the record of trunk is damaged")
  })
}

test "history gives every reason and every outcome" {
  with_chain(() => {
    write_record("trunk", [
      move("b", "04T09:05", 5180, 5200, 5, [ordinary, kept]),
      move("e", "06T02:00", 5200, 5240, 28, [off_closed]),
    ])
    write_record("market", [
      move("a", "04T09:00", 5200, 5220, 30, [for_trunk, ordinary, kept]),
      move("d", "05T20:30", 5220, 5180, -2, [ordinary, overridden]),
    ])
    write_record("clinic", [move("c", "05T14:01", 5180, 5240, 27, [owed, reversed])])
    expect run_command("history") == CommandResult {
      stdout: """
        2027-01-04T09:00:00.000Z market 5200/20 > 5220/20 to make room for trunk: kept
        2027-01-04T09:05:00.000Z trunk 5180/20 > 5200/20 at 5 dB: kept
        2027-01-05T14:01:00.000Z clinic 5180/20 > 5240/20 after busy hours: reversed
        2027-01-05T20:30:00.000Z market 5220/20 > 5180/20 at -2 dB: overridden
        2027-01-06T02:00:00.000Z trunk 5200/20 > 5240/20 off a closed channel: not settled

        """,
    }
  })
}

test "history reads old records, from the folder that it's given, for the links described" {
  with_chain(() => {
    shift = move("a", "02T10:00", 5200, 5220, 30, [for_trunk, kept])
    write_record("market", [shift, move("b", "03T10:00", 5220, 5240, 9, [reversed])], folder: "old")
    write_record("soko", [move("c", "01T10:00", 5200, 5240, 7, [kept])], folder: "old")
    write_record("trunk", [move("d", "01T08:00", 5180, 5240, 5, [kept])])
    expect run_command("--data old history") == CommandResult {
      stdout: """
        2027-01-02T10:00:00.000Z market 5200/20 > 5220/20 to make room for trunk: kept
        2027-01-03T10:00:00.000Z market 5220/20 > 5240/20 at 9 dB: reversed

        """,
    }
  })
}

test "history prints nothing if one record is cut short" {
  with_chain(() => {
    write_record("trunk", [move("a", "04T09:05", 5180, 5200, 5, [kept])])
    write_file("data/market.moves.json", `{"moves": [{"id": "b", "beg`)
    expect_refusal("history", 1, "the record of market is damaged")
  })
}

test "the keeper doesn't start if the last move of a link that isn't described is open" {
  with_chain(() => {
    write_record("soko", [
      move("a", "03T10:00", 5200, 5220, 9, [kept]),
      move("b", "04T10:00", 5220, 5240, 5),
    ])
    expect_refusal("run", 1, "link soko has a move to settle")
  })
}
