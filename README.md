# Wireless Channel Keeper

Moves a rural network's radio links away from interference, without stranding a mast.

The keeper polls every link, and now and then scans for quieter channels. When a link stays poor it
plans a move, shifting a neighbor first if it has to. It arms both radios' timed reversals, retunes
the far end and then the near one, tests the link, confirms the change and records how it ended.
Separate branches move at the same time. If the far end kept a change that the near end reversed,
the keeper takes the near end after it, even after a crash.

Radios have to speak the small HTTP protocol in [PROTOCOL.md](PROTOCOL.md). So far only simulated
ones have.

## Try it

    stet build
    python3 demo/radios.py demo/network.json 15 hill &    # pretend radios, with hill jammed
    sleep 1
    tmp/main --network demo/network.json status
    timeout 8 tmp/main --network demo/network.json run
    tmp/main --network demo/network.json history

The history has a time, and then:

    market 5200/20 > 5220/20 to make room for hill: kept
    hill 5180/20 > 5200/20 at 5 dB: kept

| Command | What it does |
|-|-|
| `run` | Keeps the links until it's stopped, and logs to standard error. Have it restarted if it dies, since a move that was cut short may need it. |
| `check` | Checks the network's description, and calls no radio. |
| `status` | Asks every link how it is. Exits with 1 unless all are good. |
| `history` | Lists the moves that are recorded in `--data`, which is `data` by default. |

A mistake in the command line or the description exits with 2, and any other failure with 1.

Ctrl-C, SIGTERM or SIGHUP lets the moves under way finish. If one is then not settled, the keeper
goes on starting rescues for five reversal times. If that fails too, it names the links and exits
with 1: a mast may be stranded until it runs again. So a stop can take about 20 minutes at the
default `reversal_seconds`, and a service manager should allow for that. A second Ctrl-C kills it.

## Describing a network

Start from [demo/network.json](demo/network.json). `home` is the keeper's own mast, and the links
have to form a tree from there. A link's `near` end is the one toward home. It may be moved to any
of its `frequencies`, with its `width`, all in MHz.

If `RADIO_TOKEN` is set, it's sent to every radio as a bearer token, which takes https. `ca_file`
names a PEM file, for radios whose certificates are your own. `policy` may set any of these:

| Setting | Default | Meaning |
|-|-:|-|
| `poll_seconds` | 30 | The time between a link's polls |
| `scan_seconds` | 21600 | The time between its routine scans |
| `poor_below_db` | 15 | A poll is poor if either end's signal-to-noise ratio is lower |
| `poor_polls` | 10 | How many poor polls, with no good one between, lead to a move |
| `min_gain_db` | 6 | How much quieter the new channel has to be |
| `reversal_seconds` | 120 | How long a radio waits for a confirmation. Other time limits follow it |
| `retry_seconds` | 900 | The pause after a link has tried to move, or a scan has failed |
| `avoid_seconds` | 21600 | How long a link avoids a channel that failed its test |

## How sure it is

Proved:
- No confirmation is sent until both ends have answered on the new channel.
- In a move, no radio is retuned until both have said that they're armed, and the far end gets its
  order first. A rescue retunes only the near end, once that is armed. Nothing else retunes a radio.
- A move starts only after its channel has been reserved and the move recorded. No channel is
  reserved that overlaps one which the keeper has down for another link on either mast, counting
  both channels of a link that is moving.
- A move starts only after its link was given a turn, and no link has a turn together with one
  that's listed as beyond it.

Only tested:
- Working out which links lie beyond which, and that a turn lasts until the reversals have run out.
- Noticing a technician's changes, and learning the links' channels from radios and records.
- That no mast stays stranded and the record is true, under lost and late calls, kills, power cuts
  and a failing disk. The simulated radios check SPEC.md's three rules at every call.
- When a link counts as poor, which channel it gets, the calls' JSON and the command line.

All of it assumes that the radios keep to PROTOCOL.md, and that the description is true.
