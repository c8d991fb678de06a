# Wireless Channel Keeper

The keeper moves a rural network's radio links away from interference, without stranding a mast. It's
for a provider that reaches villages through chains of links and manages each radio over those same
links, where a bad change of channel can cut off the radio that would have to undo it.

It watches every link, and moves one that stays poor to a quieter channel. Both radios are first told
to go back by themselves unless the change is confirmed, and the keeper confirms it only after a test.

Radios have to speak the small HTTP protocol in [PROTOCOL.md](PROTOCOL.md). So far only simulated
ones have.

## Try it

This builds the keeper and runs it for ten seconds on three pretend links, one of which is jammed. Run
it from the top of the project. It needs python3.

    stet build
    python3 demo/radios.py demo/network.json 15 hill &    # pretend radios, with hill jammed
    sleep 1
    tmp/main --network demo/network.json status
    timeout 10 tmp/main --network demo/network.json run
    tmp/main --network demo/network.json history

`status` shows that the hill link is poor:

    hill: poor on 5180/20, 5 dB
    market: good on 5200/20, 30 dB
    clinic: good on 5180/20, 30 dB

`run` logs what it does about that, and records its moves in the folder `data`. The hill's only other
channel was the market's, so `history` lists two moves, each after its time:

    market 5200/20 > 5220/20 to make room for hill: kept
    hill 5180/20 > 5200/20 at 5 dB: kept

## Running it

For a network of your own, write a `network.json` as the next section says, try it with `check` and
`status`, and then leave `run` running. Every command takes `--network` for a description with another
name, and `--data` for another folder of records. There are five commands:

- `run` keeps the links until it's stopped, and logs to standard error. Have it restarted if it dies,
  since a move that was cut short may need it.
- `check` checks the network's description, and lists each link's route and closed frequencies. It
  calls no radio.
- `status` asks every link how it is. It exits with 1 unless all are good.
- `hours` says until when each link is busy or free, now or `--at` an RFC 3339 time. It calls no radio.
- `history` lists the moves that are recorded in `--data`, which is `data` by default.

A mistake in the command line or the description exits with 2, and any other failure with 1.

Ctrl-C, SIGTERM or SIGHUP lets the moves under way finish. If one is then not settled, the keeper
goes on starting [rescues](#rescues) for five reversal times. If that fails too, it names the links and
exits with 1: a mast may be stranded until it runs again. So a stop can take about 20 minutes at the
default `reversal_seconds`, and a service manager should allow for that. A second Ctrl-C kills it.

## Describing a network

Start from [demo/network.json](demo/network.json). `home` is the keeper's own mast, and the links
have to form a tree from there. A link's `near` end is the one toward home. It may be moved to any
of its `frequencies` that isn't closed, with its `width`, all in MHz.

Every command refuses a URL that isn't http or https. It also refuses two radios with the same URL,
ignoring letter case, the scheme's own port (80 for http, 443 for https), and the path's doubled and
final slashes. Any other difference makes two radios, so two names for one host aren't noticed.

If `RADIO_TOKEN` is set, it's sent to every radio as a bearer token, which takes https. `ca_file`
names a PEM file, for radios whose certificates are your own. `policy` may set any of these:

| Setting | Default | Meaning |
|-|-:|-|
| `poll_seconds` | 30 | The time between a link's polls |
| `scan_seconds` | 21600 | The time between its routine scans |
| `poor_below_db` | 15 | A poll is poor if either end's signal-to-noise ratio is lower |
| `urgent_below_db` | 6 | A link that stays poor is urgent if its latest `poor_polls` measured polls were all lower |
| `poor_polls` | 10 | How many poor polls, with no good one between, lead to a move |
| `min_gain_db` | 6 | How much more than its present signal a poor link has to be promised |
| `reversal_seconds` | 120 | How long a radio waits for a confirmation. Other time limits follow it |
| `retry_seconds` | 900 | The pause after a link has tried to move, or a scan has failed |
| `avoid_seconds` | 21600 | How long a link avoids a channel that failed its test |

## How a link is moved

The keeper polls every link, and now and then scans for quieter channels. When a link stays poor it
scans it and plans a move. That's a *try*. It then arms both radios' timed reversals, retunes the far
end and then the near one, tests the link, confirms the change and records how it ended.

A link's *chain* is the links that lead to it and those beyond it. The links of one chain take
*turns*, so the keeper scans or changes only one of them at a time. Separate branches move at the same
time.

### Scans

A scan may drop its link, so it waits while one of the link's radios, or one beyond it, is in the
middle of a technician's change. The log says `not scanning yet` once, and the scan is tried again
every `poll_seconds`. A move that needs the scan waits too.

### Choosing a channel

A channel *promises* each end its present signal-to-noise ratio, plus how much quieter the channel is
there. A link is promised the lower of its two, and the *quietest* channel is the one with the best
promise.

A link's *neighbors* share a mast with it, and it can't take a channel that overlaps one of theirs. So
the keeper may *shift* a neighbor first, but only if no free channel would do as much. It scans that
neighbor afresh. If that scan fails or has to wait, the plan does without that neighbor. No shift
begins for a link that has recovered.

### Testing the channel

A test lasts a quarter of `reversal_seconds` from when the link comes up, but ends three quarters of
that time into the move at the latest. It needs five readings, all good enough. It fails if a radio
says that it hears no signal once the link has come up, and lost calls don't count against it.

### Rescues

A move is `not settled` until its outcome is known. The far end may have kept a change that the near
end reversed, which strands its mast. So the keeper takes the near end to the new channel to look for
it, even after a crash. That's a *rescue*.

A rescue takes the link down, so none begins while the near end hears a signal on the old channel. The
move then stays `not settled` until the far radio answers. A rescue also waits until the link has had
a whole `reversal_seconds` to come back since the latest reversal, unless the far end is known to have
saved the new channel.

## Busy hours

A scan or a move cuts off everything beyond its link. To keep them out of working hours, give the
top level or any link `busy_hours`, and the top level a `utc_offset` from `-14:00` to `+14:00`:

    "utc_offset": "+03:00",
    "busy_hours": ["mon-fri 08:00-17:00", "sat 22:00-02:00"],

A span has a day or a range of days, which may wrap (`sat-mon`), and two local times from `00:00` to
`23:59`. The start is included and the end isn't. An end at or before the start is on the next day.
A link is *busy* during its own spans, the top level's and those of every link beyond it, and
otherwise *free*. Every command refuses a link that is never free.

- No scan, move or neighbor's shift begins on a busy link. The log says `waiting, since it's busy`
  once in each busy spell, and the work starts within a few polls of its end. Work that has begun is
  finished, and polls and rescues ignore the hours.
- An *urgent* link (see `urgent_below_db`) is scanned and moved though it's busy. But a busy neighbor
  is never shifted, so a link that needs its channel tries again once it's free.
- A link that stayed poor while it was busy is *owed* a move once it's free. If it still stays poor,
  that's an ordinary move. Otherwise it's scanned, and goes to the quietest other free channel that
  promises a good signal. That move shifts nobody and is kept only if all its readings are good.
  `history` gives its reason as `after busy hours`.
- The debt ends when that move is tried or finds no channel, when a kept move or a technician gives
  the link another channel, and at a restart.

There's no daylight saving: the offset is fixed, so edit it and restart when the clocks change. And a
night's scan can't see daytime noise, so the channel that it picks may turn out poor by day too.

## Closed frequencies

When the regulator closes part of the band, add it at the top level and restart the keeper:

    "closed_mhz": ["5600-5650"],

A range is two whole numbers from 1 to 3000000, with the lower one first, and ranges may overlap. A
channel is *closed* if any of its width lies inside a range. Edges that only touch don't count.
`check` lists each link's closed frequencies, as in `trunk: town > hill (closed: 5600, 5620)`.

- No link is moved or shifted to a closed channel. Scans still listen there.
- A link that's on one, even by a technician's hand, leaves as soon as it's free or urgent, whatever
  its signal. It goes where an owed move would, and the move is kept on the same terms. `history`
  gives the reason as `off a closed channel`.
- If there's no such channel, the link **stays on the closed one**, and the log says `is on a closed
  channel, and no other good channel can be had`. If it stays poor, it may then make an ordinary
  move. It tries again after each `retry_seconds`.

There's one exception. If the keeper starts with a move that isn't settled, and that move's channel
has since been closed, a rescue still looks for the far end there, since the mast could otherwise
stay stranded. The link then leaves as any other would. To avoid this, stop the keeper with a signal
and see that it exits with 0 before you start it with the new range. That can't be done while the far
radio is dead, and each rescue then goes to the closed channel.

## Limits

**A link may take up to 65 s to come back after a retuning,** at the default `reversal_seconds`, and
that scales with the setting. It's 80 s if calls to a radio that's cut off fail at once. A slower
link fails every test, but is left to come back if it takes no more than `reversal_seconds`. One that's
slower still may be kept down by rescues, so set `reversal_seconds` to at least twice what your
slowest link takes.

- Dropouts that come after a test, or between two of its readings, are missed. A link that keeps
  dropping out isn't moved for that, if its signal is good whenever it's up.
- A move that's put off keeps its link's scan while the link stays poor, until the next routine one.
- A link stays on a closed channel while a neighbor's near radio hasn't answered since the start, its
  own scans fail, or its other channels are avoided or held by neighbors. Another link may take its
  only way off. `status` doesn't say that a channel is closed, and nor does the log while scans fail.
- An owed move doesn't remember which channels were poor by day, so a link may swap between two of
  them all week. Since it shifts nobody, a link that needs a shift only by day may never get one.
- A channel that the far radio refuses to tune to isn't avoided, so it's tried again and again.
- A channel is avoided even if its test failed because of an outage nearer home.
- A move waits only once for a mast that has just gone dark, and so may begin during a technician's
  longer change there, if no poll heard of it.
- If the data folder is removed and made again while the keeper runs, a second keeper can start on it.

## What is proved and what is only tested

The rules are numbered as in [NOTES.md](NOTES.md). A radio's *last word* is the latest status that it
gave, unless that was in one of the keeper's own changes.

1. **Both ends answer.** It's proved that no confirmation is sent, in a move or a rescue, until both of
   that link's radios have answered on the new channel.

   It's only tested that a move has five readings that are good enough, and how long its test lasts.

2. **Neighbors don't overlap.** It's proved that a link is retuned only to a channel that it has
   reserved, and holds its old one until the move is settled. It can't reserve one that overlaps a
   channel which the keeper has down for a neighbor. The neighbors' radios are asked first, and none
   answers that it's on an overlapping channel, or would go back to one. A move heeds their last words
   too, but a rescue doesn't.

   It's only tested that the keeper catches up with a technician's changes, and with its own records
   after a restart.

3. **Nothing beyond is changing.** It's proved that a link is moved or rescued only in its turn, while
   no other link of its chain has one. The radios of the chain's other links are asked within that
   turn, and none answers that it's changing. A move heeds their last words too. If a radio is silent,
   a move waits once and asks again, and may then go ahead. A rescue doesn't wait.

   It's only tested that this wait, and a turn, last until the reversals have run out, also after a
   restart, and that a scan keeps its turn to its end.

4. **Both ends are armed, and the far end goes first.** It's proved that in a move no radio is retuned
   until both have said that they're armed. The far end's order is sent first, though it may be lost. A
   rescue retunes only the near end, once that is armed. Nothing else arms, retunes or confirms a radio.

   It's only tested that a move fits in the time before its reversal.

5. **No mast stays stranded.** It's proved that the near end is confirmed only after the far end has
   confirmed, or in a rescue has said that it has saved the new channel. A near end that is back on the
   old channel, with no signal and a silent far end, is judged to need a rescue.

   It's only tested that the rescue comes and works, under lost and late calls, kills, power cuts and a
   failing disk, and that a stop settles every move or exits with 1.

6. **The record is true.** It's proved that a move is saved before it's tried. Its outcome is saved only
   if both ends confirmed it, or both showed that outcome, with no change under way, after the last
   order to them. Only then is a channel freed: the old one if the move was kept, and otherwise the new
   one. Each save lists the move once, and keeps the other moves that were read from the file.

   It's only tested that every move gets an outcome in the end, and that the files read back, also after
   a power cut. A move's reason, and all that `history` prints, are only tested too.

7. **No scan comes amid a change.** It's proved that no radio is scanned until its link's radios and all
   those beyond have been asked, within the link's turn, and none answers that it's changing. Their last
   words are heeded too, before each end's scan.

   It's only tested that a technician's confirmation then gets through.

8. **A scan that waited is made.** It's proved that a scan waits for a change only if a radio of its
   link, or one beyond, tells of a change in its answer or its last word. It takes no turn if a last
   word already tells of one.

   It's only tested that the scan is tried again and made, that its wait is logged once, and that it
   holds up no poll, move or rescue of another link.

9. **Nothing begins on a busy link.** It's proved that no scan or move begins unless the link was found
   free, or urgent, after its turn came and the radios were asked. For a neighbor's shift, or a scan
   that's made for one, only free will do. Given the spans, a link counts as busy in every minute of its
   own, the top level's and those beyond it.

   It's only tested that the keeper is given every span in the description, each for the right link,
   that plans leave busy neighbors alone, and that a neighbor's scan is marked as being for a shift.
   Working out the local time, and when a link is urgent, are only tested too.

10. **Busy hours only put work off.** It's proved that the hours are never looked at to finish, settle
    or rescue a move that has begun. Nor do they stop a scan once its first end has been scanned.

    It's only tested that a link is busy at no other time, and when a busy spell ends. It's also only
    tested that work which waited starts soon after and is logged once, and that a rescue comes as soon
    as with no hours. Everything about owed moves is only tested.

11. **No link moves to a closed channel.** It's proved that no move or shift to a closed channel is
    planned or made. A channel counts as closed just if some of its width lies inside one of the ranges.
    This doesn't cover the rescue of a move from before a restart. And if a move off a closed channel
    fails, the radios go back there by themselves.

    It's only tested that after a restart a stranded mast is rescued on a newly closed channel, and that
    a move which needs no rescue doesn't go back there. Reading the ranges, what `check` lists and
    everything about leaving a closed channel are only tested too.

12. **Old records still open.** This is only tested.

13. **A rescue leaves alone a link that works, or may be coming back.** It's proved that a reading in
    which the near end hears a signal is never judged to need a rescue. The near end is asked again
    before each of a rescue's orders to retune it, and none is sent if it answers that it has a signal
    on another channel.

    It's only tested that the near end's latest answer stands if it's silent then. It's also only tested
    that a rescue waits for the link to come back, even after a restart and in a stop, and that it
    doesn't wait for a far end that's known to have saved the channel.

14. **A dropout fails a test.** It's proved that no move or shift is confirmed if, after one of its
    test's readings showed the link to be up, a radio said in a later one that it hears nothing.

    It's only tested that the channel is then avoided, and that lost calls don't fail a test.

15. **Shifts are fresh and needed.** It's proved that a plan shifts only neighbors whose scans are dated
    from the start of its try on. No shift begins unless the poor link's latest measured poll was found
    not to be good, after the shift's turn came and the radios were asked.

    It's only tested that scans and tries get the right dates, that the latest poll is kept, and that
    what the link's radios have said since counts too. So is which neighbors are scanned, and that a
    link tries again after a scan that failed or waited.

A keeper that never scanned or moved a link would pass the proofs. That it does is only tested. So
are these, which several rules rely on: when a link counts as poor, which channel it gets, remembering
last words, which URL is which radio's, the command line, and each call's path and JSON, including the
channel and the reversal time that a radio is sent.

The simulated radios check rules 1 to 3 at every retuning or confirmation, rule 7 at every scan, rule
13 at every rescue, and rule 11 at every retuning except a rescue on a newly closed channel.
The scripts in test/ run the built program, also over https with `ca_file` and `RADIO_TOKEN`, and need
python3 and openssl.

The description is checked at run time, including that its links form a tree. The keeper also stops
with a panic if it would end or go on with a move that isn't under way, or take a radio's word for the
channel of a link that it's moving.

All of it assumes that the radios keep to PROTOCOL.md, and that the description is true. Rules 2, 3
and 7 can miss a technician's work that the keeper doesn't hear of in time (see NOTES.md). Rules 9
and 10 go by the clock of the keeper's machine.
