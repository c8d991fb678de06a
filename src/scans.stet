// Scans a link, unless busy hours or a technician's change put that off.
import ./board { Board }
import ./config { Config }
import ./health { Scan }
import ./holds
import ./network { Link }
import ./planner { Noise }
import ./preflight { Objection }
import ./purposes { Purpose }
import ./radio { End, Radio }
import ./turns

pub type ScanEnding = made | failed | held | waiting(Objection)

// `purpose` is that of the shift that the scan is for. A link's own scan has none, since it serves
// whatever comes next. The log tells of each spell of waiting once.
pub fn scan_or_wait(config: Config, link: Link, purpose: Purpose<Link>?) -> ScanEnding {
  ending = scan(config, link, purpose)
  if ending is :waiting(objection) and not Board.health(link.id).is_scan_waiting {
    Log.line("link {link.name}: not scanning yet, since {objection}")
  }

  if ending is not :held { Board.set_scan_waiting(link.id, ending is :waiting(_)) }
  ending
}

// Finds the noise on each channel, at each end.
fn scan(config: Config, link: Link, purpose: Purpose<Link>?) -> ScanEnding {
  claim before Radio.scan(scanned, _, _) {
    ends = config.radios[link.id]
    (identical(scanned, ends.far) or identical(scanned, ends.near))
      and turns.wait_for(link) returned some(_)
  }

  // The radios that a scan may cut off have been asked within its turn. Their last words have been
  // heeded since, and again since the other end's scan, during which a poll may hear of a change.
  claim before Radio.scan(_, _, _) {
    (after turns.wait_for(_) returned _ { preflight.answers_allow_scan(config, link) })
      and preflight.last_words_allow_scan(config, link)
      and (after Radio.status returned _ { preflight.last_words_allow_scan(config, link) })
      and (after Radio.scan returned _ { preflight.last_words_allow_scan(config, link) })
  }

  // The hours allowed the scan after the waits for its turn and for the radios' answers.
  claim before Radio.scan(_, _, _) {
    (after turns.wait_for(_) returned _ { holds.allows_work(config, link, purpose) })
      and after Radio.status returned _ { holds.allows_work(config, link, purpose) }
  }

  // A scan that has begun isn't held.
  claim if result is :held { Radio.scan never called }

  // A scan that knows it has to wait takes no turn, which would hold up the rest of its chain. The
  // polls will hear when the change is over.
  claim before turns.wait_for(_) { preflight.last_words_allow_scan(config, link) }

  // Neither silence nor a change elsewhere makes it wait.
  claim if result is :waiting(objection) { preflight.holds_up_scan(config, link, objection) }

  if holds.holds_work(config, link, purpose) { return :held }
  if preflight.recalled_change(config, link) is some(objection) { return :waiting(objection) }

  _turn = turns.wait_for(link) else return :failed
  :on(current) = Board.assignment(link.id) else return :failed
  if preflight.before_scan(config, link) is some(objection) { return :waiting(objection) }
  if holds.holds_work(config, link, purpose) { return :held }  // All that took time.

  var channels = copy link.channels, near = Noise(), far = Noise()
  channels.push_unique(current)

  // The ends scan one after the other, since a near end that is scanning can't pass on a call.
  for end in [End.far, End.near] {
    if preflight.recalled_change(config, link) is some(objection) { return :waiting(objection) }
    scanner = if end is :far { config.radios[link.id].far } else { config.radios[link.id].near }
    heard = scanner.scan(channels, config.policy.scan_timeout()) else {
      Log.line("link {link.name}: the scan didn't finish")
      return :failed
    }

    edit noise = if end is :far { far } else { near }
    for i, channel in channels { noise[channel] = heard[i] }
  }

  Board.add_scan(link.id, Scan { made_at: Clock.monotonic(), near, far })
  :made
}
