// Generated histories of a tray whose adults are emerging.
import json
import server/scenarios { Reply }
import ./helpers { DaysAgo, days_ago, keeper, record }

pub type SpreadAge = Int where 40 <= it <= 46
pub type Sevenths = Int where 0 <= it <= 7

// A part of a tray's developing insects, and the day that their record is dated.
pub data Part { sevenths: Sevenths, days_ago: DaysAgo }

// In one of the trays some adults emerge, some pupae die, and then some are split off. That split
// may be undone.
pub data Round { tray: u8, emerged: Part, died: Part, split: Part, is_undone: Bool }
pub data TestTray { id: Int, developing: Int, days_old: Int }

// Takes at least `least` insects, and returns their entry. It's none if there are none to take.
fn TestTray.record(edit self, what: Str, part: Part, least: Int = 0) -> Reply? {
  count = min(max(@developing * part.sevenths / 7, least), @developing)
  if count == 0 { return none }

  @developing -= count
  day = days_ago(min(part.days_ago, @days_old))
  var body = json.object().put("count", count).put("day", day)
  if what == "deaths" or what == "transfers" { body = body.put("stage", "pupa") }
  reply = record(@id, what, body.finish())
  expect reply.status() == 201
  reply
}

// Where a test can look at the service, or change something, while rounds are played.
pub type Pause =
  | between_rounds(played: Int)
  | before_split(tray_id: Int)
  | after_split(new_tray_id: Int)
  | after_undoing

// Records each round, in a tray or in those that are split from it. A split takes at least
// `least_split` insects. Any `transfers` go with the rounds in turn, and come just before the
// split.
pub fn play(
  first: TestTray,
  rounds: [Round],
  at_pause: fn(Pause),
  least_split: Int = 0,
  transfers: [Part] = [],
) {
  var made: List<TestTray> = [first]
  for at, round in rounds {
    at_pause(:between_rounds(at))
    edit tray = made[Int(round.tray) % made.size]
    _ = (tray.record("emergences", round.emerged), tray.record("deaths", round.died))
    if transfers.get(at) is some(part) { _ = tray.record("transfers", part) }

    at_pause(:before_split(tray.id))
    entry = tray.record("splits", round.split, least_split) else continue
    (id, count) = (entry.int_at("new_tray_id"), entry.int_at("count"))
    at_pause(:after_split(id))

    if round.is_undone {
      expect keeper().delete("/entries/{entry.int_at("id")}").status() == 204
      tray.developing += count
      at_pause(:after_undoing)
    } else {
      days_old = min(round.split.days_ago, tray.days_old)
      made.push(TestTray { id, developing: count, days_old })
    }
  }

  at_pause(:between_rounds(rounds.size))
}
