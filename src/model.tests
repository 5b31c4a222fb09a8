// A slow, plain model of the service, from the words of SPEC.md, README.md and NOTES.md. It shares
// no logic with the code that it checks. Its observations are at the times that `at_minute` gives.
import ./helpers { Seen, at_minute }
import ./labels { Label }

// An observation, and the id that it was given.
pub data Sent { id: Int, seen: Seen }

// Observations that are stored one at a time have the ids from 1.
pub fn numbered(all: [Seen]) -> List<Sent> {
  List.filled_by(all.size, at => Sent { id: at + 1, seen: all[at] })
}

pub fn is_under(name: Str, top: Str) -> Bool { name == top or name.ends_with(".{top}") }

// A zone's observations at one time. The worst label is first, and then the last to arrive.
fn tied(all: [Sent], name: Str, minute: Int) -> List<Sent> {
  at = at_minute(minute)
  then = all.filter(one => one.seen.zone == name and one.seen.at == at).sorted_by(one => -one.id)
  [Label.bogus, :insecure, :secure].flat_map(
    label => then.filter(one => one.seen.reason.label == label)
  )
}

// A zone's observations, newest first.
pub fn history(all: [Sent], name: Str) -> List<Sent> {
  var found = List<Sent>()
  for minute in reverse 0..60 { found.append(tied(all, name, minute)) }
  found
}

pub fn latest_of_each(all: [Sent]) -> List<Seen> {
  Set.of(all.map(one => one.seen.zone)).map(name => history(all, name)[0].seen)
}

// `minute` and `until` are its own time and the next change's.
pub data Change {
  zone: Text,
  minute: Int,
  label: Label,
  previous_label: Label?,
  until: Int?,
  observation_id: Int,
}

// Oldest first. Zones are in alphabetical order, which is tree order if they differ by one letter.
pub fn changes(all: [Sent]) -> List<Change> {
  var found = List<Change>()
  for name in Set.of(all.map(one => one.seen.zone)) {
    var own = List<Change>()
    for minute in 0..60 {
      counts = tied(all, name, minute).first() else continue
      (label, previous_label) = (counts.seen.reason.label, own.last()?.label)
      if previous_label == label { continue }
      if not own.is_empty() { own[own.size - 1].until = minute }
      own.push(Change {
        zone: name,
        minute,
        label,
        previous_label,
        until: none,
        observation_id: counts.id,
      })
    }

    found.append(own)
  }

  found.sorted_by(change => (change.minute, change.zone[..]))
}

// Each zone's last change, which gives its result's label, label_since and previous_label.
pub fn results(all: [Sent]) -> List<Change> {
  changes(all).filter(change => change.until is none).sorted_by(change => change.zone[..])
}

pub fn sorted_results(all: [Sent], sort: Str) -> List<Change> {
  results(all).sorted_by(last => if sort == "-label_since" { -last.minute } else { last.minute })
}
