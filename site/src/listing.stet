// Tells which of a new report's bands are the old report's, though they've shifted, so that a
// band's Replay stays the same button through an edit.
import ./report { Trouble }

pub data Listed { key id: Int, trouble: Trouble }

// A band takes the id of one that it overlaps, or else of one that had its load.
pub fn relisted(before: [Listed], troubles: [Trouble]) -> List<Listed> {
  var unclaimed: List<Listed> = before
  var next_id = (before.map(it => it.id).max() else 0) + 1
  var after = List<Listed>()
  for trouble in troubles {
    kin = unclaimed.filter(it => likeness(it.trouble, trouble) != (false, false))
    id = kin.max_by(it => likeness(it.trouble, trouble))?.id else next_id
    next_id += 1
    unclaimed.retain(it => it.id != id)
    after.push(Listed { id, trouble })
  }

  after
}

fn likeness(a: Trouble, b: Trouble) -> (Bool, Bool) {
  (a.band.low <= b.band.high and b.band.low <= a.band.high, a.load == b.load)
}
