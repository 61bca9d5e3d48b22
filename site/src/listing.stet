// Tells which of a new report's bands are the old report's, though they've shifted, so that a
// band's Replay stays the same button through an edit.
import ./hunting { Band }
import ./report { Trouble }

pub data Listed { key id: Int, trouble: Trouble }

// A band keeps the id of the old band that it follows on from, or else gets a new one.
pub fn relisted(before: [Listed], troubles: [Trouble]) -> List<Listed> {
  var unclaimed: List<Listed> = before
  var last_id = before.map(it => it.id).max() else 0
  var after = List<Listed>()
  for trouble in troubles {
    if forerunner_id(trouble, unclaimed) is some(id) {
      unclaimed.retain(it => it.id != id)
      after.push(Listed { id, trouble })
    } else {
      last_id += 1
      after.push(Listed { id: last_id, trouble })
    }
  }

  after
}

// The best match overlaps the band and had its load. Next is one that only overlaps it, and then
// one that only had its load.
fn forerunner_id(trouble: Trouble, candidates: [Listed]) -> Int? {
  overlapping = candidates.filter(it => overlaps(it.trouble.band, trouble.band))
  overlapping.first_where(it => it.trouble.load == trouble.load)?.id
    else overlapping.first()?.id
    else candidates.first_where(it => it.trouble.load == trouble.load)?.id
}

fn overlaps(a: Band, b: Band) -> Bool { a.low <= b.high and b.low <= a.high }
