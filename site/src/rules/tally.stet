// What each stage did, added up over a script.
import ./report { Report }

pub data Tally {
  old_breaks: Int = 0,
  words: Int = 0,
  // The places where a message goes on in another box, and how many of those are at a pause.
  splits: Int = 0,
  splits_at_pauses: Int = 0,
  boxes: Int = 0,
  fitting_boxes: Int = 0,
}

pub fn tally(report: Report) -> Tally {
  var total = Tally {}
  for fitted in report.messages {
    total.old_breaks += fitted.old_breaks
    for at, box in fitted.boxes {
      total.words += box.contents.rows().sum(row => row.count(word => word.is_visible()))
      total.boxes += 1
      if box.fits { total.fitting_boxes += 1 }
      if at + 1 == fitted.boxes.size { continue }
      total.splits += 1
      if box.contents.pause.is_natural { total.splits_at_pauses += 1 }
    }
  }

  total
}
