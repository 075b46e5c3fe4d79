import ./clock { closing_time }
import ./rundown { Rundown }

// A whole show or period of play, including the breaks and stoppages within it.
pub data Block { key title: Text, is_game: Bool, start: Int, end: Int }

pub fn blocks(rundown: Rundown) -> List<Block> {
  var found = List<Block>()
  for segment in rundown.segments {
    if segment.kind is :stoppage(_) | :commercials(_) { continue }

    // The highlights only fill whatever time is left.
    end = if segment.kind is :show(:highlights) { closing_time } else { segment.end() }
    title = segment.title()
    if found.last()?.title == title {
      found[found.size - 1].end = end
    } else if segment.start < end {
      found.push(Block { title, is_game: segment.kind is :play(_), start: segment.start, end })
    }
  }

  found
}

test "the highlights appear only if the evening runs early" {
  var rundown = Rundown.as_printed()
  expect blocks(rundown)[1] == Block { title: "Q1", is_game: true, start: 300, end: 1740 }
  expect blocks(rundown).size == 8
  rundown.change_break(1, :cancel)
  expect blocks(rundown)[8].start == closing_time - 120 and blocks(rundown)[8].end == closing_time
}
