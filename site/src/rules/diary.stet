// What's kept of an evening. Everything else follows from it, since a game's luck is in its seed.
// So a change to the game, the sales or the packer also changes the evenings that are already kept.
import json { Json }
import ./clock { closing_time }
import ./evening { Command, Evening }

type Time = Int where 0 <= it <= closing_time

data Call is Json { time: Time, command: Command }

pub type Diary { seed: Int, now: Time, calls: List<Call> }
Diary is Json { is_saved = true }

pub fn Diary.of(evening: Evening) -> Diary {
  calls = evening.entries.filter_map(entry => {
    :coordinator(command) = entry.source else return none
    Call { time: entry.time, command }
  })

  Diary { seed: evening.seed, now: evening.now, calls }
}

pub fn Diary.encode(self) -> Text { json.encode(self) }

// Plays the evening again, up to the second that it had reached. Returns none unless the text is
// the diary of an evening that could have happened.
pub fn replay(text: Str) -> Evening? {
  diary = try json.try_decode<Diary>(text)
  var evening = Evening(diary.seed)
  for call in diary.calls {
    evening.advance(call.time - evening.now)
    evening.obey(call.command)
  }

  evening.advance(diary.now - evening.now)

  // A call that was out of order, or wasn't allowed, leaves a different diary.
  if Diary.of(evening) == diary { evening } else { none }
}
