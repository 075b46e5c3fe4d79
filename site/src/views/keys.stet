import widgets/shortcuts
import ../studio

type Shortcut = play | next_break | overtime | cancel | news | standby

const commands: List<shortcuts.Command<Shortcut>> = [
  shortcuts.Command { id: Shortcut.play, label: "play or pause", keys: "p" },
  shortcuts.Command { id: Shortcut.next_break, label: "next break", keys: "b" },
  shortcuts.Command { id: Shortcut.overtime, label: "overtime", keys: "o" },
  shortcuts.Command { id: Shortcut.cancel, label: "cancel", keys: "c" },
  shortcuts.Command { id: Shortcut.news, label: "news", keys: "n" },
  shortcuts.Command { id: Shortcut.standby, label: "stand by or down", keys: "s" },
]

var listener = shortcuts.Listener()

pub fn press(event: KeyEvent) {
  // Holding C down mustn't cancel the whole evening.
  if event.repeat { return }
  shortcut = @listener.press(event, commands) else return
  match shortcut {
    :play => studio.play_or_pause()
    :next_break => studio.skip_to_next_break()
    :overtime => studio.give(:force_overtime)
    :cancel => if studio.cancel_command is some(command) { studio.give(command) }
    :news => studio.give(studio.news_command)
    :standby => studio.give(studio.standby_command)
  }
}

pub view KeyHints() {
  <p>
    for command in commands key command.id {
      <span><shortcuts.KeyCaps keys={command.keys}/> " {command.label}"</span>
    }
  </p>
}
