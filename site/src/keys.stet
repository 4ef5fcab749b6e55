// The keys 1 to 5 press the care buttons, from left to right.
import widgets/shortcuts
import ./make_believe
import ./rules/situation { Care }
import ./session
import ./showing
import ./words { care_title }

var listener = shortcuts.Listener()

pub table key_for(care: Care) -> shortcuts.Keys {
  :feed    => "1"
  :cuddle  => "2"
  :play    => "3"
  :tuck_in => "4"
  :nothing => "5"
}

pub fn press(event: KeyEvent) {
  if event.repeat { return }
  commands = Care.all.map(care => shortcuts.Command {
    id: care,
    label: care_title(care),
    keys: key_for(care),
  })

  care = @listener.press(event, commands) else return
  match showing.phase {
    :asking => session.play(:care(care))
    :bedtime => make_believe.act_out(care)
    else => {}
  }
}
