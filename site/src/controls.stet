// The buttons and keys, and the page that explains them.
import icons { Icon }
import widgets/dialog
import widgets/shortcuts { Command }
import widgets/tooltips
import ./markers { Edge }
import ./session
import ./words

type Request =
  | sun_left
  | sun_right
  | sun_off
  | zoom_in
  | zoom_out
  | look_left
  | look_right
  | look_up
  | look_down
  | follow
  | overview
  | pause
  | hurry
  | help

const commands: List<Command<Request>> = [
  Command { id: :sun_left, label: "Shine farther left", keys: "left" },
  Command { id: :sun_right, label: "Shine farther right", keys: "right" },
  Command { id: :sun_off, label: "Stop shining", keys: "up" },
  Command { id: :zoom_in, label: "Look closer", keys: "z" },
  Command { id: :zoom_out, label: "Look from farther off", keys: "x" },
  Command { id: :look_left, label: "Look left", keys: "shift+left" },
  Command { id: :look_right, label: "Look right", keys: "shift+right" },
  Command { id: :look_up, label: "Look up", keys: "shift+up" },
  Command { id: :look_down, label: "Look down", keys: "shift+down" },
  Command { id: :follow, label: "Follow a crane", keys: "f" },
  Command { id: :overview, label: "See the whole ridge", keys: "r" },
  Command { id: :pause, label: "Pause", keys: "p" },
  Command { id: :hurry, label: "Hurry", keys: "h" },
  Command { id: :help, label: "How it works", keys: "?" },
]

var listener = shortcuts.Listener()

pub fn press(key: KeyEvent) {
  if @listener.press(key, commands) is some(request) { grant(request, is_repeat: key.repeat) }
}

fn grant(request: Request, is_repeat: Bool = false) {
  match request {
    :sun_left => session.nudge_sun(-1, is_repeat)
    :sun_right => session.nudge_sun(1, is_repeat)
    :sun_off => session.stop_shining()
    :zoom_in => session.zoom_camera(1.25)
    :zoom_out => session.zoom_camera(0.8)
    :look_left => session.nudge_camera(-1, 0)
    :look_right => session.nudge_camera(1, 0)
    :look_up => session.nudge_camera(0, -1)
    :look_down => session.nudge_camera(0, 1)
    :follow => session.follow_next()
    :overview => session.watch_stage()
    :pause => session.toggle_pace(:paused)
    :hurry => session.toggle_pace(:hurried)
    :help => session.open_help()
  }
}

pub view Toolbar() {
  <div class="toolbar">
    // This keeps its place while it's hidden, so that the others never move.
    <Button request={:overview} icon={icons.mountain} class.unneeded={session.shows_stage}/>
    <Button request={:follow} icon={icons.bird}/>
    <Button request={:pause} icon={icons.pause} aria-pressed={session.pace == :paused}/>
    <Button request={:hurry} icon={icons.fast_forward} aria-pressed={session.pace == :hurried}/>
    <Button request={:help} icon={icons.info}/>
    <tooltips.Tooltips/>
  </div>
}

view Button(request: Request, icon: icons.Drawing, ...button) {
  command = commands.first_where(it => it.id == request) else return
  <button
    class="ghost icon"
    aria-label={command.label}
    data-tip={command.label}
    data-tip-keys={command.keys.upper_ascii()}
    on.click={grant(request)}
    ...
  >
    <Icon name={icon}/>
  </button>
}

pub view Markers() {
  <div class="markers">
    for marker in session.markers {
      <button
        class="marker at-{marker.edge.name}"
        aria-label={words.stranded_beyond(marker)}
        on.click={session.look_at(marker.nearest)}
      >
        <Icon name={arrow(marker.edge)}/>
        "{marker.count}"
      </button>
    }
  </div>
}

table arrow(edge: Edge) -> icons.Drawing {
  :left   => icons.arrow_left
  :right  => icons.arrow_right
  :top    => icons.arrow_up
  :bottom => icons.arrow_down
}

pub view Help() {
  if session.shows_help {
    <dialog.Dialog aria-label="About Borrowed Lift" on.close={session.close_help()}>
      // The focus would otherwise go to the button, and scroll a short window to the end.
      <h2 tabindex="-1" autofocus>"A staircase of warm air"</h2>
      <p>
        "The cranes have five ridges to cross, one each day. Warm the slopes with short touches of your sunlight, about three seconds each, and air will rise from them for a while."
      </p>
      <p>
        "Linger on one spot, and a wisp gathers into a cloud. Other clouds drift through. The ground under a cloud takes no sun and soon cools, and cranes can't see through one. The sky clears shortly before sunset."
      </p>
      <p>
        "Nobody can see rising air. A crane has to feel it, or see another crane circling up in it. It sets off when it thinks it's high enough, and if it's wrong it has to flap, which burns fat. A young crane that sees its mother gliding ahead leaves its climb and goes after her as soon as it can."
      </p>
      <p>
        "A pale coil is a climb, a thread is a glide, red dashes are fat, and gold dots lead to the bird that a crane has just seen. A crane with no fat left comes down, and is left behind unless you lift it."
      </p>
      <p>
        "Use the wheel or two fingers to look closer. An arrow at the edge counts the stranded cranes beyond it, and takes you to the nearest. The arrow keys stop the sun on each stranded crane that it comes to."
      </p>
      <shortcuts.Sheet commands={commands}/>
      <footer>
        <button class="primary" on.click={session.close_help()}>"Back to the cranes"</button>
      </footer>
    </dialog.Dialog>
  }
}
