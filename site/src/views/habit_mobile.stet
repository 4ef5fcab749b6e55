import browser
import extra/zoomable { Zoom, Zoomable }
import ../art/props { Prop }
import ../cast { name_of }
import ../inquiry
import ../mobile { Ornament, lay_out, row_height }
import ../rules/habits { Habit, Habits, fits }
import ../rules/situation { Situation }
import ../words { clue, habit_text }
import ./panning

// A small tree hangs in the middle of this much space, so that it isn't blown up to fill the panel.
const least_width = 450
const least_height = 130

// A wider tree is shrunk to fit, so it zooms in that much further.
const small_tree_zoom = 3.0

const room_above = 36
const room_below = 42

// The way that `lit` takes through the tree is picked out.
pub view HabitMobile(generation: Int, habits: Habits, blind_spots: [Situation], lit: Situation?) {
  live mobile = lay_out(habits)
  var zoom = Zoom.new()

  // A click gives a habit the focus too, but not `:focus-visible`, so it isn't moved from under the
  // pointer.
  action show_focused_habit() {
    restart if running

    if @zoom.scale == 1.0 { return }
    await next_draw()
    habit = document.query_selector(".charm:focus-visible") else return
    @zoom = panning.to_show(habit, @zoom) else return
    await next_draw()

    // The browser has scrolled the page to where the habit was.
    habit.scroll_into_view(block: :nearest)
  }

  // A habit also moves when the tree is grown again, or the window changes size.
  task follow_focused_habit {
    restart on @mobile

    loop {
      show_focused_habit()
      await Window.wait_for(["resize"])
    }
  }

  width = max(@mobile.width, least_width)
  height = max(@mobile.height, least_height) + room_above + room_below

  <Zoomable
    class="tree"
    label="{name_of(generation)}'s decision tree"
    zoom={edit @zoom}
    most={small_tree_zoom * F64(width) / F64(least_width)}
    on.focusin={show_focused_habit()}
  >
    <svg
      class="mobile"
      viewBox="{(@mobile.width - width) / 2} {-room_above} {width} {height}"
      role="group"
      aria-label="Habits"
    >
      for at, ornament in @mobile.ornaments key at {
        <g
          class="ornament"
          class.is-lit={lit is some(situation) and fits(situation, ornament.path)}
          transform="translate({ornament.x} {ornament.y})"
        >
          <Thread ornament={ornament}/>
          match ornament.shape {
            :question(question) => {
              <rect class="tag" x="-48" y="-13" width="96" height="26" rx="13"/>
              <text class="question" y="5">"{clue(question, true)}?"</text>
            }
            :habit(habit) => {
              <Charm
                habit={habit}
                label={habit_text(ornament.path, habit.care)}
                is_shaky={blind_spots.any(it => fits(it, ornament.path))}
                on.pick={inquiry.ask_about_habit(generation, habit, ornament.path)}
              />
            }
          }
        </g>
      }
    </svg>
  </Zoomable>
}

view Thread(ornament: Ornament) {
  across = ornament.hook_x - ornament.x

  <path class="thread" d="M0 0V-24Q0-36 {across / 2} -36T{across} {-row_height}"/>
  if ornament.path.last() is some(answer) {
    <text class="answer" x={if answer.is_yes { -13 } else { 11 }} y="-27">
      if answer.is_yes { "yes" } else { "no" }
    </text>
  }
}

view Charm(habit: Habit, label: Str, is_shaky: Bool, on.pick) {
  <g
    class="charm"
    class.is-shaky={is_shaky}
    role="button"
    tabindex="0"
    aria-label={label}
    on.click={on.pick()}
    on.keydown.enter.prevent={on.pick()}
    on.keydown.space.prevent={on.pick()}
  >
    <circle r="22"/>
    <g transform="scale(0.64)"><Prop care={habit.care}/></g>
    <text class="count" y="36">"×{habit.sources.size}"</text>
  </g>
}
