// At bedtime the player picks the situation, as well as the care.
import icons { Icon }
import ../make_believe { set_scene }
import ../rules/situation { Signal, Situation }
import ../session
import ../words { situation_text }
import ./control_parts { CareButtons, Prompt }

pub view Bedtime() {
  left = session.current.pretends_left

  if left > 0 {
    <Prompt
      title="Make-believe, before bed."
      detail="Set a scene and show Argyle what to do. Then each sock acts it out with the next."
    />
    <Suggestions/>
    <SceneSetter scene={make_believe.scene}/>
    <CareButtons chosen={none} on.choose={make_believe.act_out(value)}/>
  } else {
    <Prompt title="Everyone is worn out." detail="Tomorrow will show what they've learned."/>
  }
  <div class="row">
    <span class="muted">"{left.with_noun("scene", "scenes")} left tonight"</span>
    <button
      class="end"
      class.primary={left == 0}
      autofocus={left == 0}
      on.click={session.play(:sleep)}
    >
      <Icon name={icons.moon}/>"Lights out"
    </button>
  </div>
}

view Suggestions() {
  <div class="choices suggestions" role="group" aria-label="Still muddled from today">
    if make_believe.suggestions.is_empty() {
      <span class="muted">
        "Nothing from today is still muddled. Try a scene that might catch them out."
      </span>
    } else {
      <strong>"Muddled today"</strong>
    }
    for situation in make_believe.suggestions key situation_text(situation) {
      <button
        class="small"
        aria-pressed={situation == make_believe.scene}
        on.click={set_scene(situation)}
      >
        {situation_text(situation)}
      </button>
    }
  </div>
}

pub view SceneSetter(scene: Situation) {
  <div class="choices" role="group" aria-label="The scene">
    <div class="segmented">
      for signal in Signal.all {
        <button
          class="small signal"
          aria-pressed={scene.signal == signal}
          on.click={set_scene(Situation { ..scene, signal })}
        >
          {signal.name}
        </button>
      }
    </div>
    <Detail
      label="Rumbling"
      is_on={scene.is_rumbling}
      on.set={set_scene(Situation { ..scene, is_rumbling: value })}
    />
    <Detail
      label="Dark"
      is_on={scene.is_dark}
      on.set={set_scene(Situation { ..scene, is_dark: value })}
    />
    <Detail
      label="Storm"
      is_on={scene.is_stormy}
      on.set={set_scene(Situation { ..scene, is_stormy: value })}
    />
    <Detail
      label="Cat"
      is_on={scene.has_cat}
      on.set={set_scene(Situation { ..scene, has_cat: value })}
    />
  </div>
}

view Detail(label: Str, is_on: Bool, on.set: Bool) {
  <label><input type="checkbox" checked={is_on} on.change={on.set(checked)}/>{label}</label>
}
