// Like any sock, these come with a care label. It fills in as the player finds out what they need.
import ../art/props { PropIcon }
import ../rules/needs { Need, need_in }
import ../showing
import ../words { care_title }

table signs(need: Need) -> Str {
  :hungry   => "Rumbling, any mood"
  :lonely   => "Crying"
  :sleepy   => "Yawning in the dark"
  :bored    => "Yawning in daylight"
  :scared   => "Fidgeting in a storm"
  :restless => "Fidgeting, no storm"
  :content  => "Humming"
}

pub view CareLabel() {
  live seen = Set.of(showing.memories.flat_map(own => own.map(it => need_in(it.example.situation))))

  <section class="patch care-label" aria-label="Care label">
    <h2>"Care label " <small>"100% sock. Faded in the wash, so it fills in as you go."</small></h2>
    <dl>
      for need in Need.all {
        <div>
          <dt>{signs(need)}</dt>
          if @seen.has(need) {
            <dd><PropIcon care={need.care}/>{care_title(need.care)}</dd>
          } else {
            <dd class="unknown">"?"</dd>
          }
        </div>
      }
    </dl>
  </section>
}
