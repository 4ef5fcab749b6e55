// A way to finish each rescue at par.
import ../rules/family { examples_in }
import ../rules/learning { last_words }
import ../rules/needs { is_met, need_in }
import ../rules/rescues { Rescue, left_by_sitter }
import ../rules/situation { Care, Example, Situation, all_situations }
import ../words { situation_text }

// The situation is written as on the page, as in "Crying, rumbling".
pub fn scene(text: Str, care: Care) -> Example {
  situation = all_situations.first_where(it => situation_text(it) == text)
  Example { situation: situation else panic("no situation is written that way"), care }
}

pub fn done_right(situation: Situation) -> Example {
  Example { situation, care: need_in(situation).care }
}

// These eight finish Good intentions, and no fewer would.
pub fn good_intentions_scenes() -> List<Example> {
  [
    scene("Crying, rumbling", :feed),
    scene("Fidgeting, dark", :play),
    scene("Yawning, cat", :play),
    scene("Yawning, dark, cat", :tuck_in),
    scene("Yawning, dark, storm, cat", :tuck_in),
    scene("Crying, dark", :cuddle),
    scene("Crying, rumbling, cat", :feed),
    scene("Fidgeting, dark, storm", :cuddle),
  ]
}

// The right care for each situation in which Argyle, Bobbin or Tuft has a "Misleading" memory.
pub fn corrections(rescue: Rescue) -> List<Example> {
  misleading = left_by_sitter(rescue).memories[..3].flat_map(own => {
    last_words(examples_in(own)).map(at => own[at].example).filter(it => not is_met(it))
  })

  all_situations.filter(it => misleading.any(seen => seen.situation == it)).map(done_right)
}

pub fn solution(rescue: Rescue) -> List<Example> {
  further: List<Example> = match rescue {
    :good_intentions => return good_intentions_scenes()
    :early_to_bed | :under_the_covers => [scene("Crying", :cuddle)]
    :never_a_dull_moment => [
      scene("Crying, dark", :cuddle),
      scene("Fidgeting, dark, storm", :cuddle),
      scene("Humming, rumbling", :feed),
    ]
    :cat_person => [scene("Crying", :cuddle), scene("Humming, rumbling", :feed)]
  }

  corrections(rescue) + further
}
