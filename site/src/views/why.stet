// Traces a habit back to the player or the sitter, as a strip of snapshots and as a tree of all its
// examples.
import extra/tree_view
import ../art/snapshot { Snapshot }
import ../art/sock { Portrait }
import ../cast { character, name_of }
import ../inquiry { Inquiry }
import ../rules/family { Memory }
import ../rules/lineage { finish_trail, most_like, sources_of }
import ../words { deed_text, habit_text, occasion_text, situation_text }
import ./popup { Popup }
import ./stage_it { StageIt }

pub view Why(asked: Inquiry) {
  var picked: Text? = none
  var open_ids = List<Text>()
  live begun: List<Int> = if @picked is some(id) { trail_of(id) } else { [first_source(asked)] }
  live trail = finish_trail(asked.memories, asked.generation, @begun)

  name = name_of(asked.generation)
  has_had_sitter = asked.memories[0].any(memory => memory.giver == :sitter)
  origin = if has_had_sitter { "the sitter, or to you" } else { "you" }

  <Popup title="Where did {name} get that idea?" on.close={inquiry.close()}>
    <p class="belief">
      <Portrait who={character(asked.generation)}/>
      <q>"{habit_text(asked.reasons, asked.habit.care)}."</q>
    </p>
    <ol class="strip">
      if asked.deed is some(deed) {
        <Frame generation={asked.generation + 1} memory={deed}/>
      }
      for step, at in @trail key step {
        generation = asked.generation - step
        <Frame generation={generation} memory={asked.memories[generation][at]}/>
      }
    </ol>
    <h3>"{name} learned this from {asked.habit.sources.size.with_noun("example", "examples")}"</h3>
    <small class="muted">"Pick one to follow it back to {origin}."</small>
    <tree_view.Tree
      class="sources"
      label="Examples"
      items={asked.habit.sources.map(at => source_item(asked, [at], @open_ids))}
      selects_branches={true}
      selected={@picked}
      on.select={@picked = value}
      open={@open_ids}
      on.open={@open_ids = value}
    >
      view buttons(row) {
        <StageIt situation={end_of(asked, trail_of(row.id)).example.situation} which={row.label}/>
      }
    </tree_view.Tree>
  </Popup>
}

view Frame(generation: Int, memory: Memory) {
  deed = deed_text(generation, memory)

  <li class.is-yours={memory.giver == :player} class.is-sitters={memory.giver == :sitter}>
    <Snapshot generation={generation} memory={memory}/>
    <strong>{deed}</strong>
    <span>{situation_text(memory.example.situation)}</span>
    <small>{occasion_text(memory.occasion)}</small>
    <StageIt situation={memory.example.situation} which={deed}/>
  </li>
}

fn first_source(asked: Inquiry) -> Int {
  deed = asked.deed else return asked.habit.sources[0]
  most_like(deed.example.situation, asked.memories[asked.generation], asked.habit.sources)
}

// The examples multiply with each generation, so only an open branch is given its children.
fn source_item(asked: Inquiry, trail: [Int], open_ids: [Text]) -> tree_view.Item {
  require trail.size <= asked.generation + 1
  decreases asked.generation + 1 - trail.size

  generation = asked.generation + 1 - trail.size
  memory = end_of(asked, trail)
  shown_sources: List<Int> = if open_ids.has(id_of(trail)) { sources_of(memory) } else { [] }
  deed = deed_text(generation, memory)
  tree_view.Item {
    id: id_of(trail),
    label: "{occasion_text(memory.occasion)}: {deed}",
    detail: situation_text(memory.example.situation),
    is_branch: generation > 0,
    children: shown_sources.map(at => source_item(asked, trail + [at], open_ids)),
  }
}

fn end_of(asked: Inquiry, trail: [Int]) -> read Memory {
  asked.memories[asked.generation + 1 - trail.size][trail[trail.size - 1]]
}

fn id_of(trail: [Int]) -> Text { trail.map(at => "{at}").join("/") }

fn trail_of(id: Str) -> List<Int> { id.split('/').list().filter_map(part => part.to_int()) }
