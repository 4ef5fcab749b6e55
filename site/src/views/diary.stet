// Every example that one sock has ever received.
import fields
import extra/data_table { DataTable }
import ../art/props { PropIcon }
import ../cast { name_of }
import ../inquiry
import ../rules/family { Memory, examples_in }
import ../rules/learning { last_words }
import ../rules/needs { is_met }
import ../rules/situation { Care }
import ../showing
import ../words { deed_text, occasion_text, situation_text }
import ./popup { Popup }
import ./stage_it { StageIt }

data Entry { number: Int, occasion: Text, situation: Text, care: Care, deed: Text, lesson: Text }
Entry is fields.Fields

pub view Diary(generation: Int) {
  // The sock may be gone, if another tab has started over.
  live memories: List<Memory> = showing.memories.get(generation) else []
  live columns = [
    data_table.column("number", "No."),
    data_table.column("occasion", "When", sortable: false),
    data_table.column("situation", "Situation"),
    data_table.column("deed", "What happened"),
    data_table.column("lesson", "Lesson", filter: true),
    data_table.actions_column("Actions", width: if showing.can_set_scene { 160 } else { 80 }),
  ]
  live table = data_table.table(
    entries(generation, @memories),
    entry => "{entry.number}",
    @columns,
    default_sort: "-number",
  )

  <Popup title="What {name_of(generation)} remembers" on.close={inquiry.close_diary()}>
    <p>"A new example replaces an older one from exactly the same situation."</p>
    <DataTable
      table={@table}
      class="memories"
      label="Memories"
      empty="Nothing has happened yet."
      style.max-height="50vh"
    >
      view cell(entry, field) {
        match field {
          "deed" => <span class="deed"><PropIcon care={entry.care}/>{entry.deed}</span>
          "actions" => <span class="actions">
            if generation > 0 {
              <button
                class="small"
                aria-label="Why memory {entry.number}?"
                on.click={inquiry.ask_about_memory(generation, @memories[entry.number - 1])}
              >
                "Why?"
              </button>
            }
            if @memories.get(entry.number - 1) is some(memory) {
              <StageIt situation={memory.example.situation} which="memory {entry.number}"/>
            }
          </span>
          else => "{@table.cell_text(entry, field)}"
        }
      }
    </DataTable>
  </Popup>
}

fn entries(generation: Int, memories: [Memory]) -> List<Entry> {
  still_count = last_words(examples_in(memories))
  List.filled_by(memories.size, at => {
    example = memories[at].example
    Entry {
      number: at + 1,
      occasion: occasion_text(memories[at].occasion),
      situation: situation_text(example.situation),
      care: example.care,
      deed: deed_text(generation, memories[at]),
      lesson: lesson(still_count.has(at), is_met(example)),
    }
  })
}

table lesson(still_counts: Bool, was_right: Bool) -> Str {
  false | _     => "Replaced"
  true  | true  => "Good"
  true  | false => "Misleading"
}
