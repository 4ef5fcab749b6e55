// The five rescues, each with its par and the player's best.
import fields
import extra/data_table
import ../rescuing
import ../rules/rescues { Rescue }
import ./notices { DamagedRescuesNotice }
import ./popup { Popup }

data Entry { rescue: Rescue, par: Int, best: Int? }
Entry is fields.Fields

pub view RescueList() {
  live entries =
    Rescue.all.map(rescue => Entry { rescue, par: rescue.par, best: rescuing.logbook.best(rescue) })
  live columns = [
    data_table.column("rescue", "Rescue", sortable: false),
    data_table.column("par", "Par", sortable: false, width: 56),
    data_table.column("best", "Your best", sortable: false, width: 112),
  ]
  live table = data_table.table(@entries, entry => entry.rescue.name, @columns)

  <Popup title="Rescues" is_narrow on.close={rescuing.close_list()}>
    <DamagedRescuesNotice/>
    <p>"A sitter has muddled these families. Par is the fewest scenes that can put one right."</p>
    <data_table.Table table={@table} label="Families to rescue" cards={false}>
      view cell(entry, field) {
        match field {
          "rescue" => <button class="link" on.click={rescuing.open(entry.rescue)}>
            {entry.rescue.title}
          </button>
          "best" => if entry.best is some(best) {
            <span class="best">
              "{best.with_commas()} "
              if best <= entry.par { <span class="badge success">"Par"</span> }
            </span>
          } else {
            <span class="muted">"None yet"</span>
          }
          else => "{entry.par}"
        }
      }
    </data_table.Table>
  </Popup>
}
