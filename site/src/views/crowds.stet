// A row for each crowd: what it will pay tonight, and afterward how the night went for it.
import fields
import extra/data_table { Column, column }

import ../game
import ../rules/crowd { Crowd }
import ../rules/night { Night }
import ../rules/stars { most_stars }
import ../rules/units { short_dollars }
import ../rules/visit { Turnout }

data Prospect { crowd: Crowd, stars: Int, tip: Text, range: Text }
Prospect is fields.Fields

data Verdict { crowd: Crowd, turnout: Turnout, before: Int, after: Int }
Verdict is fields.Fields

// Three rows need no sorting.
fn figures(field: Str, label: Str) -> Column {
  column(field, label, sortable: false, numeric: true)
}

fn prospect(crowd: Crowd) -> Prospect {
  stars = game.career.stars
  (least, most) = stars.price_range(crowd, game.street.corner)
  Prospect {
    crowd,
    stars: stars.from(crowd),
    tip: short_dollars(crowd.tip),
    range: "{short_dollars(least)} to {short_dollars(most)}",
  }
}

pub view Prospects() {
  live columns = [
    column("crowd", "Crowd", sortable: false),
    column("stars", "Stars", sortable: false),
    figures("tip", "Tip"),
    figures("range", "Pays before bonus"),
  ]
  live rows = Crowd.all.map(crowd => prospect(crowd))
  live table = data_table.table(@rows, row => row.crowd.name, @columns)

  <data_table.Table table={@table} label="Tonight's crowds" cards={false} class="crowds">
    view cell(row, field) {
      match field {
        "crowd" => "{row.crowd.label}"
        "stars" => {
          <span class="stars" aria-hidden="true">
            "{"★".repeat(row.stars)}{"☆".repeat(most_stars - row.stars)}"
          </span>
          <span class="sr-only">"{row.stars} of {most_stars} stars"</span>
        }
        else => "{@table.cell_text(row, field)}"
      }
    }
  </data_table.Table>
}

pub view Verdicts(night: Night) {
  live columns = [
    column("crowd", "Crowd", sortable: false),
    figures("turnout.served", "Served"),
    figures("turnout.tipped", "Tipped"),
    figures("turnout.too_dear", "Too pricey"),
    figures("turnout.too_slow", "Too slow"),
    figures("turnout.too_late", "Too late"),
    figures("after", "Stars"),
  ]
  live rows = Crowd.all.map(crowd => Verdict {
    crowd,
    turnout: night.turnout(crowd),
    before: night.stars.from(crowd),
    after: game.career.stars.from(crowd),
  })

  live table = data_table.table(@rows, row => row.crowd.name, @columns)

  <data_table.Table
    table={@table}
    label="How each crowd fared"
    cards={false}
    class="crowds verdicts"
  >
    view cell(row, field) {
      match field {
        "crowd" => "{row.crowd.label}"
        "after" => <b
          class="star-change"
          class.gained={row.after > row.before}
          class.lost={row.after < row.before}
        >
          "{row.before} to {row.after}"
        </b>
        else => "{@table.cell_text(row, field)}"
      }
    }
  </data_table.Table>
}
