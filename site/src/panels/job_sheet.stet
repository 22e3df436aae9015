// What the depot and the fitters need: the parts to load, and the height to set each leg to.
import icons { Icon }
import extra/data_table { column }
import ../checks
import ../desk
import ../drawing/plan { Plan }
import ../drawing/profile { Profile }
import ../rules/earth { Earth }
import ../scene
import ../sheet_rows
import ../words

const part_columns = [
  column("part", "Part", sortable: false),
  column("size", "Size", sortable: false),
  column("needed", "Needed", sortable: false, numeric: true),
  column("stocked", "In depot", sortable: false, numeric: true),
]

const piece_columns = [
  column("piece", "Piece", sortable: false),
  column("setting", "Set to", sortable: false),
  column("drop", "Drop", sortable: false, numeric: true),
  column("deck", "Ends at", sortable: false, numeric: true),
  column("start_left", "Start left", sortable: false, numeric: true),
  column("start_right", "Start right", sortable: false, numeric: true),
  column("end_left", "End left", sortable: false, numeric: true),
  column("end_right", "End right", sortable: false, numeric: true),
]

const corner_columns = [
  column("corner", "Corner", sortable: false),
  column("from_left", "From left fence", sortable: false, numeric: true),
  column("from_house", "From house", sortable: false, numeric: true),
  column("level", "Finished level", sortable: false, numeric: true),
  column("work", "Dig or fill", sortable: false, numeric: true),
]

// A sheet is printed whole, so its tables have no second page.
const one_page = data_table.Query { page_size: 1000 }

pub view JobSheet() {
  <section class="sheet" id="sheet" aria-label="Job sheet">
    <header>
      <h2>
        "Job sheet" if not desk.job.address.is_blank() { " for {desk.job.address}" }
      </h2>
      <button on.click={Window.print()}><Icon name={icons.printer}/>"Print"</button>
    </header>
    <Standing/>
    if desk.survey.shift != 0 { <Shifted shift={desk.survey.shift}/> }
    // Paper has drawings of its own, since those on the screen may be zoomed or show a preview.
    <div class="drawings">
      <div class="from-above"><Plan scene={scene.own}/></div>
      <Profile scene={scene.own}/>
    </div>
    <div class="tables">
      <Parts/>
      <Legs/>
      if not desk.reviewed.paving.is_empty() { <Groundworks/> }
    </div>
  </section>
}

// A sheet can be printed at any time, so it has to say whether it's fit to build from.
view Standing() {
  if desk.reviewed.is_finished() {
    <p class="standing ready">
      "This ramp meets every limit that was entered, and its parts are in stock."
    </p>
  } else {
    <p class="standing">
      "Not ready to build."
      if not desk.reviewed.has_landed {
        " The ramp doesn't end at the {words.surface_name(desk.reviewed.layout)}."
      }
      for i, fault in desk.reviewed.faults key i { " {checks.explain(fault, desk.job)}" }
    </p>
  }
}

view Shifted(shift: Int) {
  live side = if shift > 0 { "right" } else { "left" }

  <p class="shifted">
    "The ramp is shifted {words.mm(shift.abs())} to the {@side} of the door's middle, on the way out of the house."
    if desk.reviewed.layout.placed.first() is some(top) and not top.piece.is_section() {
      edge = top.area().left
      relation = if edge < 0 { "beyond" } else { "from" }
      " The top landing's left edge is {words.mm(edge.abs())} {relation} the left fence."
    }
  </p>
}

view Parts() {
  live rows = sheet_rows.part_rows(desk.job, desk.reviewed)
  live table = data_table.table(@rows, row => row.part, part_columns, one_page)

  <div class="parts">
    <h3>"Parts to load"</h3>
    <data_table.Table
      table={@table}
      label="Parts to load"
      empty="There are no parts yet."
      cards={false}
    >
      view cell(row, field) {
        if field == "stocked" and row.short > 0 {
          <strong class="danger">"{row.stocked}, so {row.short} short"</strong>
        } else {
          {@table.cell_text(row, field)}
        }
      }
    </data_table.Table>
  </div>
}

view Legs() {
  live layout = desk.reviewed.layout
  live rows = sheet_rows.piece_rows(desk.reviewed)
  live table = data_table.table(@rows, row => "{row.number}", piece_columns, one_page)

  <div class="legs">
    <h3>"Drops and leg heights"</h3>
    <data_table.Table table={@table} label="Drops and leg heights" empty="There are no pieces yet.">
      view cell(row, field) {
        text = @table.cell_text(row, field)
        if field == "piece" {
          <b>"{row.number} "</b>
          {text}
        } else if (field.starts_with("start_") or field.starts_with("end_"))
            and text.cut(' ') is (height, some(size)) {
          <b>{height}</b>
          <small>" {size}"</small>
        } else {
          {text}
        }
      }
    </data_table.Table>
    <p class="total">
      "The sections drop {words.mm(@layout.height_lost())} in all, from {words.level(@layout.threshold)} at the threshold to {words.level(@layout.deck)}. The ground there is at {words.level(@layout.ground)}."
      if @layout.pad is some(level) { " The pad is at {words.level(level)}." }
    </p>
    <p class="muted">
      "Heights are in mm, from the ground to the top of the deck. Left and right are as you go down. A section hooks on to the piece above, so it only has legs at its end."
    </p>
  </div>
}

view Groundworks() {
  live earth = Earth.under(desk.survey.ground, desk.reviewed.paving)
  live rows = sheet_rows.corner_rows(desk.job, desk.reviewed)
  live table = data_table.table(@rows, row => row.corner, corner_columns, one_page)

  <div class="works">
    <h3>"Groundworks"</h3>
    if desk.reviewed.way is none {
      <p class="danger">"There's no path yet, so this is only the pad."</p>
    }
    <dl>
      <div><dt>"Deepest dig"</dt><dd>{words.mm(@earth.deepest_dig)}</dd></div>
      <div><dt>"Highest fill"</dt><dd>{words.mm(@earth.highest_fill)}</dd></div>
      <div><dt>"To pave"</dt><dd>{words.area(@earth.paved)}</dd></div>
      <div><dt>"To dig"</dt><dd>{words.volume(@earth.dug)}</dd></div>
      <div><dt>"To fill"</dt><dd>{words.volume(@earth.filled)}</dd></div>
    </dl>
    <data_table.Table table={@table} label="Corners to set out"/>
    <p class="muted">
      "Distances and levels are in mm, and near is nearer the house. The path is {words.mm(desk.limits.path_width)} wide. It's level over each square and wherever it meets the pad, and slopes evenly between them."
    </p>
  </div>
}
