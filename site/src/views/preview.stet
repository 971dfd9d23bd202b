// Puts into words what an import would do.
import ../rules/catalog { describe_split }
import ../rules/intake/report { LeftOut, Mention, Refusal, Report, Switch }
import ../rules/sheet { Sheet }

pub type Outcome = ready(Report) | refused(Text)

pub view Preview(outcome: Outcome, sheet: Sheet) {
  <div id="preview" role="status" aria-label="Preview" tabindex="0">
    match outcome {
      :refused(reason) => <p class="danger">{reason}</p>
      :ready(report) => <Findings report={report} sheet={sheet}/>
    }
  </div>
}

view Findings(report: Report, sheet: Sheet) {
  <p><strong>"{report.added.with_noun("new volunteer", "new volunteers")}."</strong></p>
  if report.known > 0 {
    <p>
      "{report.known} already listed. Their traits are updated, and they only move if they have declined and aren't active."
    </p>
  }
  for refusal in report.unheeded key refusal.line {
    <p class="danger">{about_unheeded(refusal)}</p>
  }
  for column in report.mentioning_columns {
    <p class="danger">
      "The column “{sheet.headings[column]}” isn't used for Stage, so no refusal will be recorded from it."
    </p>
  }
  for mention in report.mentions key mention.line {
    <p class="danger">{about_mention(mention, sheet)}</p>
  }
  for at, switch in report.switches key at { <p>{about_switch(switch)}</p> }
  for move in report.moves key move.line { <p>{about_move(move)}</p> }
  if not report.left_out.is_empty() {
    <p class="danger">"{report.left_out.size.with_noun("row", "rows")} will be left out."</p>
    for row in report.left_out key row.line { <p class="muted">{about_left_out(row)}</p> }
  }
}

fn about_unheeded(refusal: Refusal) -> Text {
  "Line {refusal.line} says that {refusal.name} declined, but their card stays under {refusal.stage.label} until you move it."
}

fn about_mention(mention: Mention, sheet: Sheet) -> Text {
  columns = mention.columns.map(it => name_column(sheet, it)).join(" and ")
  "Line {mention.line} says “declined” for {mention.name} under {columns}, but no refusal will be recorded."
}

fn name_column(sheet: Sheet, column: Int) -> Text {
  heading = sheet.headings[column]
  if heading.is_empty() { "column {column + 1}" } else { "“{heading}”" }
}

fn about_switch(switch: Switch) -> Text {
  news = "Several answers will be switched on for {switch.category}."
  if switch.compounds.is_empty() { news } else { "{news} {describe_split(switch.compounds)}" }
}

fn about_move(move: Refusal) -> Text {
  "{move.name} will move from {move.stage.label} to Declined (line {move.line})."
}

fn about_left_out(row: LeftOut) -> Text {
  reason = match row.problem {
    :no_name => "has no name"
    :bad_address(address) => "has “{address}”, which isn't an email address"
    :unknown_stage(word) => "has “{word}”, which isn't one of the board's stages"
    :in_doubt(:several, name) => "could be more than one {name}, so it needs an email address"
    :in_doubt(:refusal, name) =>
      "may be the {name} who declined, so give that card an email address first"
  }

  "Line {row.line} {reason}."
}
