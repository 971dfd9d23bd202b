// The dialog that imports a spreadsheet, and shows what that would do before it's done.
import uploads
import widgets/toasts
import ../navigation
import ../rules/board { Board }
import ../rules/columns { Purpose, guess_purposes }
import ../rules/intake { take_in }
import ../rules/intake/report { Report }
import ../rules/sample { clear_sample, is_made_up }
import ../rules/sheet { Sheet, read_sheet }
import ../state
import ./parts { FormModal }
import ./preview { Outcome, Preview }

pub view Importer() {
  var pasted = ""
  var problem = ""
  var loaded: Sheet? = none

  fn load(text: Str) {
    @loaded = read_sheet(text) catch error {
      @problem = error.message
      return
    }

    @problem = ""
  }

  action load_file(files: List<File>) {
    restart if running

    file = files.first() else return
    if await Files.read_text(file) is some(text) {
      load(text)
    } else {
      @problem = "Save the file as CSV in UTF-8 first."
    }
  }

  <FormModal title="Import volunteers">
    if @loaded is some(sheet) {
      <Review key="review" sheet={sheet} on.back={@loaded = none}/>
    } else {
      <p>
        "Use a row for each person, with columns such as Name, Email, Operating system and Editor. Nothing leaves this browser."
      </p>
      <uploads.DropZone class="empty" on.files={load_file(value)}>
        <uploads.FileButton accept=".csv,.tsv,.txt" multiple={false} on.files={load_file(value)}>
          "Choose a CSV file"
        </uploads.FileButton>
        "or drop it here"
      </uploads.DropZone>
      <form on.submit={load(@pasted)}>
        <label>"Or paste from a spreadsheet" <textarea value={edit @pasted}></textarea></label>
        if not @problem.is_empty() { <p class="danger" role="alert">{@problem}</p> }
        <footer><button class="primary" disabled={@pasted.is_blank()}>"Continue"</button></footer>
      </form>
    }
  </FormModal>
}

data Request { sheet: Sheet, purposes: List<Purpose>, replaces_sample: Bool, now: Moment }

fn Request.apply(self, edit board: Board) -> Report {
  if @replaces_sample and board.is_sample { clear_sample(edit board) }
  take_in(edit board, @sheet, @purposes, @now)
}

fn Request.rehearse(self, take board: Board) -> Outcome {
  :ready(@apply(edit board) catch error { return :refused(error.message) })
}

fn carry_out(request: Request) {
  state.change("Imported the spreadsheet.", it => { _ = request.apply(edit it) }) catch error {
    toasts.show(error.message, kind: :error)
    return
  }

  if request.replaces_sample { state.forget_skips() }
  navigation.close()
}

view Review(sheet: Sheet, on.back) {
  var request = Request {
    sheet,
    purposes: guess_purposes(sheet, state.board.catalog),
    replaces_sample: state.board.is_sample,
    now: Clock.now(),
  }

  live outcome = @request.rehearse(state.board)
  live has_people = @outcome is :ready(report) and report.added + report.known > 0

  <p>"Say what each column holds."</p>
  <ul class="list">
    for column, heading in sheet.headings key column {
      examples = sheet.answers(column).first_items(4).map(it => "“{it}”")
      <li>
        <div>{heading}<small>{examples.join(", ")}</small></div>
        <select aria-label="Use of {heading}" value={edit @request.purposes[column]}>
          for purpose in Purpose.all { <option value={purpose.name}>{purpose.label}</option> }
        </select>
      </li>
    }
  </ul>
  if state.board.is_sample {
    is_all_made_up = state.board.roster.volunteers.all(is_made_up)
    <div>
      <label>
        <input
          type="checkbox"
          aria-describedby={if is_all_made_up { "clearing" } else { none }}
          checked={edit @request.replaces_sample}
        />
        if is_all_made_up {
          "Clear the sample board first"
        } else {
          "Remove the made-up people first"
        }
      </label>
      if is_all_made_up {
        <small id="clearing" class="muted">
          "That also removes its categories, traits and impossible marks."
        </small>
      }
    </div>
  }
  <Preview outcome={@outcome} sheet={sheet}/>
  <footer class="row">
    <button class="primary" disabled={not @has_people} on.click={carry_out(@request)}>
      "Import"
    </button>
    <button on.click={on.back()}>"Back"</button>
  </footer>
}
