// The review screen's keyboard shortcuts.
import widgets/dialog
import widgets/shortcuts { Command, Keys }
import ../../src/review { QueryId, Summary }

pub table Shortcut | keys: Keys | label: Str {
  next_row         | "j"        | "Next row"
  previous_row     | "k"        | "Previous row"
  adopt            | "a"        | "Adopt their side of this row"
  undo             | "u"        | "Put your published row back"
  accept           | "y"        | "Accept the query"
  decline          | "d"        | "Decline the query"
  reopen           | "r"        | "Reopen the query"
  file             | "f"        | "File the report under a new item, or move it"
  unfile           | "x"        | "Unfile the report"
  next_query       | "n"        | "Next query"
  previous_query   | "p"        | "Previous query"
  edit_rows        | "e"        | "Edit your rows"
  help             | "?"        | "Show these shortcuts"
}

pub const commands: List<Command<Shortcut>> =
  Shortcut.all.map(id => Command { id, label: id.label, keys: id.keys })

// Returns the other queries, starting after `current` and going round to the one before it.
pub fn following(queries: [Summary], current: QueryId) -> List<Summary> {
  at = queries.find_where(summary => summary.id == current) else return queries
  queries[at + 1..] + queries[..at]
}

pub view ShortcutsDialog(on.close) {
  <dialog.Dialog aria-label="Shortcuts" on.close={on.close()}>
    <h2>"Shortcuts"</h2>
    <shortcuts.Sheet commands={commands}/>
    <footer><button on.click={on.close()}>"Close"</button></footer>
  </dialog.Dialog>
}
