// The dialog that adds a whole list of travelers.
import storage
import ../edits
import ../rules/roster
import ../rules/web { Name }
import ../store
import ../words
import ./asking
import ./frame { Buttons, Frame }

// A long list takes a while to type or mend, so this tab keeps it until it's added or canceled.
live draft = storage.slot<Text>("list", "", area: :session)

pub view PasteList() {
  live found = roster.read(@draft.value)
  live sifted = roster.sift(@found.travelers, store.trip.web)
  live count = @sifted.newcomers.size
  live women = @sifted.newcomers.count(traveler => traveler.sex == :woman)
  live is_ready = @count > 0 and @found.unread_lines.is_empty()

  fn add() {
    if not @is_ready { return }
    edits.add_list(@found.travelers)
    @draft.set("")
    asking.close()
  }

  <Frame title="Paste a list of travelers">
    <form on.submit={add()}>
      <label>
        "One traveler to a line"
        <textarea
          aria-label="List"
          autofocus
          style.min-height="9rem"
          style.max-height="45vh"
          placeholder={"Siti Rahayu, F, 71, wheelchair\nAhmad Fauzi, M, 43"}
          value={@draft.value}
          on.input={@draft.set(value)}
        ></textarea>
        <small>
          "Name, sex (F or M, or P or L) and age. A row number may come first. "
          "Columns from a spreadsheet work too."
        </small>
      </label>
      if @found.unread_lines.first() is some(line) {
        <p role="status" class="danger">
          "Line {line} needs a name, a sex and an age, in that order."
        </p>
      } else {
        <p role="status" class="muted">
          "{@women.with_noun("woman", "women")} and {(@count - @women).with_noun("man", "men")}"
        </p>
      }
      if not @sifted.skipped.is_empty() { <Skipped names={@sifted.skipped}/> }
      if not @sifted.lacking_wheelchairs.is_empty() {
        <WheelchairWarning names={@sifted.lacking_wheelchairs}/>
      }
      <Buttons
        accept="Add {@count.with_noun("traveler", "travelers")}"
        is_ready={@is_ready}
        on.cancel={@draft.set("")}
      />
    </form>
  </Frame>
}

// A whole manifest may be named here, so the names scroll.
view Skipped(names: [Name]) {
  <div>
    <p role="status" style.margin="0">
      "{names.size.with_noun("is", "are")} already on the trip and will be skipped"
    </p>
    <p class="note" tabindex="0" style.max-height="6rem" style.overflow-y="auto">
      {words.all_of(names.map(name => "{name}"))}
    </p>
  </div>
}

view WheelchairWarning(names: [Name]) {
  <p
    role="alert"
    class="alert warning"
    tabindex="0"
    style.max-height="7rem"
    style.overflow-y="auto"
  >
    "The list gives {words.all_of(names.map(name => "{name}"))} a wheelchair, and the trip doesn't. "
    "Pasting changes nobody, so use Edit to add it."
  </p>
}
