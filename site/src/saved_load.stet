// A load as it's saved. Every release has written these fields, or the first few of them, so a tab
// that still has an earlier release open can share the browser's storage with this one.
import ./answers { Choice, Concern, Decision, Filled, Load, Source }
import ./erasing { Cut, Erasing }
import ./identity { Identity, Part, Question }
import ./moisture { Basis }

pub data SavedLoad {
  ticket: Text = "",
  in_drum: Text = "",
  on_site: Text = "",
  has_confirmed_columns: Bool = false,
  choices: Map<Text, Choice> = Map(),
  moistures: Map<Text, Text> = Map(),
  moisture_sources: Map<Text, Text> = Map(),
  moisture_bases: Map<Text, Basis> = Map(),
  confirmed: Map<Text, Concern> = Map(),
  erased: List<Text> = [],
  last_cut: Cut? = none,
  may_be_logged: Bool = false,
  may_correct: Int? = none,
  pasted: Text = "",
  decision: Decision? = none,
  note: Text = "",
}

pub fn of(load: Load) -> SavedLoad {
  var saved = SavedLoad {
    ticket: load.ticket,
    in_drum: load.in_drum,
    on_site: load.on_site,
    has_confirmed_columns: load.has_confirmed_columns,
    choices: load.choices,
    confirmed: load.confirmed,
    erased: load.erasing.texts,
    last_cut: load.erasing.last_cut,
    may_be_logged: load.identity.is_in_doubt(),
    may_correct: load.identity.pasted_over(),
    pasted: load.identity.own_part else "",
    decision: load.decision,
    note: load.note,
  }

  for key, filled in load.moistures {
    saved.moistures[key] = filled.figure
    source = filled.source else continue
    saved.moisture_sources[key] = source.name
    if source.basis is some(basis) { saved.moisture_bases[key] = basis }
  }

  saved
}

pub fn SavedLoad.opened(take self) -> Load {
  var moistures = Map<Text, Filled>()
  for key, figure in @moistures {
    source =
      @moisture_sources.get(key).map(name => Source { name, basis: @moisture_bases.get(key) })
    moistures[key] = Filled { figure, source }
  }

  Load {
    ticket: @ticket,
    in_drum: @in_drum,
    on_site: @on_site,
    has_confirmed_columns: @has_confirmed_columns,
    choices: @choices,
    moistures,
    confirmed: @confirmed,
    erasing: Erasing(texts: @erased, last_cut: @last_cut),
    identity: Identity(
      question: if @may_be_logged { Question { pasted_over: @may_correct } } else { none },
      own_part: Part.of(@pasted),
    ),
    decision: @decision,
    note: @note,
  }
}

test "every part of a load is saved, and read back" (load: Load) {
  expect of(load).opened() == load
}
