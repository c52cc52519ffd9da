// Each technician's history. Only withdrawals read one, so it's kept out of the trail, which every
// board copies and every report writes.
import server/store
import ./name { Name }
import ./trail { History, Report, Trail }

// A change writes the whole of each row that it touches, so a history takes its reports in batches.
const batch_size = 8

pub type Histories {
  filed: store.Table<Name, History> = store.Table(),
  unfiled: store.Table<Name, List<Report>> = store.Table(),
}

pub Histories is store.Tables

pub fn Histories.new() -> Histories { Histories {} }

// `trail` is the person's, and doesn't have the report yet.
pub fn Histories.add(edit self, name: Name, trail: Trail, report: Report) {
  if not @filed.has(name) { @filed.insert(name, History(trail)) }
  unfiled = (@unfiled.get(name) else []) + [report]
  is_full = unfiled.size >= batch_size
  @unfiled.put(name, unfiled)
  if is_full { @put(name, @get(name, trail)) }
}

// Someone has no row if they haven't been reported since histories were first kept.
pub fn Histories.get(self, name: Name, trail: Trail) -> History {
  var history = @filed.get(name) else History(trail)
  for report in @unfiled.get(name) else [] { history.add(report) }
  history
}

pub fn Histories.put(edit self, name: Name, take history: History) {
  @filed.put(name, history)
  @unfiled.remove(name)
}

pub fn Histories.remove(edit self, name: Name) {
  @filed.remove(name)
  @unfiled.remove(name)
}

// The person has had reports, and every one has been withdrawn.
pub fn Histories.is_emptied(self, name: Name) -> Bool {
  @filed.get(name) is some(history) and history.is_empty() and not @unfiled.has(name)
}

pub spec fn Histories.is_same_for(self, name: Name, other: Histories) -> Bool {
  @filed.row(name) == other.filed.row(name) and @unfiled.row(name) == other.unfiled.row(name)
}
