// Who may see and do what. Everyone who works in the greenhouse may read all of its records, so
// each way to read them asks only for a `User`, which nobody has unless they're signed in.
part of state

// ## The grower's jobs

pub table GrowersJob | refusal: Str {
  list_bays          | "Only the grower can change the list of bays."
  change_settings    | "Only the grower can change the greenhouse's settings."
  record_releases    | "Only the grower can record or remove a release."
}

pub fn check_grower(tx: Tx, job: GrowersJob) {
  claim succeeds == (tx.role >= Role.grower.rank())

  if roles.with_rank(tx.role) is not :grower { fail calls.forbidden(job.refusal) }
}

// ## Settings and bays

pub fn State.settings(self, _user: User) -> Settings { @chosen }

pub fn State.all_bays(self, _user: User) -> List<(Text, Bay)> { @bays.all().to_list() }

pub fn State.bay(self, _user: User, id: Str) -> Bay {
  @bays.get(id) else fail calls.not_found("There's no such bay.")
}

// Case and spacing make no difference to a name.
pub fn State.bay_named(self, _user: User, name: Str) -> (Text, Bay)? {
  @bays.find(it => it.name, unicode.name_key(name))
}

// ## Counts

// All of a bay's counts, found with no index and no limit. Claims compare what's shown with these.
pub spec fn State.saved_counts(self, bay_id: Str) -> [(Text, Count)] {
  @counts.entries().filter(((_, count)) => count.report.bay_id == bay_id)
}

// A bay's counts in the week that begins on `monday`, in the order that they were reported.
pub fn State.counts_in(self, _user: User, bay_id: Str, monday: Date) -> List<(Text, Count)> {
  claim identical(result, in_week(@saved_counts(bay_id), monday))

  found = @counts.all_with_key(it => it.bay_and_week, (bay_id, monday.day_number())).to_list()
  spec saved = in_week(@saved_counts(bay_id), monday)
  prove saved.strictly_sorted((a, b) => a.0 < b.0)
  prove every (id, count) in found {
    @counts.entries().has((id, count)) and count.report.day.monday() == monday
  }

  prove every (id, count) in saved { @counts.row(id) == count and count.report.bay_id == bay_id }
  prove every row in found { saved.has(row) }
  prove every row in saved { found.has(row) }
  proof same_members_sorted(found, saved, (a, b) => a.0 < b.0)
  found
}

// A bay's counts, latest first, in as many of its counted weeks as `max_weeks` allows. It never
// stops partway through a week.
pub fn State.latest_counts(self, _user: User, bay_id: Str, max_weeks: Int) -> List<(Text, Count)> {
  var found = List<(Text, Count)>(), mondays = Set<Date>()
  for row in @counts.all_by(it => it.bay_and_week).under(bay_id).reversed() {
    count = row.value()
    mondays.add(count.report.day.monday())
    if mondays.size > max_weeks { break }
    found.push((row.key(), count))
  }

  found
}

pub type CountAction = correct | remove

// Returns why `user` may not do `action` to a count, or none if they may. Lists ask this too, so
// the page offers only what the server would allow.
pub fn State.count_refusal(self, user: User, count: Count, action: CountAction) -> Str? {
  is_author = count.author_id == user.id
  count_rules(action, is_author, roles.with_rank(user.role), @is_in_use(count.report.bay_id))
}

// The first row that matches wins.
table count_rules(action: CountAction, is_author: Bool, role: Role, is_in_use: Bool) -> Str? {
  :correct | false | _       | _     => "Only the person who reported a count can correct it."
  :correct | true  | _       | false => "A retired bay's counts can't be corrected."
  :remove  | false | :worker | _     => "Only the grower can remove someone else's count."
  _        | _     | _       | _     => none
}

pub fn State.count_to_change(self, user: User, id: Str, action: CountAction) -> Count {
  count = @counts.get(id) else fail calls.not_found("That count has been removed.")
  if @count_refusal(user, count, action) is some(reason) { fail calls.forbidden(reason) }
  count
}

// ## Releases
// Lists of them are in the order that they were recorded, which may not be that of their days.

pub fn State.all_releases(self, _user: User) -> List<(Text, Release)> { @releases.all().to_list() }

pub fn State.releases_in(self, _user: User, bay_id: Str) -> List<(Text, Release)> {
  @releases.all_with_key(it => it.bay, bay_id).to_list()
}
