// Who may see and do what. Everyone who works in the greenhouse may read all of its records, so
// each way to read them asks only for a `User`, which nobody has unless they're signed in.
part of state

// ## The grower's jobs

pub table GrowersJob | refusal: Str {
  list_bays          | "Only the grower can change the list of bays."
  list_insects       | "Only the grower can change the lists of pests and predators."
  change_settings    | "Only the grower can change the greenhouse's settings."
  date_crops         | "Only the grower can say when a crop began."
  record_releases    | "Only the grower can record or remove a release."
}

pub fn check_grower(tx: Tx, job: GrowersJob) {
  claim succeeds == (tx.role >= Role.grower.rank())

  if roles.with_rank(tx.role) is not :grower { fail calls.forbidden(job.refusal) }
}

// ## Settings, lists and bays

// Claims say what's in the tables with the spec functions whose names begin with `saved`.
pub spec fn State.saved_settings(self) -> Settings { @chosen.settings }
pub spec fn State.saved_lists(self) -> Lists { @chosen.lists }

pub spec fn State.saved_bays(self) -> [(Text, Bay)] { @bays.entries() }
pub spec fn State.saved_bay(self, id: Str) -> Bay? { @bays.row(id) }

pub fn State.settings(self, _user: User) -> Settings { @chosen.settings }
pub fn State.lists(self, _user: User) -> Lists { @chosen.lists }

pub fn State.all_bays(self, _user: User) -> List<(Text, Bay)> { @bays.all().to_list() }

pub fn State.bay(self, _user: User, id: Str) -> Bay {
  @bays.get(id) else fail calls.not_found("There's no such bay.")
}

pub fn State.crop_began(self, _user: User, bay_id: Str) -> Monday? { @bays.get(bay_id)?.crop_began }

pub fn State.bays_named(self, _user: User, name: Str) -> List<(Text, Bay)> {
  @bays.all_with_key(it => it.name, name_key(name)).to_list()
}

// ## Counts

pub spec fn State.saved_count(self, id: Str) -> Count? { @counts.row(id) }

pub fn State.count(self, _user: User, id: Str) -> Count? { @counts.get(id) }

// All of a bay's counts, found with no index and no limit. Claims compare what's shown with these.
pub spec fn State.saved_counts(self, bay_id: Str) -> [(Text, Count)] {
  @counts.entries().filter(((_, count)) => count.report.bay_id == bay_id)
}

pub spec fn State.saved_samples(self, bay_id: Str, pest_id: Int) -> [Sample] {
  require 0 <= pest_id < @chosen.lists.pests.size
  claim result.size <= @counts.entries().size

  samples_of(@saved_counts(bay_id), pest_id, @chosen.lists.pests[pest_id].predator_id)
}

pub spec fn State.saved_crop_samples(self, bay_id: Str, pest_id: Int, crop: Crop) -> [Sample] {
  require 0 <= pest_id < @chosen.lists.pests.size
  claim result.size <= @counts.entries().size

  in_crop(@saved_samples(bay_id, pest_id), crop, @saved_bay(bay_id)?.crop_began)
}

// A bay's counts in the week that begins on `monday`, in the order that they were reported.
pub fn State.counts_in(self, _user: User, bay_id: Str, monday: Date) -> List<(Text, Count)> {
  claim identical(result, dated_in(@saved_counts(bay_id), monday))

  found = @counts.all_with_key(it => it.bay_and_week, (bay_id, monday.day_number())).to_list()
  spec saved = dated_in(@saved_counts(bay_id), monday)
  prove saved.strictly_sorted((a, b) => a.0 < b.0)
  prove every (id, count) in found {
    @counts.entries().has((id, count)) and count.monday() == monday
  }

  prove every (id, count) in saved { @counts.row(id) == count and count.report.bay_id == bay_id }
  prove every row in found { saved.has(row) }
  prove every row in saved { found.has(row) }
  proof same_members_sorted(found, saved, (a, b) => a.0 < b.0)
  found
}

// The Monday of a bay's last counted week that began before the day whose number is `end`.
pub fn State.week_before(self, _user: User, bay_id: Str, end: Int) -> Date? {
  claim if result is some(monday) {
    monday.day_number() < end
      and any (_, count) in @saved_counts(bay_id) { count.monday() == monday }
  }

  claim every (_, count) in @saved_counts(bay_id) {
    if count.monday().day_number() < end { result is some(monday) and count.monday() <= monday }
  }

  found = @last_before(bay_id, end)
  prove every (id, count) in @saved_counts(bay_id) {
    @counts.row(id) == count and count.report.bay_id == bay_id
  }

  (last_id, last) = try found.first()
  prove @counts.entries().has((last_id, last))
  last.monday()
}

// One of that week's counts, if there is such a week. The proof about this walk takes a long
// search, and is only found while the walk has a function to itself.
fn State.last_before(self, bay_id: Text, end: Int) -> List<(Text, Count)> {
  claim every (id, count) in result {
    @counts.row(id) == count and count.report.bay_id == bay_id and count.monday().day_number() < end
  }

  claim every id: Text {
    if @counts.row(id) is some(count)
        and count.report.bay_id == bay_id
        and count.monday().day_number() < end {
      result.size == 1 and count.monday().day_number() <= result[0].1.monday().day_number()
    }
  }

  @counts
    .all_by(it => it.bay_and_week)
    .under(bay_id)
    .before((bay_id, end))
    .reversed()
    .limit(1)
    .to_list()
}

pub type CountAction = correct | remove

// Returns why `user` may not do `action` to a count, or none if they may. Lists ask this too, so
// the page offers only what the server would allow.
pub fn State.count_refusal(self, user: User, count: Count, action: CountAction) -> Str? {
  is_author = count.author_id == user.id
  count_rules(action, is_author, roles.with_rank(user.role), @is_in_use(count.report.bay_id))
}

// The first row that matches wins.
table count_rules(action: CountAction, is_author: Bool, role: Role, is_in_use: Bool) -> Str? {
  :correct | false | _       | _     => "Only the person who reported a count can correct it."
  :correct | true  | _       | false => "A retired bay's counts can't be corrected."
  :remove  | false | :worker | _     => "Only the grower can remove someone else's count."
  _        | _     | _       | _     => none
}

pub fn State.count_to_change(self, user: User, id: Str, action: CountAction) -> Count {
  count = @counts.get(id) else fail calls.not_found("That count has been removed.")
  if @count_refusal(user, count, action) is some(reason) { fail calls.forbidden(reason) }
  count
}

// ## Releases
// Lists of them are in the order that they were recorded, which may not be that of their days.

pub fn State.all_releases(self, _user: User) -> List<(Text, Release)> { @releases.all().to_list() }

pub spec fn State.saved_release(self, id: Str) -> Release? { @releases.row(id) }

pub spec fn State.saved_releases(self, bay_id: Str) -> [(Text, Release)] {
  @releases.entries().filter(((_, release)) => release.bay_id == bay_id)
}

pub fn State.releases_in(self, _user: User, bay_id: Str) -> List<(Text, Release)> {
  claim identical(result, @saved_releases(bay_id))

  found = @releases.all_with_key(it => it.bay, bay_id).to_list()
  spec saved = @saved_releases(bay_id)
  prove every (id, release) in saved { @releases.row(id) == release and release.bay_id == bay_id }
  prove every row in found { saved.has(row) }
  prove every row in saved { found.has(row) }
  proof same_members_sorted(found, saved, (a, b) => a.0 < b.0)
  found
}
